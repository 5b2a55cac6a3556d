// A key's value, on its one trip from the issuer to the configuration server. It can't be printed,
// logged or encoded, and package.stet lets only src/config_server expose it.
sealed Hidden

pub type KeyValue { hidden: Hidden<Text> }

pub fn KeyValue.new(take text: Text) -> KeyValue { KeyValue { hidden: Hidden(text) } }

pub fn KeyValue.expose(self) -> Text { reveal @hidden }
