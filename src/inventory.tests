fn with_account(body: Str) -> Text { `{"accounts": {"billing": ` + body + "}}" }

fn parse_account(body: Str) -> Account { parse(with_account(body)).accounts["billing"] }

test "an account is rotated after 90 days, and is silent after 8, unless it says otherwise" {
  plain = parse_account(`{"consumers": {"web": {"risk": "high", "runs": "always"}}}`)
  expect plain.rotate_after_days == 90 and plain.quiet_period() == 24h * 8
  expect parse_account(`{"consumers": {}, "quiet_days": 40}`).quiet_period() == 24h * 40
}

test "a monthly job lengthens the quiet period" {
  account = parse_account(`{"consumers": {"close": {"risk": "low", "runs": "monthly"}}}`)
  expect account.quiet_period() == 24h * 32
}

test "a mistake that could hide a consumer or shorten the wait is refused" {
  body = each(
    `{}`,
    `{"consumers": {}, "consumer": {}}`,
    `{"consumers": {}, "quiet_days": 7}`,
    `{"consumers": {}, "rotate_after_days": 0}`,
    `{"consumers": {"a": {"risk": "low"}}}`,
    `{"consumers": {"a": {"runs": "daily"}}}`,
    `{"consumers": {"a": {"risk": "low", "runs": "daily"}, "a": {"risk": "low", "runs": "daily"}}}`,
  )
  expect parse_account(body) fails Mistake { account: "billing", .. }
}

test "a name that could change a URL's path is refused" {
  name = json.quote(each("", ".", "..", "a/b", "%2e%2e", "..;x", "a\nb"))
  consumers = `{"consumers": {` + name + `: {"risk": "low", "runs": "daily"}}}`
  expect parse_account(consumers) fails BadName { .. }
  expect parse(`{"accounts": {` + name + `: {"consumers": {}}}}`) fails BadName { .. }
}

test "an account isn't blamed for a mistake that only comes after it" {
  rest = each(`}, "extra": 1}`, `, "\ud83d": {"consumers": {}}}}`, `}} and more`)
  expect parse(`{"accounts": {"billing": {"consumers": {}}` + rest) fails json.Error { .. }
}

type Position = Int where 0 <= it < 5

// These are hard to tell apart in a path, which has dots between names and shortens long ones.
const names: List<Text> = ["a", "a.consumers.a", "app 1 é", "n".repeat(150), "n".repeat(151)]

// An object with a member for each name.
fn object_of(usual: Str, odd: Str, odd_at: Position) -> Text {
  members =
    names.map(name => "{json.quote(name)}: {if name == names[odd_at] { odd } else { usual }}")
  "\{{members.join(",\n")}}"
}

test "wherever a mistake is, its message has that place and nothing that was written there" (
  account_at: Position,
  consumer_at: Position?,
) {
  good_consumer = `{"risk": "low", "runs": "daily"}`
  good_account = `{"consumers": ` + object_of(good_consumer, good_consumer, 0) + "}"
  var place: LogLine = "account {names[account_at]}"
  bad_account: Text = if consumer_at is some(at) {
    place = "{place}, consumer {names[at]}"
    bad_consumer = each(
      `"s3cr3t"`,
      `null`,
      `{"risk": "low"}`,
      `{"risk": "s3cr3t", "runs": "daily"}`,
      `{"risk": "low", "runs": {"s3cr3t": 1, "s3cr3t": 2}}`,
      `{"risk": "low", "runs": "daily", "owner": ["s3cr3t"]}`,
      `{"risk": "low", "runs": "daily", "owner": "s3cr3t\ud83d"}`,
      `{"risk": "low", "runs": "daily", "s3cr3t": "s3cr3t"}`,
      `{"risk": "low", "runs": "daily", "runs": "daily"}`,
    )
    `{"consumers": ` + object_of(good_consumer, bad_consumer, at) + "}"
  } else {
    each(
      `"s3cr3t"`,
      `{}`,
      `{"consumers": ["s3cr3t"]}`,
      `{"consumers": {}, "s3cr3t": 1}`,
      `{"consumers": {}, "rotate_after_days": "s3cr3t"}`,
      `{"consumers": {}, "quiet_days": 9.0}`,
      `{"quiet_days": 7, "consumers": {"a second mistake": {}}}`,
    )
  }

  source = `{"accounts": ` + object_of(good_account, bad_account, account_at) + "}"
  _ = parse(each("", "\u{feff}") + source) catch e {
    message: Text = "{e}"
    expect message.starts_with("{place}: ") and not message.contains("s3cr3t")
    return
  }

  panic("the mistake was accepted")
}
