// The server that holds key values and hands them to consumers. API.md describes its calls.
import json
import web
import ./key_value { KeyValue }
import ./remote { Outcome }
import ./snapshot { Configured, Refusal }

pub type ConfigServer { api: web.Client }

pub fn connect() -> ConfigServer {
  ConfigServer { api: remote.with_retries(web.from_env(url: "CONFIG_URL", bearer: "CONFIG_TOKEN")) }
}

pub fn ConfigServer.configuration(self, account: Str) -> Configured {
  remote.get_strictly<Configured>(@api, "/accounts/{account}")
}

// It's too late if the key's fate was settled already.
pub fn ConfigServer.store(self, account: Str, key_id: Str, value: KeyValue) -> Outcome {
  record = json.object().put("state", "stored").put("value", value.expose()).finish()
  @settle_fate(account, key_id, record)
}

// It's too late if the key's fate was settled already.
pub fn ConfigServer.write_off(self, account: Str, key_id: Str) -> Outcome {
  @settle_fate(account, key_id, `{"state":"lost"}`)
}

fn ConfigServer.settle_fate(self, account: Str, key_id: Str, record: Str) -> Outcome {
  call = web.Request { method: "PUT", headers: [("if-none-match", "*")], body: :json(record) }
  remote.write_once(@api, "/accounts/{account}/keys/{key_id}", call, already_status: "412")
}

pub type Answer =
  | given
  | refused(Refusal)
  | moved_on(Outcome)  // The consumer no longer has the key that it was to be moved from.

// With `only_from`, the server moves the consumer only if it has that key when the call arrives.
pub fn ConfigServer.assign(
  self,
  account: Str,
  consumer: Str,
  key_id: Str,
  only_from: Text?,
) -> Answer {
  var fields = json.object().put("key_id", key_id)
  if only_from is some(had) { fields = fields.put("only_from", had) }
  @put("/accounts/{account}/consumers/{consumer}", fields.finish()) catch e {
    if only_from is not none and e.code == "412" {
      return :moved_on(remote.outcome_of_error(e, already_status: "412"))
    }

    status = e.code.to_int() else fail e
    refusal = Refusal.of(status) else fail e
    return :refused(refusal)
  }

  :given
}

pub fn ConfigServer.request_replacement(self, account: Str, key_id: Str) {
  @put("/accounts/{account}/replace", json.object().put("key_id", key_id).finish())
}

// It's too late if the account was paused already. The first request's time then stands.
pub fn ConfigServer.pause(self, account: Str) -> Outcome {
  @record_once("/accounts/{account}/pause")
}

// It's too late if the account wasn't paused.
pub fn ConfigServer.resume(self, account: Str) -> Outcome {
  // A second try could lift a pause that somebody has asked for since the first.
  claim web.Http.send.calls.size <= 1

  call = web.Request { method: "DELETE", effect: :once }
  remote.write_once(@api, "/accounts/{account}/pause", call, already_status: "404")
}

// It's too late if the key was withdrawn already. The first request's time then stands.
pub fn ConfigServer.withdraw(self, account: Str, key_id: Str) -> Outcome {
  @record_once("/accounts/{account}/withdrawn/{key_id}")
}

fn ConfigServer.record_once(self, path: Url) -> Outcome {
  call = web.Request { method: "PUT", headers: [("if-none-match", "*")] }
  remote.write_once(@api, path, call, already_status: "412")
}

fn ConfigServer.put(self, path: Url, body: Str) {
  _ = @api.request(path, web.Request { method: "PUT", body: :json(body) })
}
