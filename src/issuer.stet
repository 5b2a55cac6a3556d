// The server that issues keys and sees them used. API.md describes its calls.
import error
import json { Json }
import web
import ./key_value { KeyValue }
import ./remote { Outcome }
import ./snapshot { Issued }

pub type Issuer { api: web.Client }

pub fn connect() -> Issuer {
  Issuer { api: remote.with_retries(web.from_env(url: "ISSUER_URL", bearer: "ISSUER_TOKEN")) }
}

pub fn Issuer.live_keys(self, account: Str) -> Issued {
  remote.get_strictly<Issued>(@api, "/accounts/{account}/keys")
}

pub data NewKey { id: Text, value: KeyValue }

data Created is Json { id: Text, value: Text } where not id.is_empty() and not value.is_empty()

// An unanswered call isn't repeated, since it may have made a key.
pub fn Issuer.create(self, account: Str, label: Str) -> NewKey {
  body = json.object().put("label", label).finish()
  response = @api.post("/accounts/{account}/keys", :json(body))

  // The reply has the value in it, so the message doesn't say what's wrong with it.
  created = json.try_decode<Created>(response.text())
    else fail error.other("the issuer's reply doesn't have an id and a value")
  NewKey { id: created.id, value: KeyValue(created.value) }
}

// It's too late if the key wasn't live.
pub fn Issuer.revoke(self, account: Str, key_id: Str) -> Outcome {
  call = web.Request { method: "DELETE" }
  remote.write_once(@api, "/accounts/{account}/keys/{key_id}", call, already_status: "404")
}

// The same call with no retries, for a caller that has something to check before each try.
pub fn Issuer.try_to_revoke(self, account: Str, key_id: Str) -> web.SendResult {
  claim web.Http.send.calls.size <= 1

  call = web.Request { method: "DELETE", effect: :once }
  @api.send("/accounts/{account}/keys/{key_id}", call)
}
