// What the clients of the two servers have in common.
import error
import json { Json }
import web

// Room for about a million consumers. Without a limit, one reply's wrong length could use up the
// memory that every account's work needs.
const max_reply_bytes = 128 << 20

// Reads are tried again, and so are writes that are safe to repeat. A POST isn't one of those.
const retry = web.Retry { statuses: [429, 500, 502, 503, 504], first_delay: 500ms }

pub fn with_retries(take api: web.Client) -> web.Client {
  web.Client { ..api, timeout: 10s, retry }
}

// Unlike `get_json`, this refuses a repeated name, and a null in place of a collection. Either
// could make a key that's in use look silent.
pub fn get_strictly<T: Json + Owned>(api: web.Client, path: Url) -> T {
  response = api.request(path, web.Request { max_body: max_reply_bytes })
  json.decode_strict<T>(response.full_body(), ignores_unknown_names: true) catch json.Error(e) {
    fail error.other("its reply isn't valid: {e}")
  }
}

// How a write ended that can succeed only once.
pub type Outcome =
  | done
  | too_late      // Another run got there first.
  | perhaps_done  // Either another run did, or an unanswered try of this call.

// The server answers with `already_status` if the write has been made before.
pub fn write_once(api: web.Client, path: Url, call: web.Request, already_status: Str) -> Outcome {
  _ = api.request(path, call) catch e { return outcome_of_error(e, already_status) }
  :done
}

// Passes the error on, unless it has that status.
pub fn outcome_of_error(take cause: error.Error, already_status: Str) -> Outcome {
  if cause.code != already_status { fail cause }
  if cause.had_no_effect() { :too_late } else { :perhaps_done }
}

pub data CalledOff { may_be_done: Bool }

// Deletes something with the usual retries, but leaves each try to `attempt`. That can fail, or
// return none to call the deletion off.
pub fn delete_by(attempt: fn() -> web.SendResult? fails error.Error) -> Outcome {
  call = web.Request { method: "DELETE" }
  var failure: error.Error? = none, is_called_off = false
  sent = web.with_retries(call, web.Retry { ..retry, keep_last_response: true }, () => {
    tried = attempt() catch e {
      failure = e
      none
    }

    is_called_off = tried is none
    tried else :invalid("it was called off")  // An invalid call isn't tried again.
  })

  if failure is some(cause) { fail cause }
  if is_called_off { fail CalledOff { may_be_done: sent is not :invalid(_) } }

  _ = sent.require_success(call) catch e { return outcome_of_error(e, already_status: "404") }
  :done
}
