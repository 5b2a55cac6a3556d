// What the clients of the two servers have in common.
import error
import json { Json }
import web

// Room for about a million consumers. Without a limit, one reply's wrong length could use up the
// memory that every account's work needs.
const max_reply_bytes = 128 << 20

// Reads are tried again, and so are writes that are safe to repeat. A POST isn't one of those.
const retry = web.Retry { statuses: [429, 500, 502, 503, 504], first_delay: 500ms }

pub fn with_retries(take api: web.Client) -> web.Client {
  web.Client { ..api, timeout: 10s, retry }
}

// Unlike `get_json`, this refuses a repeated name, and a null in place of a collection. Either
// could make a key that's in use look silent.
pub fn get_strictly<T: Json + Owned>(api: web.Client, path: Url) -> T {
  response = api.request(path, web.Request { max_body: max_reply_bytes })
  json.decode_strict<T>(response.full_body(), ignores_unknown_names: true) catch json.Error(e) {
    fail error.other("its reply isn't valid: {e}")
  }
}

// How a write ended that can succeed only once.
pub type Outcome =
  | done
  | too_late      // Another run got there first.
  | perhaps_done  // Either another run did, or an unanswered try of this call.

// The server answers with `already_status` if the write has been made before.
pub fn write_once(api: web.Client, path: Url, call: web.Request, already_status: Str) -> Outcome {
  _ = api.request(path, call) catch e { return outcome_of_error(e, already_status) }
  :done
}

// Passes the error on, unless it has that status.
pub fn outcome_of_error(take cause: error.Error, already_status: Str) -> Outcome {
  if cause.code != already_status { fail cause }
  if cause.had_no_effect() { :too_late } else { :perhaps_done }
}

// Deletes something with the usual retries, but leaves each try to `attempt`. If that fails, there
// are no more tries, and its failure is passed on.
pub fn delete_by<E>(attempt: fn() -> web.SendResult fails E) -> Outcome {
  call = web.Request { method: "DELETE" }
  var failure: E? = none
  sent = web.with_retries(call, web.Retry { ..retry, keep_last_response: true }, () => {
    attempt() catch e {
      failure = e
      :canceled(none)  // `with_retries` can't pass a failure on, but it stops at a canceled call.
    }
  })

  if failure.take() is some(cause) { fail cause }

  _ = sent.require_success(call) catch e { return outcome_of_error(e, already_status: "404") }
  :done
}

// A server error may have come after the work, even if it's a 503 that asks for a wait.
pub fn may_have_worked(sent: web.SendResult) -> Bool {
  not sent.shows_not_done() or sent.status() is some(500..=599)
}
