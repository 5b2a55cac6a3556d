# What keyturn needs from the two servers

Bodies are JSON, times are RFC 3339, and each call carries that server's bearer token. Every field
shown is required unless it's called optional, and other fields are ignored. A read has to show
every write that the server has acknowledged. An account has to exist on both servers already.

## The issuer

`GET /accounts/ACCOUNT/keys` lists the live keys, and when each caller last used each of them.

    {"usage_through": "2027-03-01T09:00:00Z",
     "keys": [{"id": "k1", "label": "", "created_at": "2026-11-01T00:00:00Z",
               "last_used": {"checkout": "2027-03-01T08:59:00Z"}}]}

- Usage may lag. Every successful use up to `usage_through` has been counted.
- A caller is named as in the inventory. One that the issuer can't identify still has to be listed,
  say by its address. Ids and callers' names are printed, so they mustn't be secrets, or text that
  the caller chose.
- `label` is optional, and an id is never used again.

`POST /accounts/ACCOUNT/keys` with `{"label": "keyturn replaces k1"}` creates a key, and answers
`{"id": "k2", "value": "…"}`. That's the only time that the value is shown. If the account has two
live keys already, it answers 409.

`DELETE /accounts/ACCOUNT/keys/ID` revokes a key, or answers 404 if it isn't live.

## The configuration server

It holds key values, and hands each consumer the value of the key that's assigned to it. keyturn
never reads a value back.

`GET /accounts/ACCOUNT` says what it has. `replace`, `paused_since` and `withdrawn` are optional.

    {"keys": {"k1": "stored", "k2": "lost", "k3": "stored"},
     "consumers": {"checkout": {"key_id": "k1", "since": "2026-11-01T00:00:00Z"}},
     "replace": "k1",
     "paused_since": "2027-03-01T08:00:00Z",
     "withdrawn": {"k3": "2027-03-01T08:00:00Z"}}

Consumers' names are printed, even those that aren't in the inventory, so they mustn't be secrets.

`PUT /accounts/ACCOUNT/keys/ID` with `{"state": "stored", "value": "…"}` or `{"state": "lost"}`
records a key. It's sent with `If-None-Match: *`, and the server has to answer 412 if that id has a
record already. So a key that's been written off as lost can never be stored and handed out later.

`PUT /accounts/ACCOUNT/consumers/NAME` with `{"key_id": "k2"}` assigns a stored key to a consumer.
The server sets `since` when the assignment changes. Any 4xx answer but 401, 408 or 429 is taken to
refuse just that consumer. Any other failure but a 401 also affects just that one, unless it's the
third in a row.

That body may also have `only_from`, as in `{"key_id": "k2", "only_from": "k0"}`. The server then has
to answer 412, and change nothing, unless that's the key that the consumer is assigned. The test and
the change have to be one step. A team's run sends it for other teams' consumers, so a server that
ignores it lets such a run move one off a live key.

`PUT /accounts/ACCOUNT/replace` with `{"key_id": "k1"}` records that a person wants that key replaced
ahead of its time.

`PUT /accounts/ACCOUNT/pause`, with no body, pauses the account, and the server sets `paused_since` to
its own time. It's sent with `If-None-Match: *`, and the server has to answer 412, and keep the time
that it has, if the account is paused already.

`DELETE /accounts/ACCOUNT/pause` removes `paused_since`, or answers 404 if the account isn't paused.

`PUT /accounts/ACCOUNT/withdrawn/ID`, with no body, records that a person has rolled that key back. The
server adds it to `withdrawn` with its own time, and keeps it there for good. This too is sent with
`If-None-Match: *`, and the server has to answer 412 if the key is there already.
