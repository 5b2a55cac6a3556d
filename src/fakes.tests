// The two servers of API.md, and a scene in which to run the command against them. Each test begins
// on 2027-03-01 at 09:00 UTC.
import json
import server/scenarios { FakeResponse, PeerRequest, Peers, peer_address }
import ./inventory { Consumer, Inventory }
import ./snapshot { Assignment, Configured, Fate, Issued, Key }

// Billing's key is due for rotation, and search's isn't. Billing's consumers are listed out of
// order.
const inventory_json = """
  \{"accounts": \{
    "billing": \{"consumers": \{
      "checkout": \{"risk": "critical", "runs": "always", "owner": "payments"},
      "preview": \{"risk": "low", "runs": "always"},
      "invoices": \{"risk": "medium", "runs": "weekly", "owner": "finance"}}},
    "search": \{"rotate_after_days": 3650, "consumers": \{}}}}
  """

const long_ago = Moment.from_seconds(1_767_225_600)  // 2026-01-01

pub data FakeAccount {
  keys: List<Key> = [Key { id: "k1", created_at: long_ago, last_used: Map() }],
  keys_made: Int = 1,
  configured: Configured,
  listed: Map<Text, Consumer>,  // as in the inventory, to check the order of risk

  // A run that began before a pause or a rollback may finish its step. While this is set, the calls
  // aren't checked, so the test has to check how things end.
  has_earlier_run: Bool = false,

  // A pause binds the runs once the configuration server has answered a call during it. Until then,
  // none of them can know of it.
  is_pause_known: Bool = false,
}

// Whether the configuration server has the first key's value.
pub type FirstKey = k1_stored | k1_unstored

fn accounts_of(known: Inventory, first_key: FirstKey) -> Map<Text, FakeAccount> {
  accounts =
    known.accounts.map((name, account) => (copy name, account_of(account.consumers, first_key)))
  Map.of_pairs(accounts)
}

// Everyone has k1.
fn account_of(take listed: Map<Text, Consumer>, first_key: FirstKey) -> FakeAccount {
  names = in_order_of_risk(listed)
  assigned = Map.of(names, name => (name, Assignment { key_id: "k1", since: long_ago }))
  var configured = Configured { keys: Map(), consumers: assigned }
  if first_key is :k1_stored { configured.keys["k1"] = :stored }
  FakeAccount { configured, listed }
}

fn in_order_of_risk(listed: Map<Text, Consumer>) -> List<Text> {
  listed.keys().sorted_by(name => listed[name].risk.rank)
}

// What goes wrong with the next call that begins with these words, as in "issuer DELETE". Any reply
// that's given here is sent in place of the real one.
pub data Mishap {
  call: Text,
  is_carried_out: Bool = true,
  reply: FakeResponse? = none,
  delay: Duration = 0s,  // between the work and the reply
  lasts: Bool = false,   // It strikes every such call, and not just the next.
}

// Status 0 is a connection that's closed with no reply.
pub fn lost_reply(call: Str) -> Mishap { Mishap { call, reply: FakeResponse { status: 0 } } }

pub fn rate_limit(call: Str) -> Mishap {
  Mishap {
    call,
    is_carried_out: false,
    reply: FakeResponse { status: 429, headers: [("retry-after", "2")] },
  }
}

// Every such call gets this status, with a body that mustn't be printed, and does nothing.
pub fn blockage(call: Str, status: u16) -> Mishap {
  reply = FakeResponse { status, body: `{"error": "s3cr3t-k2", "code": "s3cr3t"}` }
  Mishap { call, is_carried_out: false, reply, lasts: true }
}

pub type Trouble = slow | rate_limited | server_error | never_arrives | reply_is_lost

pub fn Trouble.strike(self, call: Str) -> Mishap {
  match self {
    :slow => Mishap { call, delay: 2s }
    :rate_limited => rate_limit(call)
    :server_error => Mishap { call, is_carried_out: false, reply: FakeResponse { status: 500 } }
    :never_arrives => Mishap { ..lost_reply(call), is_carried_out: false }
    :reply_is_lost => lost_reply(call)
  }
}

const assignment_call = "config PUT accounts billing consumers "

// The words of the call that gives one of billing's consumers a key.
pub fn assignment_of(name: Str) -> Text { "{assignment_call}{name}" }

// A call that the servers got, in the words of a Mishap, and how things stood as they answered it.
pub data Call { words: Text, status: Int, was_carried_out: Bool, was_paused: Bool }

pub shared type Servers {
  pub accounts: Map<Text, FakeAccount>,
  pub usage_lag: Duration = 0s,
  pub mishaps: List<Mishap> = [],  // The first that fits a call strikes it.
  pub calls: List<Call> = [],
  after_next_read: FakeAccount? = none,  // what that account then becomes, once
}

pub fn Servers.new() -> Servers {
  known = inventory.parse(inventory_json) catch _ { panic("the inventory is valid") }
  Servers { accounts: accounts_of(known, :k1_unstored) }
}

pub fn Servers.start_over(edit self, known: Inventory, first_key: FirstKey) {
  @accounts = accounts_of(known, first_key)
}

pub Servers is Peers {
  fn respond(edit self, request: PeerRequest) -> FakeResponse {
    expect request.header("authorization") == "Bearer {request.peer}-token"
    words = "{request.peer} {request.route.join(" ")}"
    mishap = @next_mishap(words)
    real = if mishap.is_carried_out { @carry_out(request) } else { FakeResponse {} }
    reply = mishap.reply else real
    @calls.push(Call {
      words,
      status: reply.status,
      was_carried_out: mishap.is_carried_out,
      was_paused: @paused_since() is not none,
    })

    FakeResponse { ..reply, delay_ms: mishap.delay.ms() }
  }
}

// If nothing is to go wrong with the call, this returns a mishap that does no harm.
fn Servers.next_mishap(edit self, words: Str) -> Mishap {
  at = @mishaps.find_where(mishap => "{words} ".starts_with("{mishap.call} "))
    else return Mishap { call: words }
  if @mishaps[at].lasts { @mishaps[at] } else { @mishaps.remove(at) }
}

fn Servers.carry_out(edit self, request: PeerRequest) -> FakeResponse {
  usage_through = request.at - @usage_lag
  edit account = @accounts.get(request.route[2]) else return FakeResponse { status: 404 }
  response = if request.peer == "config" {
    account.answer_as_config(request)
  } else {
    account.answer_as_issuer(request, usage_through)
  }

  if request.route[0] == "GET" and @after_next_read.take() is some(changed) { account = changed }
  response
}

fn FakeAccount.answer_as_issuer(
  edit self,
  request: PeerRequest,
  usage_through: Moment,
) -> FakeResponse {
  match request.route {
    ["GET", "accounts", _, "keys"] => FakeResponse {
      body: json.encode(Issued { keys: @keys, usage_through }),
    }
    ["POST", "accounts", _, "keys"] => @create_key(request)
    ["DELETE", "accounts", _, "keys", id] => @revoke_key(id, request.at)
    else => panic("the issuer has no such call")
  }
}

fn FakeAccount.is_paused(self) -> Bool { @configured.paused_since is not none }

fn FakeAccount.is_rolling_back(self) -> Bool {
  @keys is [_, new_key] and @configured.withdrawn.has(new_key.id)
}

pub const value_prefix = "s3cr3t"

fn value_of(id: Str) -> Text { "{value_prefix}-{id}" }

fn FakeAccount.create_key(edit self, request: PeerRequest) -> FakeResponse {
  expect @has_earlier_run or not @is_paused()
  if @keys.size == 2 { return FakeResponse { status: 409 } }

  @keys_made += 1
  id = "k{@keys_made}"
  @keys.push(Key { id, label: request.text_at("label"), created_at: request.at, last_used: Map() })
  FakeResponse {
    status: 201,
    body: json.object().put("id", id).put("value", value_of(id)).finish(),
  }
}

fn FakeAccount.revoke_key(edit self, id: Str, now: Moment) -> FakeResponse {
  revoked =
    @keys.remove(@keys.find_where(key => key.id == id) else return FakeResponse { status: 404 })

  if @has_earlier_run { return FakeResponse { status: 204 } }

  // Nobody is cut off: every consumer has the key that's left, and nobody has used this one lately.
  expect @keys.size == 1
  expect @configured.consumers.all((_, assigned) => assigned.key_id == @keys[0].id)
  expect revoked.last_used.all((_, used) => now - used >= 24h * 8)
  if revoked.created_at < @keys[0].created_at {
    expect not @is_pause_known and not @configured.withdrawn.has(@keys[0].id)
    expect @configured.consumers.all((name, _) => has_moved(name, revoked, @keys[0]))
    expect @configured.keys.get(@keys[0].id) == :stored and now - @keys[0].created_at >= 24h * 8
  } else if @configured.withdrawn.get(id) is some(requested) {
    expect now - requested >= 24h * 8
    expect @listed.all(
      (name, _) => not revoked.last_used.has(name) or has_moved(name, revoked, @keys[0])
    )
  } else {
    expect @configured.keys.get(id) == :lost
  }

  FakeResponse { status: 204 }
}

fn has_moved(name: Str, from: Key, to: Key) -> Bool {
  to.last_used.get(name) is some(used) and used > (from.last_used.get(name) else long_ago)
}

fn FakeAccount.answer_as_config(edit self, request: PeerRequest) -> FakeResponse {
  response = match request.route {
    ["GET", "accounts", _] => FakeResponse { body: json.encode(@configured) }
    ["PUT", "accounts", _, "keys", id] => @record_key(id, request)
    ["PUT", "accounts", _, "consumers", name] => @assign_key(name, request)
    ["PUT", "accounts", _, "replace"] => {
      @configured.replace = request.text_at("key_id")
      FakeResponse { status: 204 }
    }
    ["PUT", "accounts", _, "pause"] => @record_pause(request)
    ["PUT", "accounts", _, "withdrawn", id] => @withdraw_key(id, request)
    ["DELETE", "accounts", _, "pause"] => FakeResponse {
      status: if @configured.paused_since.take() is none { 404 } else { 204 },
    }
    else => panic("the configuration server has no such call")
  }

  @is_pause_known = @is_paused()
  response
}

fn FakeAccount.record_pause(edit self, request: PeerRequest) -> FakeResponse {
  expect request.header("if-none-match") == "*"
  if @configured.paused_since is not none { return FakeResponse { status: 412 } }

  @configured.paused_since = request.at
  FakeResponse { status: 201 }
}

fn FakeAccount.withdraw_key(edit self, id: Str, request: PeerRequest) -> FakeResponse {
  expect request.header("if-none-match") == "*"
  if @configured.withdrawn.has(id) { return FakeResponse { status: 412 } }

  @configured.withdrawn[id] = request.at
  FakeResponse { status: 201 }
}

fn FakeAccount.record_key(edit self, id: Str, request: PeerRequest) -> FakeResponse {
  expect request.header("if-none-match") == "*"
  if @configured.keys.has(id) { return FakeResponse { status: 412 } }

  fate = Fate.from_name(request.text_at("state")) else panic("there's no such state")
  if fate is :stored { expect request.text_at("value") == value_of(id) }
  if fate is :lost and @keys.first_where(key => key.id == id) is some(key) {
    expect key.label is not none and request.at - key.created_at >= 10m
  }

  @configured.keys[id] = fate
  FakeResponse { status: 201 }
}

data Wanted is json.Json { key_id: Text, only_from: Text? = none }

fn FakeAccount.assign_key(edit self, name: Str, request: PeerRequest) -> FakeResponse {
  Wanted { key_id, only_from } =
    json.try_decode<Wanted>(request.body) else panic("it has no key_id")
  if only_from is not none and only_from != @configured.consumers.get(name)?.key_id {
    return FakeResponse { status: 412 }
  }

  if not @has_earlier_run { @check_assignment(name, key_id) }
  if @configured.consumers.get(name)?.key_id != key_id {
    @configured.consumers[name] = Assignment { key_id, since: request.at }
  }

  FakeResponse { status: 204 }
}

// A consumer only gets a key that works, and only in its turn unless it has no live key.
fn FakeAccount.check_assignment(self, name: Str, key_id: Str) {
  key = @keys.first_where(key => key.id == key_id) else panic("a dead key was assigned")
  expect @configured.keys.get(key_id) == :stored
  rank = @listed.get(name)?.risk.rank else panic("there's no such consumer")
  had = @configured.consumers.get(name)?.key_id
  if @is_paused() and not @is_rolling_back() {
    expect had == key_id or not @keys.any(live => had == live.id)
  }

  if @is_rolling_back() {
    expect key_id == @keys[0].id
  } else if @keys is [old_key, new_key] {
    if key.id == old_key.id {
      expect had != new_key.id
    } else if had is none or had == old_key.id or @configured.keys.get(old_key.id) == :stored {
      expect @listed.all(
        (other, listed) => listed.risk.rank >= rank or has_moved(other, old_key, new_key)
      )
    }
  }
}

// ## What a test can do to the billing account

// Its consumers, in order of risk.
pub fn Servers.everyone(self) -> List<Text> { in_order_of_risk(@accounts["billing"].listed) }

// k2 was made and stored this long ago. Whoever has switched got it then, last used k1 just before
// that, and used k2 a minute ago.
pub fn Servers.rotate_by_hand(edit self, age: Duration, switched: [Text], now: Moment) {
  made = now - age
  @accounts["billing"].keys_made = 2
  @accounts["billing"].keys.push(Key {
    id: "k2",
    label: "keyturn replaces k1",
    created_at: made,
    last_used: Map(),
  })

  @set_fate("k2", :stored)
  for name in switched {
    @use_key(name, "k1", made - 1s)
    @assign_by_hand(name, "k2", made)
    @use_key(name, "k2", now - 1m)
  }
}

pub fn Servers.live_ids(self) -> List<Text> { @accounts["billing"].keys.map(key => key.id) }

// The key that each consumer has, in order of risk.
pub fn Servers.assigned_ids(self) -> List<Text> {
  @accounts["billing"].configured.consumers.map((_, assigned) => assigned.key_id)
}

pub fn Servers.paused_since(self) -> Moment? { @accounts["billing"].configured.paused_since }

pub fn Servers.withdrawn(self) -> Map<Text, Moment> { @accounts["billing"].configured.withdrawn }

pub fn Servers.make_key_by_hand(edit self, id: Str, now: Moment) {
  @accounts["billing"].keys.push(Key { id, created_at: now, last_used: Map() })
}

pub fn Servers.assign_by_hand(edit self, name: Str, key_id: Str, now: Moment) {
  @accounts["billing"].configured.consumers[name] = Assignment { key_id, since: now }
}

pub fn Servers.unassign_by_hand(edit self, name: Str) {
  @accounts["billing"].configured.consumers.retain((other, _) => other != name)
}

pub fn Servers.revoke_by_hand(edit self, id: Str) {
  @accounts["billing"].keys.retain(key => key.id != id)
}

pub fn Servers.block_assignments(edit self, name: Str, status: u16) {
  @mishaps.push(blockage(assignment_of(name), status))
}

// The consumer of each assignment that a mishap has kept from being carried out.
pub fn Servers.blocked_assignments(self) -> List<Text> {
  blocked = @calls.filter(call => not call.was_carried_out)
  blocked.filter_map(call => "{try call.words.strip_prefix(assignment_call)}")
}

pub fn Servers.set_fate(edit self, key_id: Str, fate: Fate) {
  @accounts["billing"].configured.keys[key_id] = fate
}

// The next read of either server sees `earlier`, and the ones after it see what's there now.
pub fn Servers.rewind_until_read(edit self, take earlier: FakeAccount) {
  @after_next_read = replace(edit @accounts["billing"], earlier)
}

pub fn Servers.use_key(edit self, caller: Str, key_id: Str, now: Moment) {
  edit key = @accounts["billing"].keys.first_where(key => key.id == key_id)
    else panic("a caller was cut off")
  key.last_used[caller] = now
}

pub fn Servers.forget_uses(edit self, caller: Str) {
  for edit key in @accounts["billing"].keys { key.last_used.retain((other, _) => other != caller) }
}

pub fn Servers.run_consumers(edit self, names: [Text], now: Moment) {
  for name in names {
    key_id = copy @accounts["billing"].configured.consumers[name].key_id
    @use_key(name, key_id, now)
  }
}

// What has been done to this account since it was `earlier`, in the words of the log.
pub fn FakeAccount.changes_since(self, earlier: FakeAccount) -> List<Text> {
  var changes = List<Text>()
  for key in earlier.keys {
    if not @keys.any(live => live.id == key.id) { changes.push("revoked {key.id}") }
  }

  for made in earlier.keys_made..@keys_made { changes.push("created k{made + 1}") }
  for id, fate in @configured.keys {
    if earlier.configured.keys.has(id) { continue }
    changes.push(if fate is :stored { "stored {id}" } else { "wrote off {id}" })
  }

  for name, assigned in @configured.consumers {
    if earlier.configured.consumers.get(name) != assigned {
      changes.push("gave {assigned.key_id} to {name}")
    }
  }

  changes
}

// ## The scene

pub fn run_scene(main: concurrent fn() -> u8, story: fn()) {
  variables: [Str] = [
    "ISSUER_URL={peer_address("issuer")}",
    "ISSUER_TOKEN=issuer-token",
    "CONFIG_URL={peer_address("config")}",
    "CONFIG_TOKEN=config-token",
  ]
  scenarios.run(
    main,
    autostart: false,
    settings: variables,
    files: [("inventory.json", inventory_json)],
    story,
  )
}
