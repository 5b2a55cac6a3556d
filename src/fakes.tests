// The two servers of API.md, and a scene in which to run the command against them. Each test begins
// on 2027-03-01 at 09:00 UTC.
import json
import server/scenarios { FakeResponse, PeerRequest, Peers, peer_address }
import ./snapshot { Assignment, Configured, Issued, Key }

// Billing's key is due for rotation, and search's isn't. Billing's consumers are listed out of
// order.
const inventory_json = """
  \{"accounts": \{
    "billing": \{"consumers": \{
      "checkout": \{"risk": "critical", "runs": "always", "owner": "payments"},
      "preview": \{"risk": "low", "runs": "always"},
      "invoices": \{"risk": "medium", "runs": "weekly", "owner": "finance"}}},
    "search": \{"rotate_after_days": 3650, "consumers": \{}}}}
  """

pub const in_order_of_risk: List<Text> = ["preview", "invoices", "checkout"]

const long_ago = Moment.from_seconds(1_767_225_600)  // 2026-01-01

pub data FakeAccount {
  keys: List<Key> = [Key { id: "k1", created_at: long_ago, last_used: Map() }],
  keys_made: Int = 1,
  configured: Configured,
}

fn account_of(consumers: [Text]) -> FakeAccount {
  assigned = Map.of(consumers, name => (name, Assignment { key_id: "k1", since: long_ago }))
  FakeAccount { configured: Configured { keys: Map(), consumers: assigned } }
}

pub shared type Servers { pub accounts: Map<Text, FakeAccount>, pub usage_lag: Duration = 0s }

pub fn Servers.new() -> Servers {
  Servers {
    accounts: Map.of_pairs([("billing", account_of(in_order_of_risk)), ("search", account_of([]))]),
  }
}

pub Servers is Peers {
  fn respond(edit self, request: PeerRequest) -> FakeResponse {
    expect request.header("authorization") == "Bearer {request.peer}-token"
    usage_through = request.at - @usage_lag
    edit account = @accounts.get(request.route[2]) else return FakeResponse { status: 404 }
    if request.peer == "issuer" {
      account.answer_as_issuer(request, usage_through)
    } else {
      account.answer_as_config(request)
    }
  }
}

fn FakeAccount.answer_as_issuer(
  edit self,
  request: PeerRequest,
  usage_through: Moment,
) -> FakeResponse {
  match request.route {
    ["GET", "accounts", _, "keys"] => FakeResponse {
      body: json.encode(Issued { keys: @keys, usage_through }),
    }
    else => panic("the issuer has no such call")
  }
}

fn FakeAccount.answer_as_config(edit self, request: PeerRequest) -> FakeResponse {
  match request.route {
    ["GET", "accounts", _] => FakeResponse { body: json.encode(@configured) }
    else => panic("the configuration server has no such call")
  }
}

pub fn scene(main: concurrent fn() -> u8, story: fn()) {
  variables: [Str] = [
    "ISSUER_URL={peer_address("issuer")}",
    "ISSUER_TOKEN=issuer-token",
    "CONFIG_URL={peer_address("config")}",
    "CONFIG_TOKEN=config-token",
  ]
  scenarios.run(
    main,
    autostart: false,
    settings: variables,
    files: [("inventory.json", inventory_json)],
    story,
  )
}
