// Carries out one account's rotation on the two servers.
import error
import ./config_server { ConfigServer }
import ./inventory { Account }
import ./issuer { Issuer }
import ./snapshot { Snapshot }

pub data Servers { issuer: Issuer, config: ConfigServer }

// The issuer is asked last. So usage is as recent as it can be, and a key that's assigned but isn't
// listed is really dead, and not one that another run has just created.
pub fn observe(servers: Servers, name: Str, account: Account) -> Snapshot {
  configured = servers.config.configuration(name) catch e {
    fail error.other("can't read the configuration server: {e}")
  }

  issued = servers.issuer.live_keys(name) catch e { fail error.other("can't read the issuer: {e}") }
  Snapshot { account, issued, configured, now: Clock.now() }
}
