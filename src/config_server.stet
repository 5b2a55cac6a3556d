// The server that holds key values and hands them to consumers. API.md describes its calls.
import web
import ./remote
import ./snapshot { Configured }

pub type ConfigServer { api: web.Client }

pub fn connect() -> ConfigServer {
  ConfigServer { api: remote.with_retries(web.from_env(url: "CONFIG_URL", bearer: "CONFIG_TOKEN")) }
}

pub fn ConfigServer.configuration(self, account: Str) -> Configured {
  remote.get_strictly<Configured>(@api, "/accounts/{account}")
}
