// The server that issues keys and sees them used. API.md describes its calls.
import web
import ./remote
import ./snapshot { Issued }

pub type Issuer { api: web.Client }

pub fn connect() -> Issuer {
  Issuer { api: remote.with_retries(web.from_env(url: "ISSUER_URL", bearer: "ISSUER_TOKEN")) }
}

pub fn Issuer.live_keys(self, account: Str) -> Issued {
  remote.get_strictly<Issued>(@api, "/accounts/{account}/keys")
}
