// Totals a website's failed requests, and proposes the redirects that would rescue the most visits.
// NOTES.md lists the rules that must always hold, and README.md says what checks each of them.

import cores
import settings
import system
import server/auth
import server/config
import server/http
import server/saved_state
import ./failures
import ./links { Hosts }
import ./pages
import ./proposals
import ./redirects
import ./requests
import ./state { database }

// A web server may only post its logs. Every other route is for staff, which is the webmaster.
const server_role = 0
const webmaster_role = 1

data Callers { webmasters: config.Tokens, servers: config.Tokens }

fn add_routes(edit router: http.Router<Text>) {
  pages.add_routes(edit router)
  requests.add_routes(edit router)
  router.with(http.Options { cpu: 60s, time_limit: 2m, memory: 4 << 30 }, reports => {
    failures.add_routes(edit reports)
    proposals.add_routes(edit reports)
    redirects.add_routes(edit reports)
  })

  router.health("/healthz", () => true)
}

fn sign_in(request: http.SignInRequest, callers: Callers) -> auth.SignIn<Text> {
  if auth.verify_token(request.bearer(), callers.webmasters) is some(proof) {
    return auth.by_proof(proof, webmaster_role)
  }

  auth.by_proof(auth.verify_token(request.bearer(), callers.servers), server_role)
}

fn read_callers() -> Callers {
  webmasters = config.tokens_from_env("WEBMASTER_TOKENS")
  servers = config.tokens_from_env("SERVER_TOKENS")
  if servers.overlaps(webmasters) or servers.names().any(name => webmasters.has(name)) {
    fail settings.invalid("SERVER_TOKENS", "can't share a name or a token with WEBMASTER_TOKENS")
  }

  Callers { webmasters, servers }
}

fn read_hosts() -> Hosts {
  names = settings.list("SITE_HOSTS") else []
  if names.is_empty() or names.any(name => name.has('/') or name.has(':')) {
    fail settings.invalid("SITE_HOSTS", "must list the site's host names, with no scheme or port")
  }

  Hosts.new(names)
}

fn main() {
  system.private_file_modes()  // so that this machine's other users can't read what it saves
  host = settings.host("HOST") else "127.0.0.1"
  port = settings.port("PORT") else 8080
  hosts = read_hosts()
  callers = read_callers()
  http_config = http.Config { max_body: 65_536, staff_role: webmaster_role }

  // Check the settings first, since opening the data may upgrade it, and that can't be undone.
  http_config.validate(host)

  // In one batch, 2,000 addresses can give way, each with nine long referrers and spellings.
  options = saved_state.Options { max_change_bytes: 256 << 20 }
  with settings.Given = settings.give(hosts), saved_state.Store = database.open(options) {
    cores.each(config.core_count(port), _ => {
      http.serve(
        host,
        port,
        http_config,
        request => sign_in(request, callers),
        http.coded_errors,
        add_routes,
        store: database.upkeep(),
      )
    })
  }
}
