// A scene runs the real server on a simulated network, disk and clock. Those here are about its
// settings and who may call it, and scenes/ has a file for each other subject.
import server/scenarios { anonymous, start }
import ./log_lines { missing }
import ./scenes/calls { post, web_server }

with scenarios

const environment: List<Str> = [
  "SITE_HOSTS=www.moc.go.th,MOC.go.th", "SERVER_TOKENS=web1:token-of-a-web-server",
  "WEBMASTER_TOKENS=malee:token-of-the-webmaster",
]

pub fn with_server(scene: fn()) { scenarios.run(main, settings: environment, scene) }

test "a stranger may do nothing, and a web server may only post its log" {
  with_server(() => {
    for (method, path) in scenarios.served_routes() {
      if path == "/healthz" { continue }
      body = if method is "PUT" | "POST" { "\{}" } else { "" }
      expect anonymous().call(method, path, body).status() == 401
      expect (web_server().call(method, path, body).status() == 403)
        == ("{method} {path}" != "POST /requests")
    }
  })
}

test "the server won't start if a web server would be taken for the webmaster, or with no host" {
  setting = each(
    "SERVER_TOKENS=web1:token-of-the-webmaster",
    "SERVER_TOKENS=malee:token-of-a-web-server",
    "SITE_HOSTS=",
    "SITE_HOSTS=https://moc.go.th",
  )

  scenarios.run(main, autostart: false, settings: environment, () => {
    since = scenarios.checkpoint()
    start([setting])
    expect since.exit_codes() == [2] and since.was_logged(setting.cut('=').0)
  })
}

fn expect_own_host(name: Str) {
  scenarios.run(main, autostart: false, settings: environment, () => {
    start(["SITE_HOSTS={name}"])
    expect post([missing("https://{name}/a")]).json_at("unreadable") == "[]"
  })
}

test "the site may have a Thai name" { expect_own_host("พาณิชย์.ไทย") }

table Label | text: Str {
  latin     | "moc"
  capitals  | "MOC"
  thai      | "ไทย"
  punycode  | "xn--o3cw4h"
}

type FewLabels = List<Label> where 1 <= it.size <= 3

test "any name that the site is given is its own" (labels: FewLabels, has_final_dot: Bool) {
  expect_own_host(labels.map(label => label.text).join(".") + if has_final_dot { "." } else { "" })
}
