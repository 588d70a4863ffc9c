// These tests run the real server on a simulated network, disk and clock.
import server/scenarios { anonymous, start }
import ./hit { Line }
import ./log_lines { ago, missing, moved, served }
import ./scenes/calls {
  dead_visits, post, post_in_any_order, proposed, put_pages, web_server, webmaster,
}
import ./scenes/examples { fifty, only_html, plans_in_tis620, whole_folder }

with scenarios

const environment: List<Str> = [
  "SITE_HOSTS=www.moc.go.th,MOC.go.th", "SERVER_TOKENS=web1:token-of-a-web-server",
  "WEBMASTER_TOKENS=malee:token-of-the-webmaster",
]

pub fn with_server(scene: fn()) { scenarios.run(main, settings: environment, scene) }

test "a stranger may do nothing, and a web server may only post its log" {
  with_server(() => {
    for (method, path) in scenarios.served_routes() {
      if path == "/healthz" { continue }
      body = if method is "PUT" | "POST" { "\{}" } else { "" }
      expect anonymous().call(method, path, body).status() == 401
      expect (web_server().call(method, path, body).status() == 403)
        == ("{method} {path}" != "POST /requests")
    }
  })
}

test "the server won't start if a web server would be taken for the webmaster, or with no host" {
  setting = each(
    "SERVER_TOKENS=web1:token-of-the-webmaster",
    "SERVER_TOKENS=malee:token-of-a-web-server",
    "SITE_HOSTS=",
    "SITE_HOSTS=https://moc.go.th",
  )

  scenarios.run(main, autostart: false, settings: environment, () => {
    since = scenarios.checkpoint()
    start([setting])
    expect since.exit_codes() == [2] and since.was_logged(setting.cut('=').0)
  })
}

fn expect_own_host(name: Str) {
  scenarios.run(main, autostart: false, settings: environment, () => {
    start(["SITE_HOSTS={name}"])
    expect post([missing("https://{name}/a")]).json_at("unreadable") == "[]"
  })
}

test "the site may have a Thai name" { expect_own_host("พาณิชย์.ไทย") }

table Label | text: Str {
  latin     | "moc"
  capitals  | "MOC"
  thai      | "ไทย"
  punycode  | "xn--o3cw4h"
}

type FewLabels = List<Label> where 1 <= it.size <= 3

test "any name that the site is given is its own" (labels: FewLabels, has_final_dot: Bool) {
  expect_own_host(labels.map(label => label.text).join(".") + if has_final_dot { "." } else { "" })
}

test "rules are ranked by people's visits, in any spelling, and say what order to install them in" {
  with_server(() => {
    _ = put_pages(["/", "/news/1.html", "/news/2.html", "/about/history.php"])
    robot = Line { ..missing("/about/history.asp"), user_agent: "bingbot/2.0" }
    _ = post([robot, robot, robot, missing("/about/history.asp"), missing("/nowhere")])
    _ = post([missing("/ข่าว/1.html"), missing("/ข่าว/2.html"), missing("/%A2%E8%D2%C7/2.html")])

    reply = webmaster().get("/proposals?examples=1")
    expect reply.int_at("dead_visits") == 5 and reply.int_at("rescued_visits") == 4
    expect reply.json_at("rules.0")
      == `{"from":"/ข่าว/*","to":"/news/*","except":[],"order":1,"visits":3,"addresses":2,"examples":[`
        + `{"from":"/ข่าว/2.html","to":"/news/2.html","visits":2}]}`

    expect reply.text_at("rules.1.from") == "/*.asp" and reply.int_at("rules.1.visits") == 1
    expect webmaster().get("/proposals?limit=1").int_at("rules.size") == 1
    expect webmaster().get("/proposals?limit=0").status() == 400
  })
}

test "nobody is rescued to a listed page that fails, until it's served again" {
  with_server(() => {
    _ = put_pages(["/new/a.html", "/new/b.html"])
    _ = post(
      List.filled(3, missing("/old/a.html")) + [missing("/old/b.html"), missing("/new/a.html")]
    )
    expect proposed() == [whole_folder] and dead_visits() == 4

    _ = post([Line { url: "/new/a.html", status: 200 }])
    expect proposed() == ["/old/* /new/* 4 2"]
  })
}

test "no rule leads only to a listed page that fails, and none captures it" {
  with_server(() => {
    _ = put_pages(["/new/a.html"])
    _ = post([missing("/old/a.html"), missing("/new/a.html")])
    expect proposed().is_empty()

    _ = put_pages(["/new/b.html", "/old/b.pdf"])
    _ = post([missing("/old/b.html"), missing("/old/b.pdf")])
    expect proposed() == [only_html]
  })
}

test "a late log doesn't hide a loop behind a redirect that a robot has found gone" {
  with_server(() => {
    _ = put_pages(["/new/a.html"])
    post_in_any_order([
      missing("/old/a.html"),
      ago(1h, Line { ..missing("/old/b.html"), user_agent: "Googlebot/2.1" }),
      ago(50h, moved("/old/b.html", "/x")),
      moved("/new/b.html", "/old/b.html"),
    ])

    expect proposed().is_empty()
    reply = webmaster().get("/redirects")
    expect reply.int_at("total_chains") == 0 and reply.int_at("total_loops") == 0
  })
}

test "a late log doesn't show a working page with a query as failing" {
  page = "/new/p.php?id=1"
  with_server(() => {
    _ = put_pages([page])
    post_in_any_order([
      missing("/old/p.php?id=1"),
      ago(1h, Line { url: page, status: 200 }),
      ago(50h, missing(page)),
    ])

    expect proposed() == [whole_folder]
    reply = webmaster().get("/failures")
    expect reply.text_at("failures.0.address") == page and reply.int_at("failures.0.visits") == 1
    expect reply.text_at("failures.0.now") == "served"
  })
}

test "a rule doesn't close a loop with a redirect that adds a query" {
  with_server(() => {
    _ = put_pages(["/new/a.html"])

    // /old/* to /new/* would send this on to /new/b.php?lang=th, which redirects as /new/b.php
    // does.
    _ = post([missing("/old/a.html"), moved("/new/b.php", "/old/b.php?lang=th")])
    expect proposed() == [only_html]
  })
}

test "a folder named แผน is one folder, in plain Thai and in TIS-620" {
  with_server(() => {
    _ = put_pages(["/new/1.pdf"])
    _ = post([missing("/แผน/1.pdf"), missing("/{plans_in_tis620}/1.pdf")])
    expect webmaster().get("/failures").int_at("total") == 1
    expect proposed() == ["/แผน/* /new/* 2 1"]
  })
}

test "a rule doesn't close a loop through a folder that's read in two ways" {
  (folder, news) = ("/old{plans_in_tis620}", "%A2%E8%D2%C7.php")
  with_server(() => {
    _ = put_pages(["/new/1.html"])
    _ = post([missing("{folder}/1.html"), moved("/new/{news}", "{folder}/{news}")])
    expect proposed() == ["/old\u{1F39}/*.html /new/*.html 1 1"]
  })
}

test "one page that's failing doesn't send its folder to another year" {
  with_server(() => {
    _ = put_pages(fifty("/new/2020/#.html") + fifty("/new/2021/#.html"))
    _ = post(fifty("/old/2020/#.html").map(missing))
    expect proposed() == ["/old/* /new/* 50 50"]
    _ = post([missing("/new/2020/1.html")])
    expect proposed() == ["/old/* /new/* 49 49"]
    _ = post([served("/new/2020/1.html")])
    expect proposed() == ["/old/* /new/* 50 50"]
  })
}

test "an address that's most like a failing page suggests no rule" {
  with_server(() => {
    _ = put_pages(["/new/2020/a.html", "/new/2021/a.html"])
    _ = post([missing("/old/2020/a.html"), missing("/new/2020/a.html")])
    expect dead_visits() == 1 and proposed().is_empty()
  })
}

test "an address that's most like a failing page may still be rescued by another's rule" {
  with_server(() => {
    _ = put_pages(["/new/2020/a.html", "/new/2021/a.html", "/new/2021/b.html"])
    _ = post(["/old/2020/a.html", "/old/2020/b.html", "/new/2020/a.html"].map(missing))
    expect proposed() == ["/old/2020/* /new/2021/* 2 2"]
  })
}

test "a renamed folder gets its rule if its pages are index pages with a query" {
  (dead, live, rule) = each(
    ("/web/index.php?id=#", "/main/index.php?id=#", "/web/* /main/* 50 50"),
    ("/web/Default.aspx?tabid=#", "/main/Default.aspx?tabid=#", "/web/* /main/* 50 50"),
    ("/web/?p=#", "/main/?p=#", "/web/* /main/* 50 50"),
    ("/web/index.asp?id=#", "/main/index.php?id=#", "/web/*.asp /main/*.php 50 50"),
    ("/web/index.php?id=#", "/index.php?id=#", "/web/* /* 50 50"),
  )

  with_server(() => {
    _ = put_pages(fifty(live))
    _ = post(fifty(dead).map(missing))
    expect proposed() == [rule]
  })
}

test "an index page gets no rule if it's in use, could be in two places, or has no query" {
  with_server(() => {
    match each(0..3) {
      0 => {
        _ = put_pages(fifty("/main/index.php?id=#"))
        _ = post(fifty("/web/index.php?id=#").map(missing) + [served("/web/index.php?id=99")])
      }
      1 => {
        _ = put_pages(["/a/index.php?id=1", "/b/index.php?id=1"])
        _ = post([missing("/web/index.php?id=1")])
      }
      else => {
        _ = put_pages(["/main/index.php"])
        _ = post([missing("/web/index.php")])
      }
    }

    expect dead_visits() > 0 and proposed().is_empty()
  })
}

test "a popular page that's gone doesn't take away its folder's rule" {
  contacts = List.filled_by(each(7, 8, 16, 17), n => "/dept{n + 1}/contact.html")
  with_server(() => {
    _ = put_pages(fifty("/new/#.html") + contacts)
    _ = post(fifty("/old/#.html").map(missing) + List.filled(51, missing("/old/contact.html")))
    expect dead_visits() == 101 and proposed() == ["/old/* /new/* 50 50"]
  })
}
