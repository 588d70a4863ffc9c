// These tests run the real server on a simulated network, disk and clock.
import server/scenarios { anonymous, kill, start, wait }
import ./hit { Line, Status }
import ./log_lines { ago, missing, moved, posted, served }
import ./scenes/calls {
  dead_visits, post, post_in_any_order, proposed, put_pages, web_server, webmaster,
}
import ./scenes/examples { fifty, only_html, plans_in_tis620, whole_folder }

with scenarios

const environment: List<Str> = [
  "SITE_HOSTS=www.moc.go.th,MOC.go.th", "SERVER_TOKENS=web1:[REDACTED]",
  "WEBMASTER_TOKENS=malee:[REDACTED]",
]

pub fn with_server(scene: fn()) { scenarios.run(main, settings: environment, scene) }

test "a stranger may do nothing, and a web server may only post its log" {
  with_server(() => {
    for (method, path) in scenarios.served_routes() {
      if path == "/healthz" { continue }
      body = if method is "PUT" | "POST" { "\{}" } else { "" }
      expect anonymous().call(method, path, body).status() == 401
      expect (web_server().call(method, path, body).status() == 403)
        == ("{method} {path}" != "POST /requests")
    }
  })
}

test "the server won't start if a web server would be taken for the webmaster, or with no host" {
  setting = each(
    "SERVER_TOKENS=web1:[REDACTED]",
    "SERVER_TOKENS=malee:[REDACTED]",
    "SITE_HOSTS=",
    "SITE_HOSTS=https://moc.go.th",
  )

  scenarios.run(main, autostart: false, settings: environment, () => {
    since = scenarios.checkpoint()
    start([setting])
    expect since.exit_codes() == [2] and since.was_logged(setting.cut('=').0)
  })
}

fn expect_own_host(name: Str) {
  scenarios.run(main, autostart: false, settings: environment, () => {
    start(["SITE_HOSTS={name}"])
    expect post([missing("https://{name}/a")]).json_at("unreadable") == "[]"
  })
}

test "the site may have a Thai name" { expect_own_host("พาณิชย์.ไทย") }

table Label | text: Str {
  latin     | "moc"
  capitals  | "MOC"
  thai      | "ไทย"
  punycode  | "xn--o3cw4h"
}

type FewLabels = List<Label> where 1 <= it.size <= 3

test "any name that the site is given is its own" (labels: FewLabels, has_final_dot: Bool) {
  expect_own_host(labels.map(label => label.text).join(".") + if has_final_dot { "." } else { "" })
}

test "rules are ranked by people's visits, in any spelling, and say what order to install them in" {
  with_server(() => {
    _ = put_pages(["/", "/news/1.html", "/news/2.html", "/about/history.php"])
    robot = Line { ..missing("/about/history.asp"), user_agent: "bingbot/2.0" }
    _ = post([robot, robot, robot, missing("/about/history.asp"), missing("/nowhere")])
    _ = post([missing("/ข่าว/1.html"), missing("/ข่าว/2.html"), missing("/%A2%E8%D2%C7/2.html")])

    reply = webmaster().get("/proposals?examples=1")
    expect reply.int_at("dead_visits") == 5 and reply.int_at("rescued_visits") == 4
    expect reply.json_at("rules.0")
      == `{"from":"/ข่าว/*","to":"/news/*","except":[],"order":1,"visits":3,"addresses":2,"examples":[`
        + `{"from":"/ข่าว/2.html","to":"/news/2.html","visits":2}]}`

    expect reply.text_at("rules.1.from") == "/*.asp" and reply.int_at("rules.1.visits") == 1
    expect webmaster().get("/proposals?limit=1").int_at("rules.size") == 1
    expect webmaster().get("/proposals?limit=0").status() == 400
  })
}

test "a picture that's still served isn't captured, until a week has passed without it" {
  with_server(() => {
    _ = put_pages(["/new/a.html"])
    _ = post([missing("/old/a.html"), Line { url: "/old/logo.png", status: 200 }])
    expect webmaster().get("/proposals").text_at("rules.0.from") == "/old/*.html"
    wait(169h)
    expect webmaster().get("/proposals").text_at("rules.0.from") == "/old/*"
  })
}

const download_in_utf8 = "/old/%E0%B8%82%E0%B9%88%E0%B8%B2%E0%B8%A7.pdf"
const download_in_tis620 = "/old/%A2%E8%D2%C7.pdf"

test "a download that was served isn't captured, though it then fails in another spelling" {
  with_server(() => {
    _ = put_pages(["/new/a.html"])
    _ = post([
      missing("/old/a.html"),
      Line { url: download_in_utf8, status: 200 },
      missing(download_in_tis620),
    ])

    expect proposed() == [only_html] and dead_visits() == 2
    kill()
    start([])
    expect proposed() == [only_html] and dead_visits() == 2
  })
}

test "a log that arrives late protects a download for a week from when it was served" {
  (days_ago, rule) = each((6, only_html), (8, whole_folder))
  with_server(() => {
    _ = put_pages(["/new/a.html"])
    _ = post([missing("/old/a.html"), missing(download_in_tis620)])
    _ = post([Line { url: download_in_utf8, status: 200, time: Clock.now() - days_ago * 24h }])
    expect proposed() == [rule] and dead_visits() == 2
  })
}

test "a download that was served isn't captured, though the next visitor is sent to sign in" {
  with_server(() => {
    _ = put_pages(["/new/a.html"])
    _ = post([
      missing("/old/a.html"),
      Line { url: "/old/report.pdf", status: 200 },
      Line { url: "/old/report.pdf", status: 302, location: "/login" },
    ])

    expect proposed() == [only_html]
  })
}

test "a report that was served isn't captured, though its query is too long to keep" {
  with_server(() => {
    _ = put_pages(["/new/a.html"])
    report = Line { url: "/old/report.aspx?state={"x".repeat(2_000)}", status: 200 }
    _ = post([missing("/old/a.html"), report])
    expect proposed() == [only_html]
  })
}

const by_redirect = Line { url: "/old/download.php?id=7", status: 302, location: "/files/7.pdf" }

test "a download that works by redirecting, or asks for a password, isn't captured for a week" {
  (line, rule) = each(
    (by_redirect, only_html),
    (Line { ..by_redirect, status: 303 }, only_html),
    (Line { ..by_redirect, status: 307 }, only_html),
    (Line { ..by_redirect, status: 401, location: none }, only_html),
    (Line { ..by_redirect, status: 301 }, whole_folder),
    (Line { ..by_redirect, status: 308 }, whole_folder),
    (Line { ..by_redirect, status: 403 }, whole_folder),
    (Line { ..by_redirect, time: Clock.now() - 8 * 24h }, whole_folder),
  )

  with_server(() => {
    _ = put_pages(["/new/a.html"])
    _ = post([missing("/old/a.html"), line])
    expect proposed() == [rule]
    wait(169h)
    expect proposed() == [whole_folder]
  })
}

test "a temporary redirect to HTTPS protects nothing" {
  with_server(() => {
    _ = put_pages(["/new/a.html"])
    location = "https://moc.go.th/old/a.html"
    _ = post([Line { url: "http://moc.go.th/old/a.html", status: 302, location }])
    _ = post([missing("/old/a.html")])
    expect proposed() == [whole_folder]
  })
}

test "a form that works isn't captured, until a week has passed without it" {
  form = Line { ..posted("/old/send.php?form=2", each(200, 302, 303)), location: "/thanks" }
  with_server(() => {
    _ = put_pages(["/new/a.html"])
    _ = post([missing("/old/a.html"), form])
    expect proposed() == [only_html]
    kill()
    start([])
    expect proposed() == [only_html]
    wait(169h)
    expect proposed() == [whole_folder]
  })
}

test "a form that works is still dead to those who follow a link to it" {
  with_server(() => {
    _ = put_pages(["/new/a.html"])
    form = "/old/send.php?form=2"
    _ = post([missing("/old/a.html"), missing(form), posted(form, 200)])
    expect proposed() == [only_html] and dead_visits() == 2
    reply = webmaster().get("/failures")
    expect reply.text_at("failures.1.address") == form and reply.text_at("failures.1.now") == "dead"
  })
}

test "a form that fails protects nothing, and nor does another method" {
  with_server(() => {
    _ = put_pages(["/new/a.html"])
    _ = post([
      missing("/old/a.html"),
      posted("/old/x.php", 404),
      posted("/old/y.php", 500),
      Line { url: "/old/z.php", status: 200, method: "OPTIONS" },
    ])

    expect proposed() == [whole_folder]
  })
}

test "nobody is rescued to a listed page that fails, until it's served again" {
  with_server(() => {
    _ = put_pages(["/new/a.html", "/new/b.html"])
    _ = post(
      List.filled(3, missing("/old/a.html")) + [missing("/old/b.html"), missing("/new/a.html")]
    )
    expect proposed() == [whole_folder] and dead_visits() == 4

    _ = post([Line { url: "/new/a.html", status: 200 }])
    expect proposed() == ["/old/* /new/* 4 2"]
  })
}

test "no rule leads only to a listed page that fails, and none captures it" {
  with_server(() => {
    _ = put_pages(["/new/a.html"])
    _ = post([missing("/old/a.html"), missing("/new/a.html")])
    expect proposed().is_empty()

    _ = put_pages(["/new/b.html", "/old/b.pdf"])
    _ = post([missing("/old/b.html"), missing("/old/b.pdf")])
    expect proposed() == [only_html]
  })
}

test "a late log doesn't hide a loop behind a redirect that a robot has found gone" {
  with_server(() => {
    _ = put_pages(["/new/a.html"])
    post_in_any_order([
      missing("/old/a.html"),
      ago(1h, Line { ..missing("/old/b.html"), user_agent: "Googlebot/2.1" }),
      ago(50h, moved("/old/b.html", "/x")),
      moved("/new/b.html", "/old/b.html"),
    ])

    expect proposed().is_empty()
    reply = webmaster().get("/redirects")
    expect reply.int_at("total_chains") == 0 and reply.int_at("total_loops") == 0
  })
}

test "a late log doesn't show a working page with a query as failing" {
  page = "/new/p.php?id=1"
  with_server(() => {
    _ = put_pages([page])
    post_in_any_order([
      missing("/old/p.php?id=1"),
      ago(1h, Line { url: page, status: 200 }),
      ago(50h, missing(page)),
    ])

    expect proposed() == [whole_folder]
    reply = webmaster().get("/failures")
    expect reply.text_at("failures.0.address") == page and reply.int_at("failures.0.visits") == 1
    expect reply.text_at("failures.0.now") == "served"
  })
}

test "a rule doesn't close a loop with a redirect that adds a query" {
  with_server(() => {
    _ = put_pages(["/new/a.html"])

    // /old/* to /new/* would send this on to /new/b.php?lang=th, which redirects as /new/b.php
    // does.
    _ = post([missing("/old/a.html"), moved("/new/b.php", "/old/b.php?lang=th")])
    expect proposed() == [only_html]
  })
}

test "a folder in use isn't captured because its bytes were read in the other code" {
  (dead_name, used_name) = each(("1", "%A2%E8%D2%C7"), ("%A2%E8%D2%C7", "1"))
  is_listed = each(true, false)
  with_server(() => {
    download = "/old{plans_in_tis620}/{used_name}.pdf"
    live: List<Text> = ["/new/{dead_name}.html"]
    _ = put_pages(if is_listed { live + [download] } else { live })
    _ = post([missing("/old{plans_in_tis620}/{dead_name}.html")])
    if not is_listed { _ = post([Line { url: download, status: 200 }]) }

    folder = if dead_name == "1" { "\u{1F39}" } else { "แผน" }
    expect proposed() == ["/old{folder}/*.html /new/*.html 1 1"]
  })
}

test "a folder named แผน is one folder, in plain Thai and in TIS-620" {
  with_server(() => {
    _ = put_pages(["/new/1.pdf"])
    _ = post([missing("/แผน/1.pdf"), missing("/{plans_in_tis620}/1.pdf")])
    expect webmaster().get("/failures").int_at("total") == 1
    expect proposed() == ["/แผน/* /new/* 2 1"]
  })
}

test "a rule doesn't close a loop through a folder that's read in two ways" {
  (folder, news) = ("/old{plans_in_tis620}", "%A2%E8%D2%C7.php")
  with_server(() => {
    _ = put_pages(["/new/1.html"])
    _ = post([missing("{folder}/1.html"), moved("/new/{news}", "{folder}/{news}")])
    expect proposed() == ["/old\u{1F39}/*.html /new/*.html 1 1"]
  })
}

test "from 0 to 50 exceptions may be asked for" {
  with_server(() => {
    for (count, status) in [("0", 200), ("50", 200), ("51", 400), ("-1", 400), ("x", 400)] {
      expect webmaster().get("/proposals?exceptions={count}").status() == status
    }
  })
}

test "a rule excepts a form and a subfolder, and less of that once it holds something to rescue" {
  with_server(() => {
    (law, search) = ("/law/*.asp /new/*.php", "(/law/search.asp 1 in_use)")
    _ = put_pages(["/new/a.php", "/new/b.php", "/new/c.php", "/new/admin/d.php"])
    _ = post(List.filled(3, missing("/law/a.asp")) + [posted("/law/search.asp", 200)])
    expect proposed(exceptions: 1).is_empty()

    _ = post([missing("/law/b.asp")])
    expect proposed(exceptions: 1) == ["{law} 4 2 {search}"]
    expect proposed(exceptions: 0).is_empty() and proposed().is_empty()

    _ = post([
      missing("/law/c.asp"),
      served("/law/admin/x.asp"),
      served("/law/admin/logo.png"),
      Line { url: "/law/admin/users/y.asp", status: 401 },
    ])

    expect proposed(exceptions: 2) == ["{law} 5 3 (/law/admin/* 2 in_use) {search}"]
    expect proposed(exceptions: 1).is_empty()

    _ = post([missing("/law/admin/d.asp")])
    expect proposed(exceptions: 3)
      == ["{law} 6 4 (/law/admin/users/* 1 in_use) (/law/admin/x.asp 1 in_use) {search}"]

    expect proposed(exceptions: 2).is_empty()
  })
}

test "pages that moved into a subfolder get a rule that excepts it" {
  with_server(() => {
    _ = put_pages(["/", "/th/about.html", "/th/contact.html", "/th/map.pdf"])
    _ = post([missing("/about.html"), missing("/contact.html"), missing("/map.pdf")])
    expect proposed(exceptions: 2) == ["/* /th/* 3 3 (/ 1 listed) (/th/* 3 listed)"]
    expect proposed(exceptions: 1) == ["/*.html /th/*.html 2 2 (/th/* 2 listed)"]
  })
}

test "of two rules that rescue as much, the one with fewer exceptions wins" {
  with_server(() => {
    _ = put_pages(["/new/a.html", "/new/b.html"])
    _ = post([missing("/old/a.html"), missing("/old/b.html"), served("/old/report.pdf")])
    expect proposed(exceptions: 5) == ["/old/*.html /new/*.html 2 2"]
  })
}

test "an exception holds for every query and spelling, while its path is in use" {
  (days_ago, rest) = each((0, "2 2 (/ข่าว/ค้นหา.asp 1 in_use)"), (8, "3 3"))
  with_server(() => {
    _ = put_pages(["/news/1.php", "/news/2.php", "/news/ค้นหา.php?q=9"])
    _ = post([missing("/ข่าว/1.asp"), missing("/ข่าว/2.asp"), missing("/ข่าว/ค้นหา.asp?q=9")])
    search = served("/%A2%E8%D2%C7/%A4%E9%B9%CB%D2.asp?q=1")
    _ = post([Line { ..search, time: Clock.now() - days_ago * 24h }])
    expect webmaster().get("/proposals?exceptions=1").int_at("dead_visits") == 3
    expect proposed(exceptions: 1) == ["/ข่าว/*.asp /news/*.php {rest}"]
  })
}

test "an exception isn't made just to break a loop, but one that's needed may" {
  with_server(() => {
    _ = put_pages(["/new/a.html", "/new/b.html"])
    _ = post([missing("/old/a.html"), missing("/old/b.html"), moved("/new/c.html", "/old/c.html")])
    expect proposed(exceptions: 5).is_empty()

    _ = post([served("/old/c.html")])
    expect proposed(exceptions: 5) == ["/old/* /new/* 2 2 (/old/c.html 1 in_use)"]
  })
}

test "a path counts once, whatever its queries and readings" {
  with_server(() => {
    _ = put_pages(["/new/a.php", "/new/b.php", "/new/c.php", "/law/x/รถ.asp?q=1", "/law/y/z.pdf"])
    _ = post([missing("/law/a.asp"), missing("/law/b.asp"), missing("/law/c.asp")])
    _ = post([served("/law/x/รถ.asp?q=2"), served("/law/x/a.asp"), served("/law/แผน.asp")])
    expect proposed(exceptions: 2)
      == ["/law/*.asp /new/*.php 3 3 (/law/x/* 2 listed) (/law/แผน.asp 1 in_use)"]
  })
}

test "an exception doesn't take a folder from its rule by way of the folder's other reading" {
  with_server(() => {
    folder = "old{plans_in_tis620}"
    _ = put_pages(["/new/1.php", "/new/2.php", "/new/{folder}/3.php"])
    _ = post([missing("/a/1.asp"), missing("/a/2.asp"), missing("/a/{folder}/3.asp")])
    _ = post([served("/a/{folder}/%A2%E8%D2%C7.asp")])
    expect proposed(exceptions: 1) == ["/a/*.asp /new/*.php 3 3 (/a/oldแผน/ข่าว.asp 1 in_use)"]
  })
}

test "one page that's failing doesn't send its folder to another year" {
  with_server(() => {
    _ = put_pages(fifty("/new/2020/#.html") + fifty("/new/2021/#.html"))
    _ = post(fifty("/old/2020/#.html").map(missing))
    expect proposed() == ["/old/* /new/* 50 50"]
    _ = post([missing("/new/2020/1.html")])
    expect proposed() == ["/old/* /new/* 49 49"]
    _ = post([served("/new/2020/1.html")])
    expect proposed() == ["/old/* /new/* 50 50"]
  })
}

test "an address that's most like a failing page suggests no rule" {
  with_server(() => {
    _ = put_pages(["/new/2020/a.html", "/new/2021/a.html"])
    _ = post([missing("/old/2020/a.html"), missing("/new/2020/a.html")])
    expect dead_visits() == 1 and proposed().is_empty()
  })
}

test "an address that's most like a failing page may still be rescued by another's rule" {
  with_server(() => {
    _ = put_pages(["/new/2020/a.html", "/new/2021/a.html", "/new/2021/b.html"])
    _ = post(["/old/2020/a.html", "/old/2020/b.html", "/new/2020/a.html"].map(missing))
    expect proposed() == ["/old/2020/* /new/2021/* 2 2"]
  })
}

test "a page that hands its visitors to another port isn't captured for a week" {
  (status, from, to, protects) = each<(Status, Str, Str, Bool)>(
    (302, "https://moc.go.th", "https://moc.go.th:8443", true),
    (302, "", "https://moc.go.th:8443", true),
    (307, "https://moc.go.th:8443", "https://moc.go.th", true),
    (301, "https://moc.go.th", "https://moc.go.th:8443", false),
    (302, "http://moc.go.th", "https://moc.go.th:443", false),
    (302, "http://moc.go.th:8443", "https://moc.go.th:8443", false),
  )

  with_server(() => {
    _ = put_pages(["/new/a.php"])
    pay = Line { url: "{from}/old/pay.php", status, location: "{to}/old/pay.php" }
    _ = post([missing("/old/a.php"), pay])
    expect proposed() == if protects { [] } else { [whole_folder] }
    expect webmaster().get("/redirects").json_at("loops") == "[]"
    wait(169h)
    expect proposed() == [whole_folder]
  })
}

test "a renamed folder gets its rule if its pages are index pages with a query" {
  (dead, live, rule) = each(
    ("/web/index.php?id=#", "/main/index.php?id=#", "/web/* /main/* 50 50"),
    ("/web/Default.aspx?tabid=#", "/main/Default.aspx?tabid=#", "/web/* /main/* 50 50"),
    ("/web/?p=#", "/main/?p=#", "/web/* /main/* 50 50"),
    ("/web/index.asp?id=#", "/main/index.php?id=#", "/web/*.asp /main/*.php 50 50"),
    ("/web/index.php?id=#", "/index.php?id=#", "/web/* /* 50 50"),
  )

  with_server(() => {
    _ = put_pages(fifty(live))
    _ = post(fifty(dead).map(missing))
    expect proposed() == [rule]
  })
}

test "an index page gets no rule if it's in use, could be in two places, or has no query" {
  with_server(() => {
    match each(0..3) {
      0 => {
        _ = put_pages(fifty("/main/index.php?id=#"))
        _ = post(fifty("/web/index.php?id=#").map(missing) + [served("/web/index.php?id=99")])
      }
      1 => {
        _ = put_pages(["/a/index.php?id=1", "/b/index.php?id=1"])
        _ = post([missing("/web/index.php?id=1")])
      }
      else => {
        _ = put_pages(["/main/index.php"])
        _ = post([missing("/web/index.php")])
      }
    }

    expect dead_visits() > 0 and proposed().is_empty()
  })
}

test "a popular page that's gone doesn't take away its folder's rule" {
  contacts = List.filled_by(each(7, 8, 16, 17), n => "/dept{n + 1}/contact.html")
  with_server(() => {
    _ = put_pages(fifty("/new/#.html") + contacts)
    _ = post(fifty("/old/#.html").map(missing) + List.filled(51, missing("/old/contact.html")))
    expect dead_visits() == 101 and proposed() == ["/old/* /new/* 50 50"]
  })
}
