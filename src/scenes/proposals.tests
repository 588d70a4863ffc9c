// Which rules GET /proposals finds, and which it passes over because they would loop.
import server/scenarios
import ../hit { Line }
import ../log_lines { ago, missing, moved, served }
import ../main { with_server }
import ./calls { dead_visits, failed, post, post_in_any_order, proposed, put_pages, webmaster }
import ./examples { fifty, only_html, plans_in_tis620 }

with scenarios

test "the example in README.md gets the answer that it shows" {
  with_server(() => {
    _ = put_pages(["/news/1.php", "/news/2.php"])
    _ = post([
      Line { ..missing("/ข่าว/1.asp"), referrer: "https://pantip.com/topic/1" },
      Line { ..missing("/%A2%E8%D2%C7/1.asp"), user_agent: "Mozilla/5.0" },
      Line { ..missing("/ข่าว/2.asp"), user_agent: "Googlebot/2.1" },
    ])

    expect webmaster().get("/proposals").body
      == `{"dead_visits":2,"rescued_visits":2,"rules":[{"from":"/ข่าว/*.asp","to":"/news/*.php",`
        + `"except":[],"order":1,"visits":2,"addresses":1,`
        + `"examples":[{"from":"/ข่าว/1.asp","to":"/news/1.php","visits":2}]}]}`
  })
}

test "rules are ranked by people's visits, in any spelling, and say what order to install them in" {
  with_server(() => {
    _ = put_pages(["/", "/news/1.html", "/news/2.html", "/about/history.php"])
    robot = Line { ..missing("/about/history.asp"), user_agent: "bingbot/2.0" }
    _ = post([robot, robot, robot, missing("/about/history.asp"), missing("/nowhere")])
    _ = post([missing("/ข่าว/1.html"), missing("/ข่าว/2.html"), missing("/%A2%E8%D2%C7/2.html")])

    reply = webmaster().get("/proposals?examples=1")
    expect reply.int_at("dead_visits") == 5 and reply.int_at("rescued_visits") == 4
    expect reply.json_at("rules.0")
      == `{"from":"/ข่าว/*","to":"/news/*","except":[],"order":1,"visits":3,"addresses":2,"examples":[`
        + `{"from":"/ข่าว/2.html","to":"/news/2.html","visits":2}]}`

    expect reply.text_at("rules.1.from") == "/*.asp" and reply.int_at("rules.1.visits") == 1
    expect webmaster().get("/proposals?limit=1").int_at("rules.size") == 1
    expect webmaster().get("/proposals?limit=0").status() == 400
  })
}

test "a rule is no longer proposed once the logs show it installed" {
  with_server(() => {
    _ = put_pages(["/new/a.php", "/new/b.php"])
    _ = post([missing("/law/a.asp"), missing("/law/b.asp")])
    expect webmaster().get("/proposals?examples=0").json_at("rules")
      == `[{"from":"/law/*.asp","to":"/new/*.php","except":[],"order":1,"visits":2,"addresses":2,`
        + `"examples":[]}]`

    _ = post([moved("/law/a.asp", "/new/a.php")])
    expect dead_visits() == 1 and proposed() == ["/law/*.asp /new/*.php 1 1"]

    _ = post([moved("/law/b.asp", "/new/b.php")])
    expect dead_visits() == 0 and proposed().is_empty()
    expect failed() == ["/law/a.asp 1", "/law/b.asp 1"]
    reply = webmaster().get("/failures")
    expect [0, 1].all(i => reply.text_at("failures.{i}.now") == "redirected")
  })
}

test "a folder named แผน is one folder, in plain Thai and in TIS-620" {
  with_server(() => {
    _ = put_pages(["/new/1.pdf"])
    _ = post([missing("/แผน/1.pdf"), missing("/{plans_in_tis620}/1.pdf")])
    expect webmaster().get("/failures").int_at("total") == 1
    expect proposed() == ["/แผน/* /new/* 2 1"]
  })
}

test "a renamed folder gets its rule if its pages are index pages with a query" {
  (dead, live, rule) = each(
    ("/web/index.php?id=#", "/main/index.php?id=#", "/web/* /main/* 50 50"),
    ("/web/Default.aspx?tabid=#", "/main/Default.aspx?tabid=#", "/web/* /main/* 50 50"),
    ("/web/?p=#", "/main/?p=#", "/web/* /main/* 50 50"),
    ("/web/index.asp?id=#", "/main/index.php?id=#", "/web/*.asp /main/*.php 50 50"),
    ("/web/index.php?id=#", "/index.php?id=#", "/web/* /* 50 50"),
  )

  with_server(() => {
    _ = put_pages(fifty(live))
    _ = post(fifty(dead).map(missing))
    expect proposed() == [rule]
  })
}

test "an index page gets no rule if it's in use, could be in two places, or has no query" {
  with_server(() => {
    match each(0..3) {
      0 => {
        _ = put_pages(fifty("/main/index.php?id=#"))
        _ = post(fifty("/web/index.php?id=#").map(missing) + [served("/web/index.php?id=99")])
      }
      1 => {
        _ = put_pages(["/a/index.php?id=1", "/b/index.php?id=1"])
        _ = post([missing("/web/index.php?id=1")])
      }
      else => {
        _ = put_pages(["/main/index.php"])
        _ = post([missing("/web/index.php")])
      }
    }

    expect dead_visits() > 0 and proposed().is_empty()
  })
}

test "a popular page that's gone doesn't take away its folder's rule" {
  contacts = List.filled_by(each(7, 8, 16, 17), n => "/dept{n + 1}/contact.html")
  with_server(() => {
    _ = put_pages(fifty("/new/#.html") + contacts)
    _ = post(fifty("/old/#.html").map(missing) + List.filled(51, missing("/old/contact.html")))
    expect dead_visits() == 101 and proposed() == ["/old/* /new/* 50 50"]
  })
}

test "a rule doesn't close a loop with a redirect that adds a query" {
  with_server(() => {
    _ = put_pages(["/new/a.html"])

    // /old/* to /new/* would send this on to /new/b.php?lang=th, which redirects as /new/b.php
    // does.
    _ = post([missing("/old/a.html"), moved("/new/b.php", "/old/b.php?lang=th")])
    expect proposed() == [only_html]
  })
}

test "a rule doesn't close a loop through a folder that's read in two ways" {
  (folder, news) = ("/old{plans_in_tis620}", "%A2%E8%D2%C7.php")
  with_server(() => {
    _ = put_pages(["/new/1.html"])
    _ = post([missing("{folder}/1.html"), moved("/new/{news}", "{folder}/{news}")])
    expect proposed() == ["/old\u{1F39}/*.html /new/*.html 1 1"]
  })
}

test "a late log doesn't hide a loop behind a redirect that a robot has found gone" {
  with_server(() => {
    _ = put_pages(["/new/a.html"])
    post_in_any_order([
      missing("/old/a.html"),
      ago(1h, Line { ..missing("/old/b.html"), user_agent: "Googlebot/2.1" }),
      ago(50h, moved("/old/b.html", "/x")),
      moved("/new/b.html", "/old/b.html"),
    ])

    expect proposed().is_empty()
    reply = webmaster().get("/redirects")
    expect reply.int_at("total_chains") == 0 and reply.int_at("total_loops") == 0
  })
}
