// What becomes of the rules while a listed page is failing.
import server/scenarios
import ../log_lines { ago, missing, served }
import ../main { with_server }
import ./calls { dead_visits, post, post_in_any_order, proposed, put_pages, webmaster }
import ./examples { fifty, only_html, whole_folder }

with scenarios

test "nobody is rescued to a listed page that fails, until it's served again" {
  with_server(() => {
    _ = put_pages(["/new/a.html", "/new/b.html"])
    _ = post(
      List.filled(3, missing("/old/a.html")) + [missing("/old/b.html"), missing("/new/a.html")]
    )
    expect proposed() == [whole_folder] and dead_visits() == 4

    _ = post([served("/new/a.html")])
    expect proposed() == ["/old/* /new/* 4 2"]
  })
}

test "no rule leads only to a listed page that fails, and none captures it" {
  with_server(() => {
    _ = put_pages(["/new/a.html"])
    _ = post([missing("/old/a.html"), missing("/new/a.html")])
    expect proposed().is_empty()

    _ = put_pages(["/new/b.html", "/old/b.pdf"])
    _ = post([missing("/old/b.html"), missing("/old/b.pdf")])
    expect proposed() == [only_html]
  })
}

test "a late log doesn't show a working page with a query as failing" {
  page = "/new/p.php?id=1"
  with_server(() => {
    _ = put_pages([page])
    post_in_any_order([missing("/old/p.php?id=1"), ago(1h, served(page)), ago(50h, missing(page))])

    expect proposed() == [whole_folder]
    reply = webmaster().get("/failures")
    expect reply.text_at("failures.0.address") == page and reply.int_at("failures.0.visits") == 1
    expect reply.text_at("failures.0.now") == "served"
  })
}

test "one page that's failing doesn't send its folder to another year" {
  with_server(() => {
    _ = put_pages(fifty("/new/2020/#.html") + fifty("/new/2021/#.html"))
    _ = post(fifty("/old/2020/#.html").map(missing))
    expect proposed() == ["/old/* /new/* 50 50"]
    _ = post([missing("/new/2020/1.html")])
    expect proposed() == ["/old/* /new/* 49 49"]
    _ = post([served("/new/2020/1.html")])
    expect proposed() == ["/old/* /new/* 50 50"]
  })
}

test "an address that's most like a failing page suggests no rule" {
  with_server(() => {
    _ = put_pages(["/new/2020/a.html", "/new/2021/a.html"])
    _ = post([missing("/old/2020/a.html"), missing("/new/2020/a.html")])
    expect dead_visits() == 1 and proposed().is_empty()
  })
}

test "an address that's most like a failing page may still be rescued by another's rule" {
  with_server(() => {
    _ = put_pages(["/new/2020/a.html", "/new/2021/a.html", "/new/2021/b.html"])
    _ = post(["/old/2020/a.html", "/old/2020/b.html", "/new/2020/a.html"].map(missing))
    expect proposed() == ["/old/2020/* /new/2021/* 2 2"]
  })
}

test "one index page that's failing costs its folder's rule only that page" {
  with_server(() => {
    _ = put_pages(fifty("/main/index.php?id=#"))
    _ = post(fifty("/web/index.php?id=#").map(missing) + [missing("/main/index.php?id=1")])
    expect dead_visits() == 50 and proposed() == ["/web/* /main/* 49 49"]
  })
}

// README.md warns of this, in its part on installing the rules.
test "a failing page doesn't win a tie, so it can tip the rule to another language" {
  with_server(() => {
    _ = put_pages(fifty("/th/new/#.html") + fifty("/en/new/#.html"))
    _ = post(fifty("/th/old/#.html").map(missing))
    expect proposed() == ["/th/old/* /th/new/* 50 50"]
    _ = post([missing("/th/new/1.html")])
    expect proposed() == ["/th/old/* /en/new/* 50 50"]
    _ = post([served("/th/new/1.html")])
    expect proposed() == ["/th/old/* /th/new/* 50 50"]
  })
}
