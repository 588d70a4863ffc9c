// DELETE /failures, which clears a folder.
import tasks
import server/scenarios { kill, power_loss, start, wait }
import ../hit { Line }
import ../log_lines { ago, missing, moved, posted, served }
import ../main { with_server }
import ./calls {
  clear, dead_visits, failed, forgotten_visits, post, proposed, put_pages, web_server, webmaster,
}
import ./examples { only_html, plans_in_tis620, whole_folder }

with scenarios

test "a folder is cleared for good, and its addresses then count from 1" {
  with_server(() => {
    linked = Line { ..missing("/board/1.html"), referrer: "https://pantip.com/topic/1" }
    _ = post(List.filled(4, linked))
    _ = post(
      ["/board/old/2.html", "/board/", "/board/t.asp?id=1", "/board/t.asp?id=2"].map(missing)
    )
    _ = post(List.filled(3, missing("/board")) + List.filled(2, missing("/boards/1.html")))
    _ = post([missing("/Board/1.html")])

    reply = clear("/board/")
    expect reply.status() == 200 and reply.body == `{"addresses":5,"visits":8}`
    expect failed() == ["/board 3", "/boards/1.html 2", "/Board/1.html 1"] and dead_visits() == 6
    expect clear("/board/").body == `{"addresses":0,"visits":0}`
    expect webmaster().get("/totals").body
      == `{"requests":14,"failed_visits":14,"other_errors":0,"answered":0,"robots":0,`
        + `"unreadable":0,"forgotten_visits":8}`

    before = webmaster().get("/failures").body
    if each(true, false) { kill() } else { power_loss() }
    start([])
    expect webmaster().get("/failures").body == before

    _ = post([Line { ..linked, referrer: "https://www.sanook.com/a" }])
    expect webmaster().get("/failures").json_at("failures.3")
      == `{"address":"/board/1.html","visits":1,"now":"dead",`
        + `"referrers":[{"text":"https://www.sanook.com/a","visits":1}],`
        + `"spellings":[{"text":"/board/1.html","visits":1}]}`
  })
}

test "cleared visits earn no rule, and the list of pages is kept" {
  with_server(() => {
    _ = put_pages(["/new/a.html", "/new/b.html"])
    _ = post(List.filled(3, missing("/old/a.html")) + List.filled(2, missing("/past/b.html")))
    expect proposed() == ["/old/* /new/* 3 1", "/past/* /new/* 2 1"]
    expect clear("/old/").body == `{"addresses":1,"visits":3}`
    expect proposed() == ["/past/* /new/* 2 1"]
    expect clear("/").body == `{"addresses":1,"visits":2}`
    expect failed().is_empty() and proposed().is_empty()
    expect webmaster().get("/pages").json_at("pages") == `["/new/a.html","/new/b.html"]`
  })
}

test "a Thai folder is cleared in every spelling" {
  with_server(() => {
    _ = post(["/ข่าว/1.asp", "/%A2%E8%D2%C7/1.asp", "/%A2%E8%D2%C7/2.asp"].map(missing))
    expect webmaster().delete("/failures?folder=/%E0%B8%82%E0%B9%88%E0%B8%B2%E0%B8%A7/").body
      == `{"addresses":2,"visits":3}`

    expect failed().is_empty()
  })
}

test "nothing is cleared without a folder, or for a web server" {
  with_server(() => {
    _ = post([missing("/board/1.html")])
    expect webmaster().delete("/failures").status() == 400
    for folder in [
      "", "board/", "/board", "/board/?id=/", "/board/%3Fid=/", "/%A2%E8%D2%C7/", "/a/&folder=/",
    ] {
      expect webmaster().delete("/failures?folder={folder}").status() == 400
    }

    expect web_server().delete("/failures?folder=/board/").status() == 403
    expect failed() == ["/board/1.html 1"]
  })
}

test "a folder is named just as /failures shows it" {
  url = each(
    "/a%20b/1",
    "/a%3Fb/1",
    "/a*/1",
    "/c++/1",
    "/a&b=/1",
    "/100%/1",
    "/a%2Fb/1",
    "/%FF/1",
    "/old{plans_in_tis620}/1",
  )
  with_server(() => {
    _ = post([missing(url)])
    for other in [
      "//",
      "/./",
      "/a/../",
      "/#/",
      "/a b/",
      "/a/",
      "/\u{0}/",
      "/{"a".repeat(20_000)}/",
    ] {
      expect clear(other).body == `{"addresses":0,"visits":0}`
    }

    shown = webmaster().get("/failures").text_at("failures.0.address")
    expect clear(shown.trim_suffix("1")).body == `{"addresses":1,"visits":1}`
  })
}

test "a path that's in use is still protected once its failures are cleared" {
  url = "/old/files/7.pdf"
  use = each(served(url), served("{url}?v=2"), Line { url, status: 401 }, posted(url, 200))
  with_server(() => {
    _ = put_pages(["/new/a.html"])
    _ = post([missing("/old/a.html"), missing(url), use, missing(url)])
    expect clear("/old/files/").body == `{"addresses":1,"visits":2}`
    expect proposed() == [only_html]
    wait(169h)
    expect proposed() == [whole_folder]
  })
}

test "a redirect still holds back a rule that would loop, once its failures are cleared" {
  with_server(() => {
    _ = put_pages(["/new/a.html"])
    _ = post([missing("/old/a.html"), missing("/new/b.html"), moved("/new/b.html", "/old/b.html")])
    expect clear("/new/").body == `{"addresses":1,"visits":1}`
    expect failed() == ["/old/a.html 1"] and proposed().is_empty()
  })
}

test "a late log doesn't hide a loop behind a redirect that a cleared visit found gone" {
  with_server(() => {
    _ = put_pages(["/new/a.html"])
    _ = post([missing("/old/a.html"), ago(1h, missing("/old/x/b.html"))])
    expect clear("/old/x/").body == `{"addresses":1,"visits":1}`
    _ = post([ago(50h, moved("/old/x/b.html", "/x")), moved("/new/x/b.html", "/old/x/b.html")])
    expect proposed().is_empty()
  })
}

test "a listed page whose failures are cleared is live, until it fails again" {
  with_server(() => {
    _ = put_pages(["/new/a.html"])
    _ = post([missing("/old/a.html"), missing("/new/a.html")])
    expect proposed().is_empty()
    expect clear("/new/").body == `{"addresses":1,"visits":1}`
    expect proposed() == [whole_folder]
    _ = post([missing("/new/a.html")])
    expect proposed().is_empty()
  })
}

// With their referrers and spellings, this many addresses take more than one change to clear.
const two_parts = 700

fn fill_board(count: Size) {
  _ = post(List.filled_by(count, n => Line { ..missing("/board/{n}"), referrer: "/" }))
  _ = post([missing("/law/a.asp")])
}

test "two calls that clear a folder while a batch arrives count each visit once" {
  set_time_limit(120s)
  count = each(2, two_parts)
  with_server(() => {
    fill_board(count)
    replies = simulate(only: [], () => tasks.map_index(3, caller => {
      if caller < 2 { return clear("/board/") }
      post([missing("/board/0"), missing("/board/99")])
    }))

    visits = replies[..2].sum(reply => reply.int_at("visits"))
    expect replies.all(reply => reply.status() == 200)
    expect visits == forgotten_visits() and visits + dead_visits() == count + 3
    expect failed().all(it => it is "/board/0 1" | "/board/99 1" | "/law/a.asp 1")
    expect failed().has("/law/a.asp 1")
  })
}

test "whatever fails, a call that answered has cleared its folder, and a retry clears the rest" {
  set_time_limit(120s)
  with_server(() => {
    fill_board(two_parts)
    first = simulate(() => clear("/board/"))
    left = webmaster().get("/failures").int_at("total") - 1
    if first.end is :status(200) {
      expect first.int_at("addresses") == two_parts and first.int_at("visits") == two_parts
      expect left == 0
    }

    expect clear("/board/").body == "\{\"addresses\":{left},\"visits\":{left}\}"
    power_loss()
    start([])
    expect failed() == ["/law/a.asp 1"] and forgotten_visits() == two_parts
  })
}
