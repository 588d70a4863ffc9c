// DELETE /requests, which starts the count afresh.
import tasks
import server/scenarios
import ../hit { Line }
import ../log_lines { missing, posted }
import ../main { with_server }
import ./calls { failed, post, proposed, put_pages, webmaster }
import ./examples { only_html, whole_folder }

with scenarios

test "the webmaster can start the count afresh, and keeps the list of pages" {
  with_server(() => {
    _ = put_pages(["/b"])
    _ = post([Line { ..missing("/a"), referrer: "/b" }])
    expect webmaster().delete("/requests").status() == 204
    expect webmaster().get("/totals").int_at("requests") == 0
    _ = post([missing("/a")])
    reply = webmaster().get("/failures")
    expect reply.int_at("failures.0.visits") == 1 and reply.json_at("failures.0.referrers") == "[]"
    expect webmaster().get("/pages").json_at("pages") == `["/b"]`
  })
}

test "a fresh count ends the protection of a form or a download" {
  line = Line { url: "/old/send.php", status: 200, method: each("GET", "POST") }
  with_server(() => {
    _ = put_pages(["/new/a.html"])
    _ = post([missing("/old/a.html"), line])
    expect proposed() == [only_html]
    expect webmaster().delete("/requests").status() == 204
    _ = post([missing("/old/a.html")])
    expect proposed() == [whole_folder]
  })
}

test "a batch that arrives during a fresh count is kept whole or forgotten whole" {
  with_server(() => {
    _ = post([missing("/a")])
    statuses = simulate(only: [], () => tasks.map_index(2, caller => {
      if caller == 0 { return webmaster().delete("/requests").status() }
      post([missing("/b"), missing("/c")]).status()
    }))

    visits = webmaster().get("/totals").int_at("failed_visits")
    expect statuses == [204, 200] and visits is 0 | 2
    expect webmaster().get("/failures").int_at("total") == visits
  })
}

const old_pages: List<Str> = ["/old/a.asp", "/old/b.asp"]

fn post_a_form_beside_a_full_board() {
  _ = put_pages(["/new/a.php", "/new/b.php"])
  _ = post(old_pages.map(missing) + [posted("/old/form.asp", 200)])

  // With their referrers and spellings, these take more than one change to forget.
  _ = post(List.filled_by(2_000, n => Line { ..missing("/board/{n}"), referrer: "/" }))
}

fn expect_no_rule_or_a_refusal() {
  reply = webmaster().get("/proposals")
  if reply.status() == 409 {
    expect reply.text_at("error") == "incomplete" and reply.contains("DELETE /requests")
  } else {
    expect reply.json_at("rules") == "[]"
  }
}

test "whatever cuts a fresh count short, no rule captures a form, and a retry finishes it" {
  set_time_limit(120s)
  with_server(() => {
    post_a_form_beside_a_full_board()
    _ = simulate(() => webmaster().delete("/requests"))
    expect_no_rule_or_a_refusal()

    expect webmaster().delete("/requests").status() == 204
    expect proposed().is_empty()
    _ = post(old_pages.map(missing))
    expect proposed() == ["/old/*.asp /new/*.php 2 2"]
  })
}

test "while a fresh count takes several changes, no rule captures a form and no batch is split" {
  set_time_limit(120s)
  with_server(() => {
    post_a_form_beside_a_full_board()
    _ = simulate(only: [], () => tasks.map_index(4, caller => match caller {
      0 | 1 => expect webmaster().delete("/requests").status() == 204
      2 => expect post([missing("/a"), missing("/z")]).status() == 200
      else => for _ in 0..3 { expect_no_rule_or_a_refusal() }
    }))

    expect failed() is [] | ["/a 1", "/z 1"]
    expect webmaster().get("/totals").int_at("requests") == failed().size
    expect proposed().is_empty()
  })
}
