// GET /redirects.
import server/scenarios
import ../log_lines { missing, moved, served }
import ../main { with_server }
import ./calls { clear, post, put_pages, webmaster }

with scenarios

test "chains say where they end, and a loop goes once it's mended" {
  with_server(() => {
    _ = put_pages(["/live"])
    _ = post([
      moved("/a", "/%A2"),
      moved("/ข", "https://moc.go.th/live"),
      moved("/b", "/b2"),
      moved("/b2", "/gone"),
      missing("/gone"),
      moved("/c", "/c2"),
      moved("/c2", "https://example.com/"),
      moved("/x", "/y"),
      moved("/y", "/x"),
    ])

    reply = webmaster().get("/redirects")
    expect reply.json_at("chains.0") == `{"addresses":["/a","/ข","/live"],"ends":"live"}`
    expect reply.text_at("chains.1.ends") == "dead"
      and reply.text_at("chains.2.ends") == "other_site"
    expect reply.int_at("total_chains") == 3 and reply.json_at("loops") == `[["/x","/y"]]`

    _ = post([served("/y")])
    expect webmaster().get("/redirects").json_at("loops") == "[]"
  })
}

test "a page that redirects to itself is a loop, even with a fragment or without its slash" {
  with_server(() => {
    _ = post([moved("/a", "/a#top"), moved("https://moc.go.th/", "https://moc.go.th")])
    expect webmaster().get("/redirects").json_at("loops") == `[["/"],["/a"]]`
  })
}

test "a chain may also end off the list, in a loop, or not soon enough" {
  with_server(() => {
    _ = post(List.filled_by(21, n => moved("/{n}", "/{n + 1}")))
    _ = post([moved("/x", "/y"), moved("/y", "/z"), moved("/z", "/y")])
    _ = post([moved("/a", "/b"), moved("/b", "/c")])
    reply = webmaster().get("/redirects")
    expect List.filled_by(reply.int_at("total_chains"), i => reply.text_at("chains.{i}.ends"))
      == ["too_long", "loops", "unlisted"]
  })
}

test "a chain to a listed page that fails ends dead, until it's served again" {
  with_server(() => {
    _ = put_pages(["/c"])
    _ = post([moved("/a", "/b"), moved("/b", "/c"), missing("/c")])
    expect webmaster().get("/redirects").json_at("chains")
      == `[{"addresses":["/a","/b","/c"],"ends":"dead"}]`

    _ = post([served("/c")])
    expect webmaster().get("/redirects").text_at("chains.0.ends") == "live"
  })
}

test "a chain to a dead address ends off the list once that's cleared" {
  with_server(() => {
    _ = post([moved("/a", "/b"), moved("/b", "/gone/c"), missing("/gone/c")])
    expect webmaster().get("/redirects").json_at("chains")
      == `[{"addresses":["/a","/b","/gone/c"],"ends":"dead"}]`

    expect clear("/gone/").status() == 200
    expect webmaster().get("/redirects").json_at("chains")
      == `[{"addresses":["/a","/b","/gone/c"],"ends":"unlisted"}]`
  })
}

test "a limit keeps the longest chains and the first loops, and the totals count them all" {
  with_server(() => {
    _ = post([moved("/a", "/b"), moved("/b", "/c")])
    _ = post([moved("/d", "/e"), moved("/e", "/f"), moved("/f", "/g")])
    _ = post([moved("/p", "/q"), moved("/q", "/p"), moved("/x", "/y"), moved("/y", "/x")])
    expect webmaster().get("/redirects?limit=1").body
      == `{"total_chains":2,"chains":[{"addresses":["/d","/e","/f","/g"],"ends":"unlisted"}],`
        + `"total_loops":2,"loops":[["/p","/q"]]}`

    for limit in [0, 1_001] {
      expect webmaster().get("/redirects?limit={limit}").status() == 400
    }
  })
}
