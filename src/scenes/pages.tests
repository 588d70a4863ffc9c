// PUT /pages and GET /pages.
import server/scenarios { kill, start }
import ../main { with_server }
import ./calls { put_pages, webmaster }

with scenarios

test "a list of pages replaces the last one, and survives a crash" {
  with_server(() => {
    expect webmaster().get("/pages").json_at("pages") == "[]"
    expect put_pages(["/old"]).status() == 200
    expect put_pages(["/a", "/b?id=1", "https://moc.go.th/%61#top"]).int_at("pages") == 2
    kill()
    start([])
    expect webmaster().get("/pages").json_at("pages") == `["/a","/b?id=1"]`
  })
}

test "a list with a bad page changes nothing" {
  with_server(() => {
    _ = put_pages(["/a"])
    refused = put_pages(["/b", each("c", "https://example.com/c")])
    expect refused.status() == 400 and refused.contains("pages[1]")
    expect webmaster().get("/pages").json_at("pages") == `["/a"]`
  })
}
