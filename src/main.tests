// These tests run the real server on a simulated network, disk and clock.
import json
import server/scenarios { Reply, TestClient, anonymous, as_user, kill, start }

with scenarios

const environment: List<Str> = [
  "SITE_HOSTS=www.moc.go.th,MOC.go.th", "WEBMASTER_TOKENS=malee:[REDACTED]",
]

fn with_server(scene: fn()) { scenarios.run(main, settings: environment, scene) }

fn webmaster() -> TestClient {
  as_user("malee").with_header("authorization", "Bearer [REDACTED]")
}

fn put_pages(live: List<Text>) -> Reply {
  webmaster().put("/pages", json.object().put("pages", live).finish())
}

test "a list of pages replaces the last one, and survives a crash" {
  with_server(() => {
    expect webmaster().get("/pages").json_at("pages") == "[]"
    expect put_pages(["/old"]).status() == 200
    expect put_pages(["/a", "/b?id=1", "https://moc.go.th/%61#top"]).int_at("pages") == 2
    kill()
    start([])
    expect webmaster().get("/pages").json_at("pages") == `["/a","/b?id=1"]`
  })
}

test "a list with a bad page changes nothing" {
  with_server(() => {
    _ = put_pages(["/a"])
    refused = put_pages(["/b", each("c", "https://example.com/c")])
    expect refused.status() == 400 and refused.contains("pages[1]")
    expect webmaster().get("/pages").json_at("pages") == `["/a"]`
  })
}

test "a stranger can't read or change the list" {
  with_server(() => {
    expect anonymous().get("/pages").status() == 401
    expect anonymous().put("/pages", `{"pages":[]}`).status() == 401
  })
}
