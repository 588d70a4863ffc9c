// POST /requests and GET /totals.
import tasks
import server/scenarios
import ../hit { Line }
import ../log_lines { missing, served }
import ../main { with_server }
import ./calls { post, web_server, webmaster }

with scenarios

test "each request is totalled once, and a bad URL doesn't spoil its batch" {
  with_server(() => {
    receipt = post([
      missing("/a"),
      missing("http://example.com/proxy-probe"),
      Line { ..missing("/a"), user_agent: "Googlebot/2.1" },
      served("/b"),
      Line { url: "/c", status: 500 },
      Line { url: "/a", status: 410 },
    ])

    expect receipt.body == `{"accepted":5,"unreadable":[1]}`
    expect webmaster().get("/totals").body
      == `{"requests":6,"failed_visits":2,"other_errors":1,"answered":1,"robots":1,"unreadable":1,`
        + `"forgotten_visits":0}`
  })
}

test "a batch that's malformed or too long counts for nothing" {
  with_server(() => {
    expect web_server().post("/requests", `{"requests":[{"url":"/a","status":99}]}`).status() == 400
    expect post(List.filled(2_001, missing("/a"))).status() == 400
    expect webmaster().get("/totals").int_at("requests") == 0
  })
}

test "batches that arrive together are all counted" {
  with_server(() => {
    statuses = simulate(only: [], () => tasks.map_index(3, _ => post([missing("/a")]).status()))
    expect statuses == [200, 200, 200]
    expect webmaster().get("/totals").int_at("failed_visits") == 3
  })
}

test "a batch and its retries that arrive together are counted once" {
  with_server(() => {
    client = web_server().with_header("idempotency-key", "batch-1")
    statuses =
      simulate(only: [], () => tasks.map_index(3, _ => post([missing("/a")], client).status()))
    expect statuses == [200, 200, 200]
    expect webmaster().get("/totals").int_at("failed_visits") == 1
  })
}

test "whatever fails, an accepted batch is kept, and a retry isn't counted again" {
  with_server(() => {
    client = web_server().with_header("idempotency-key", "batch-1")
    batch = [missing("/a"), missing("/b")]
    first = simulate(() => post(batch, client))
    if first.end is :status(200) {
      expect webmaster().get("/totals").int_at("failed_visits") == 2
    }

    expect post(batch, client).status() == 200
    expect webmaster().get("/totals").int_at("failed_visits") == 2
  })
}
