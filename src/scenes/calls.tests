// Lets a scene call the server, and read its replies in brief.
import json
import server/scenarios { Reply, TestClient, as_user }
import ../hit { Line }
import ../model { Shown }

pub fn webmaster() -> TestClient {
  as_user("malee").with_header("authorization", "Bearer [REDACTED]")
}

pub fn web_server() -> TestClient {
  as_user("web1").with_header("authorization", "Bearer [REDACTED]")
}

pub fn put_pages(live: List<Text>) -> Reply {
  webmaster().put("/pages", json.object().put("pages", live).finish())
}

pub fn post(lines: List<Line>, client: TestClient = web_server()) -> Reply {
  client.post("/requests", json.object().put("requests", lines).finish())
}

// The test runs once for each order of the batches.
pub fn post_in_any_order(take batches: List<Line>) {
  while not batches.is_empty() { _ = post([batches.remove(each(0..batches.size))]) }
}

pub fn clear(folder: Str) -> Reply {
  webmaster().delete("/failures?folder={folder.percent_encode()}")
}

// Returns each address in /failures with its visits.
pub fn failed() -> List<Text> {
  reply = webmaster().get("/failures")
  List.filled_by(reply.int_at("total"), i => {
    "{reply.text_at("failures.{i}.address")} {reply.int_at("failures.{i}.visits")}"
  })
}

pub fn forgotten_visits() -> Int { webmaster().get("/totals").int_at("forgotten_visits") }

pub fn dead_visits() -> Int { webmaster().get("/proposals").int_at("dead_visits") }

// Returns each proposed rule as its `from`, `to`, `visits` and `addresses`, and then each of its
// exceptions as (path covers why).
pub fn proposed(exceptions: Int? = none) -> List<Text> {
  query = if exceptions is some(count) { "?exceptions={count}" } else { "" }
  json.decode<Shown>(webmaster().get("/proposals{query}").body).rules.map(rule => {
    except = rule.except.map(it => " ({it.path} {it.covers} {it.why})").join("")
    "{rule.from} {rule.to} {rule.visits} {rule.addresses}{except}"
  })
}
