const hosts = Hosts { names: ["moc.go.th"] }

fn answer_to(line: Line) -> Answer? { (read(hosts, line) else panic("unreadable")).answer }

test "a status says whether the page is there" {
  expect answer_to(Line { url: "/a", status: each(200, 206, 304) }) == Answer.served
  expect answer_to(Line { url: "/a", status: each(404, 410) }) == Answer.missing
  expect answer_to(Line { url: "/a", status: each(401, 403, 500) }) is none
}

test "a redirect says where the page has gone" {
  line = Line { url: "/a/b", status: each(301, 302, 303, 307, 308), location: "c" }
  expect answer_to(line) == Answer.moved(:here(Address { path: "/a/c" }))
}

test "a redirect to itself is kept, but not one to HTTPS or after a form" {
  line = Line { url: "/a", status: 302, location: "/a" }
  expect answer_to(line) == Answer.moved(:here(Address { path: "/a" }))
  expect answer_to(Line { ..line, location: "https://moc.go.th/a" }) is none
  expect answer_to(Line { ..line, method: "POST" }) is none
}

test "a form's redirect needn't say where to" {
  line = Line { url: "/a", status: each(302, 303), method: "POST" }
  expect read(hosts, line) is some(Hit { is_accepted_post: true, answer: none, .. })
}

test "another site's line, or a redirect to nowhere, can't be read" {
  expect read(hosts, Line { url: "http://example.com/", status: 404 }) is none
  expect read(hosts, Line { url: "/a", status: each(301, 302, 303, 307) }) is none
  expect read(hosts, Line { url: "/a", status: each(301, 302), location: each("", "-") }) is none
}

test "a temporary redirect that's too long to keep protects its path, and says nothing else" {
  long = "/b?state={"x".repeat(2_000)}"
  (url, location) = each<(Text, Text)>(("/a", long), (long, "/a"))
  expect read(hosts, Line { url, status: 302, location })
    is some(Hit { protects: true, answer: none, .. })

  expect read(hosts, Line { url, status: 301, location }) is none
}

// What follows tries every redirect that keeps its address, between the ways to reach the site.

table Port | written: Str | service: Int {
  absent   | ""           | 0
  empty    | ":"          | 0
  http     | ":80"        | 0
  https    | ":443"       | 0
  payments | ":8443"      | 1
  padded   | ":08443"     | 1
  admin    | ":8080"      | 2
}

// Returns each way to begin a whole URL, with the service that it reaches.
fn origins(host: Str) -> List<(Text, Int)> {
  ["http", "https"].flat_map(scheme => {
    Port.all.map(it => ("{scheme}://{host}{it.written}", it.service))
  })
}

test "a redirect that's only to another port protects its path if it's temporary, and no more" {
  status: Status = each(301, 302, 303, 307, 308)
  query = each("", "?state={"x".repeat(2_000)}")
  method = each("GET", "HEAD")
  for (from, before) in origins("moc.go.th") + [("", 0)] {
    others: List<(Text, Int)> = [("", before), ("//moc.go.th", 0), ("//moc.go.th:8443", 1)]
    for (to, after) in origins("moc.go.th") + others {
      // The spelling changes too, so that none of these is a redirect to the very same URL.
      line = Line { url: "{from}/a{query}", status, method, location: "{to}/%61{query}" }
      found = read(hosts, line)
      expect (found?.protects else false) == (status is 302 | 303 | 307 and before != after)
      expect found?.answer is none
    }
  }
}

test "two of another site's URLs are shown alike just if they reach the same service" {
  for (first, one) in origins("intra.go.th") {
    for (second, other) in origins("intra.go.th") {
      is_same = first.cut(':').0 == second.cut(':').0 and one == other
      expect (hosts.link("{first}/x") == hosts.link("{second}/x")) == is_same
    }
  }
}
