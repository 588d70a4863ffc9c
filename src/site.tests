import ./hit { Line }
import ./links { Hosts }

const start = Moment.epoch()

fn survey_of(listed: [Str], lines: [Line], now: Moment) -> Site {
  var reported = Traffic.new()
  for line in lines {
    reported.add(hit.read(Hosts { names: [] }, line) else panic("unreadable"), start)
  }

  survey(Set.of(listed.map(path => Address { path })), reported, now)
}

test "an address is dead if people missed it, and it's neither listed nor mended" {
  failed = ["/dead", "/dead", "/listed", "/mended"].map(url => Line { url, status: 404 })
  found = survey_of(["/listed"], failed + [Line { url: "/mended", status: 200 }], start)
  expect found.dead == [DeadAddress { address: Address { path: "/dead" }, visits: 2 }]
}

test "what was served is in use for a week, but isn't a place to send visitors" {
  lines = [Line { url: "/search?q=1", status: 200 }]
  expect survey_of(["/a"], lines, start + 168h).in_use == Set.of(["/a", "/search"])
  expect survey_of(["/a"], lines, start + 168h + 1s).in_use == Set.of(["/a"])
  expect survey_of(["/a"], lines, start).live.keys() == [Address { path: "/a" }]
}

test "a listed page that redirects is left alone, but isn't a place to send visitors" {
  found = survey_of(["/a"], [Line { url: "/a", status: 302, location: "/b" }], start)
  expect found.in_use.has("/a") and found.live.is_empty() and found.redirects.size == 1
}
