import ./hit { Hit, Line, Status }
import ./links { Hosts }
import ./log_lines { user_agent_of }

const start = Moment.epoch()
const hosts = Hosts { names: ["moc.go.th"] }

fn survey_of(listed: [Str], lines: [Line], now: Moment) -> Site {
  var reported = Traffic.new()
  for line in lines {
    reported.add(hit.read(hosts, line) else panic("unreadable"), start)
  }

  survey(Set.of(listed.map(path => Address { path })), reported, now)
}

test "an address is dead if people missed it, and it's neither listed nor mended" {
  failed = ["/dead", "/dead", "/listed", "/mended"].map(url => Line { url, status: 404 })
  found = survey_of(["/listed"], failed + [Line { url: "/mended", status: 200 }], start)
  expect found.dead == [DeadAddress { address: Address { path: "/dead" }, visits: 2 }]
}

test "what was served is in use for a week, but isn't a place to send visitors" {
  lines = [Line { url: "/search?q=1", status: 200 }]
  expect survey_of(["/a"], lines, start + 168h).in_use == Set.of(["/a", "/search"])
  expect survey_of(["/a"], lines, start + 168h + 1s).in_use == Set.of(["/a"])
  expect survey_of(["/a"], lines, start).live.keys() == [Address { path: "/a" }]
}

test "a listed page that redirects is left alone, but isn't a place to send visitors" {
  found = survey_of(["/a"], [Line { url: "/a", status: 302, location: "/b" }], start)
  expect found.in_use.has("/a") and found.live.is_empty() and found.redirects.size == 1
}

// What follows draws whole logs, and compares the survey with a plain list of what was used when.

table Url | written: Str                            | path: Str {
  plain   | "/a"                                    | "/a"
  query   | "/a?id=1"                               | "/a"
  utf8    | "/%E0%B8%82%E0%B9%88%E0%B8%B2%E0%B8%A7" | "/ข่าว"
  tis620  | "/%A2%E8%D2%C7"                         | "/ข่าว"
}

table Response | status: Status | protects: Bool | takes_form: Bool {
  ok           | 200            | true           | true
  partial      | 206            | true           | true
  last_success | 299            | true           | true
  choices      | 300            | false          | false
  moved        | 301            | false          | false
  found        | 302            | true           | true
  see_other    | 303            | true           | true
  unchanged    | 304            | true           | false
  try_there    | 307            | true           | false
  stay_there   | 308            | false          | false
  password     | 401            | true           | false
  forbidden    | 403            | false          | false
  missing      | 404            | false          | false
  broken       | 500            | false          | false
}

// Where a redirect leads.
type Target = login | other_site | itself | https

table Method | written: Str {
  get        | "GET"
  head       | "HEAD"
  post       | "POST"
  put        | "PUT"
  options    | "OPTIONS"
}

table Span | length: Duration {
  instant  | 0s
  second   | 1s
  day      | 24h
  six_days | 144h
  week     | 168h
}

type Stamp = absent | ago(Span) | ahead(Span)

data Entry {
  url: Url,
  method: Method,
  response: Response,
  target: Target,
  stamp: Stamp,
  is_robot: Bool,
}

fn Entry.line(self, now: Moment, url: Str) -> Line {
  Line {
    url,
    status: @response.status,
    method: @method.written,
    location: match @target {
      :login => "/login?then={url}"
      :other_site => "https://example.com{url}"
      :itself => url
      :https => "https://moc.go.th{url}"
    },
    user_agent: user_agent_of(@is_robot),
    time: match @stamp {
      :absent => none
      :ago(span) => now - span.length
      :ahead(span) => now + span.length
    },
  }
}

fn Entry.is_use(self) -> Bool {
  is_ignored = @target is :https and @response is :found | :see_other | :try_there
  match @method {
    :get | :head => @response.protects and not is_ignored
    :post => @response.takes_form
    :put | :options => false
  }
}

fn Entry.hit(self, now: Moment) -> Hit {
  hit.read(hosts, @line(now, @url.written)) else panic("unreadable")
}

// Each batch arrives after a pause.
test "a path is in use for exactly a week after each use, whatever else is logged" (
  batches: List<(Span, List<Entry>)>,
) {
  var reported = Traffic.new(), now = start, uses_seen = List<(Text, Moment)>()
  for (pause, entries) in batches {
    now += pause.length
    reported.drop_expired(now, 10)
    for entry in entries {
      reported.add(entry.hit(now), now)
      time = if entry.stamp is :ago(span) { now - span.length } else { now }
      if entry.is_use() { uses_seen.push((entry.url.path, time)) }
    }

    for later in Span.all.map(span => now + span.length) {
      recent = uses_seen.filter(((_, time)) => later - time <= 168h)
      expect survey(Set(), reported, later).in_use == Set.of(recent.map(((path, _)) => path))
    }
  }
}

test "every use protects its path, whatever the size of its query" {
  query = each("a", "%A1").repeat(each(600, 1_997, 1_998, 8_000))
  target = each(Target.all)
  for method in Method.all {
    for response in Response.all {
      entry = Entry { url: :plain, method, response, target, stamp: :absent, is_robot: false }
      var reported = Traffic.new()
      reported.add_batch([hit.read(hosts, entry.line(start, "/a?{query}"))], start, 1, () => Set())
      expect survey(Set(), reported, start).in_use.has("/a") == entry.is_use()
    }
  }
}

test "only GET and HEAD say what's at an address" (entries: List<Entry>) {
  var everything = Traffic.new(), links_only = Traffic.new()
  for entry in entries {
    everything.add(entry.hit(start), start)
    if entry.method is :get | :head { links_only.add(entry.hit(start), start) }
  }

  expect everything.records.all().to_list() == links_only.records.all().to_list()
}

test "a week after the last request, only what the reports show takes room" (entries: List<Entry>) {
  var reported = Traffic.new()
  for entry in entries { reported.add(entry.hit(start), start) }

  reported.drop_expired(start + 168h + 1s, 10)
  redirects = survey(Set(), reported, start).redirects
  for (page, record) in reported.records.all().to_list() {
    expect record.failed_visits > 0 or redirects.has(page)
  }

  expect reported.forms.size() == 0
}

type Minutes = Int where 0 <= it <= 10_080

// Responses with the same time keep their order, since it's their arrival that decides.
test "a week's logs say the same in any order as in the order of their times" (
  log: List<(Minutes, Entry)>,
  listed: List<Url>,
) {
  pages = Set.of(listed.map(url => hosts.address(url.written) else panic("not an address")))
  [late, timely] = [log, log.sorted_by(((age, _)) => -age)].map(lines => {
    var reported = Traffic.new()
    for (age, entry) in lines {
      reported.add_batch(
        [Hit { ..entry.hit(start), time: start - age * 1m }],
        start,
        1,
        () => pages,
      )
    }

    found = survey(pages, reported, start)
    Site { ..found, dead: found.dead.sorted_by(dead => dead.address) }
  }) else panic("there are two orders")

  expect late == timely
}
