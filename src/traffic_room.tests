import ./hit { Line, Status }
import ./links { Hosts }
import ./log_lines { line_for, user_agent_of }
import ./model { Event, Outcome, ShownRule, Website }
import ./search
import ./site

test "a served address is dropped after a week, unless it has failed visits" {
  var traffic = Traffic {}
  traffic.add(visit(:missing), start)
  traffic.add(visit(:served), start)
  traffic.add(Hit { ..visit(:served), address: Address { path: "/b" } }, start)
  traffic.drop_expired(start + 168h, 10)
  expect traffic.records.size() == 2
  traffic.drop_expired(start + 168h + 1s, 10)
  expect traffic.records.all().keys() == [page]
}

test "an address that only a robot has missed is dropped after a week too" {
  var traffic = Traffic {}
  traffic.add(visit(:served), start)
  traffic.add(Hit { ..visit(:missing), is_robot: true }, start)
  traffic.drop_expired(start + 168h + 1s, 10)
  expect traffic.records.size() == 0
}

test "a form's queries share a row, which is dropped after a week" {
  var traffic = Traffic {}
  for url in ["/send?form=1", "/send?form=2"] { traffic.add(form(url), start) }

  traffic.drop_expired(start + 168h, 10)
  expect traffic.forms.all().keys() == ["/send"]
  traffic.drop_expired(start + 168h + 1s, 10)
  expect traffic.forms.size() == 0
}

test "only so many expired rows are dropped at a time, and the oldest go first" {
  var traffic = Traffic {}
  for hours, path in ["/c", "/b", "/a"] {
    traffic.add(Hit { ..visit(:served), address: Address { path } }, start + hours * 1h)
    traffic.add(form(path), start + hours * 1h)
  }

  traffic.drop_expired(start + 200h, 2)
  expect traffic.records.all().keys() == [page] and traffic.forms.all().keys() == ["/a"]
}

test "an address that gave way starts afresh, without its referrers and spellings" {
  linked = Hit { ..visit(:missing), spelling: "/%61", referrer: Link.here(page) }
  var traffic = with_room_for(1)
  traffic.add_batch([linked, at("/b", linked), visit(:missing)], start, 3, () => Set())
  expect traffic.records.get(page)?.failed_visits == 1 and traffic.totals.forgotten_visits == 2
  expect traffic.referrers.commonest(page, 5).is_empty()
  expect traffic.spellings.commonest(page, 5).map(it => it.text) == ["/a"]
}

test "served queries and robots' 404s only use spare room, and give it up first" {
  endless = each(visit(:served), Hit { ..visit(:missing), is_robot: true })
  lines = List.filled_by(5, n => some(at("/a?q={n}", endless)))
  var traffic = with_room_for(4)
  traffic.add_batch([at("/b", visit(:missing))], start, 1, () => Set())
  traffic.add_batch(lines + lines + [at("/c", visit(:missing))], start + 1h, 11, () => Set())
  expect ["/b", "/c"].all(path => traffic.records.has(Address { path }))
  expect traffic.gap is none and traffic.totals.forgotten_visits == 0
  expect traffic.paths_in_use(start + 1h).has("/a") == endless.protects
}

test "a protection that has run out gives way, in the batch that ends its redirect" {
  var traffic = with_room_for(1)
  traffic.add(Hit { ..visit(to_home), protects: true }, start)
  traffic.add_batch(
    [visit(:served, start), at("/b", visit(:missing))],
    start + 169h,
    2,
    () => Set(),
  )
  expect traffic.records.all().keys() == [Address { path: "/b" }] and traffic.gap is none
}

test "an address stays once it has ten failed visits" {
  visits = each(9, 10)
  var traffic = with_room_for(1)
  for _ in 0..visits { traffic.add(visit(:missing), start) }

  traffic.add_batch([at("/b", visit(:missing))], start, 1, () => Set())
  expect traffic.records.has(page) == (visits == 10) and (traffic.gap is none) == (visits == 9)
}

// What follows draws batches for a service with little room, and compares it with a plain map.

type Name = a | b | c | d | e | f

table Kind  | status: Status | visits: Int {
  missing   | 404            | 1
  popular   | 404            | 5
  by_robot  | 404            | 0
  served    | 200            | 0
  temporary | 302            | 0
  permanent | 301            | 0
}

table Age | length: Duration {
  fresh   | 0s
  hour    | 1h
  days    | 96h
  week    | 168h
  too_old | 169h
}

data Logged { name: Name, kind: Kind, age: Age }
type FewLines = List<Logged> where it.size <= 8
data Batch { pause: Age, listed: List<Name>, cleared: Name?, lines: FewLines }
type Room = Int where 1 <= it <= 4

fn hit_of(line: Line) -> Hit? { hit.read(Hosts { names: [] }, line) }

fn Logged.hits(self, now: Moment) -> List<Hit?> {
  line = Line {
    url: "/{@name}/",
    status: @kind.status,
    location: "/",
    user_agent: user_agent_of(@kind is :by_robot),
    time: now - @age.length,
  }

  List.filled(max(@kind.visits, 1), hit_of(line))
}

data Known { visits: Int, is_redirect: Bool, at: Moment, protected_until: Moment? }

data Plain {
  room: Int,
  known: Map<Name, Known> = Map(),
  forgotten: Int = 0,
  incomplete_until: Moment? = none,
}

fn Known.is_protected(self, now: Moment) -> Bool { @protected_until is some(end) and now <= end }

fn Plain.expire(edit self, now: Moment) {
  @known.retain((_, it) => {
    it.visits > 0 or it.is_redirect or it.is_protected(now) or now - it.at <= 168h
  })
}

fn Plain.add(edit self, line: Logged, listed: [Name], now: Moment) {
  time = now - line.age.length
  (is_visit, is_redirect) = (line.kind.visits > 0, line.kind is :temporary | :permanent)
  protects = line.kind is :served | :temporary and line.age is not :too_old
  if not @known.has(line.name) and @known.size == @room {
    if not (is_visit or is_redirect or protects) { return }
    turns = @known.filter_map((name, it) => {
      stays = it.is_protected(now)
        or it.is_redirect
        or (listed.has(name) and it.visits > 0)
        or it.visits >= 10

      if stays { none } else { some((it.visits, it.at, Int(name))) }
    })

    first = turns.min() else {
      end = time + if is_redirect { 1_000_000h } else { 168h }
      @incomplete_until = max(@incomplete_until else end, end)
      @forgotten += Int(is_visit)
      return
    }

    @forgotten += first.0
    _ = @known.swap_remove(Name.all[first.2])
  }

  edit it = @known.get_or_insert(line.name, Known {
    visits: 0,
    is_redirect,
    at: time,
    protected_until: none,
  })

  it.visits += Int(is_visit)
  if time >= it.at { it = Known { ..it, is_redirect, at: time } }
  if protects {
    it.protected_until = max(it.protected_until else time, time + 168h)
  }
}

test "the right address gives way, and a gap lasts for as long as it should" (
  room: Room,
  batches: List<Batch>,
) {
  var traffic = with_room_for(room), plain = Plain { room }, now = start
  for batch in batches {
    if batch.cleared is some(name) {
      _ = traffic.clear("/{name}/")
      if edit plain.known.get(name) is some(it) { plain.forgotten += replace(edit it.visits, 0) }
    }

    now += batch.pause.length
    listed = Set.of(batch.listed.map(name => Address { path: "/{name}/" }))
    traffic.add_batch(batch.lines.flat_map(line => line.hits(now)), now, 40, () => listed)
    plain.expire(now)
    for line in batch.lines {
      for _ in 0..max(line.kind.visits, 1) { plain.add(line, batch.listed, now) }
    }

    in_use = traffic.paths_in_use(now)
    for name in Name.all {
      (record, known) = (traffic.records.get(Address { path: "/{name}/" }), plain.known.get(name))
      expect record.map(it => (Int(it.failed_visits), it.answer is :moved(_), it.answered_at))
        == known.map(it => (it.visits, it.is_redirect, it.at))

      expect in_use.has("/{name}/") == (known is some(it) and it.is_protected(now))
    }

    expect traffic.totals.forgotten_visits == plain.forgotten
    expect traffic.totals.failed_visits
      == traffic.records.all().values().sum(visits_of) + plain.forgotten

    for later in Age.all.map(age => now + age.length) {
      expect (traffic.gap is some(it) and it.lasts_at(later))
        == (plain.incomplete_until is some(end) and later <= end)
    }
  }
}

// What follows posts late logs to a service with little room, and installs the rules that it would
// propose on a model of the site, which forgets nothing.

table Url  | text: Str {
  old_page | "/old/b.html"
  new_page | "/new/b.html"
  searched | "/old/b.html?q=1"
  download | "/old/c.pdf"
  other    | "/x"
}

type Reply = served | missing(is_robot: Bool) | moved(Url, is_temporary: Bool) | password | form
type Hours = Int where 0 <= it <= 168
data Late { url: Url, reply: Reply, hours_ago: Hours }

fn Late.event(self) -> Event {
  outcome: Outcome = match @reply {
    :served => :served
    :missing(_) => :missing
    :moved(to, is_temporary) => :moved(to.text, is_temporary)
    :password => :asks_for_password
    :form => :form_accepted
  }

  Event {
    address: @url.text,
    outcome,
    is_robot: @reply is :missing(true),
    time: start - @hours_ago * 1h,
  }
}

fn line_of(event: Event) -> Line {
  Line {
    ..line_for(event.address, event.outcome),
    time: event.time,
    user_agent: user_agent_of(event.is_robot),
  }
}

// Returns how many rules there are in the end. /old/a.html takes a place, and always suggests some.
fn rules_after(room: Int, log: [Late]) -> Int {
  listed = Set.of([Address { path: "/new/a.html" }])
  var traffic = with_room_for(room + 1), events = List<Event>(), count = 0
  for _ in 0..10 { traffic.add(at("/old/a.html", visit(:missing)), start) }

  for entry in log {
    event = entry.event()
    traffic.add_batch([hit_of(line_of(event))], start, 1, () => listed)
    events.push(event)
    if traffic.gap is not none { return 0 }

    installed = search.best_plan(site.survey(listed, traffic, start), 50).rules.map(rule => {
      (from, to) = (rule.from.text(), rule.to.text())
      ShownRule { from, to, order: 0, visits: 0, addresses: 0, examples: [] }
    })

    Website { events: events.sorted_by(it => it.time) }.expect_no_harm(installed, start, [])
    count = installed.size
  }

  count
}

type LateLog = List<Late> where it.size <= 12

test "with little room, no rule captures a path or closes a loop" (room: Room, log: LateLog) {
  _ = rules_after(room, log)
}

test "a redirect can't hide a loop because a later 404 gave way or went unkept" {
  (target, rules) = each((Url.old_page, 0), (Url.other, 1))
  junk = Late { url: :other, reply: :missing(false), hours_ago: 0 }
  log = [
    Late { url: :new_page, reply: :moved(target, false), hours_ago: 0 },
    junk,
    Late { url: :old_page, reply: :missing(each(true, false)), hours_ago: 1 },
    junk,
    Late { url: :old_page, reply: :moved(:other, false), hours_ago: 50 },
  ]

  expect rules_after(2, log) == rules
}
