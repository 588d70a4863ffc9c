import ./samples { site_of, text_of }

fn proposed(
  live: [Str],
  dead: [(Str, Size)],
  existing: [(Str, Str)] = [],
  limit: Int = 20,
  exceptions: Int = 0,
) -> List<Text> {
  best_plan(site_of(live, dead, existing), limit, exceptions)
    .proposals()
    .map(proposal => "{text_of(proposal.rule)} {proposal.visits}")
}

test "a renamed folder is one rule, which rescues the folder's own page too" {
  live = ["/", "/ข่าว/", "/ข่าว/2560/ก.html", "/ข่าว/2561/ข.html"]
  expect proposed(live, [
    ("/news/", 50),
    ("/news/2560/ก.html", 2),
    ("/news/2561/ข.html", 1),
    ("/news/x", 9),
  ]) == ["/news/* /ข่าว/* 53"]
}

test "a changed ending is one rule for the whole site, unless that captures a live page" {
  live = ["/a/1.php", "/b/2.php"]
  dead: List<(Str, Size)> = [("/a/1.asp", 1), ("/b/2.asp", 2)]
  expect proposed(live, dead) == ["/*.asp /*.php 3"]
  expect proposed(live + ["/c/3.asp"], dead) == ["/b/*.asp /b/*.php 2", "/a/*.asp /a/*.php 1"]
}

test "several redesigns give a rule each, and the limit keeps the best" {
  live = ["/about.html", "/news/1.html", "/news/2.html", "/files/a.pdf"]
  dead: List<(Str, Size)> = [
    ("/about.htm", 10),
    ("/press/1.html", 30),
    ("/press/2.htm", 5),
    ("/web/files/a.pdf", 20),
  ]
  expect proposed(live, dead)
    == ["/press/* /news/* 30", "/web/* /* 20", "/*.htm /*.html 10", "/press/*.htm /news/*.html 5"]

  expect proposed(live, dead, limit: 1) == ["/press/* /news/* 30"]
}

test "a folder that was split gets a rule for each part" {
  expect proposed(["/a/x/1", "/b/y/2"], [("/old/x/1", 2), ("/old/y/2", 1)])
    == ["/old/* /a/* 2", "/old/y/* /b/y/* 1"]
}

test "a narrower rule isn't chosen if it would lose more than it wins" {
  dead: List<(Str, Size)> = [("/old/1", 9), ("/old/x/2", 5), ("/old/x/3", 4)]
  expect proposed(["/new/1", "/new/x/2", "/other/3"], dead) == ["/old/* /new/* 14"]
}

test "a site that moved under a language is moved folder by folder" {
  expect proposed(["/th/news/1", "/th/law/2"], [("/news/1", 2), ("/law/2", 1)])
    == ["/news/* /th/news/* 2", "/law/* /th/law/* 1"]
}

test "an address stays in its language, and one that could be in either isn't guessed at" {
  live = ["/en/new/a", "/th/new/a"]
  expect proposed(live, [("/th/old/a", 1)]) == ["/th/old/* /th/new/* 1"]
  expect proposed(live, [("/old/a", 1)]).is_empty()
}

test "a rule that would loop gives way to a narrower one" {
  expect proposed(["/new/x/1"], [("/old/x/1", 3)], [("/new/2", "/old/2")])
    == ["/old/x/* /new/x/* 3"]
}

test "an empty site or an empty log gives no rules" {
  expect proposed([], [("/a", 1)]).is_empty() and proposed(["/a"], []).is_empty()
}

test "an address in a subfolder that one rule excepts is left to a wider one" {
  live = ["/new/a/1", "/new/a/2", "/new/a/x/3", "/new/c/4", "/b/5", "/b/6", "/old/a/x/w"]
  dead: List<(Str, Size)> = [
    ("/old/a/1", 1),
    ("/old/a/x/3", 4),
    ("/old/c/4", 9),
    ("/old/a/5", 2),
    ("/old/a/6", 2),
  ]
  expect proposed(live, dead, exceptions: 1)
    == ["/old/* /new/* /old/a/x/w 13", "/old/a/* /b/* /old/a/x/* 4"]
}

test "a rule may start from the same pattern as an earlier one, to rescue what that excepts" {
  live = ["/a/1", "/a/2", "/b/x/3", "/b/x/4", "/old/x/w"]
  dead: List<(Str, Size)> = [("/old/1", 2), ("/old/2", 2), ("/old/x/3", 1), ("/old/x/4", 1)]
  expect proposed(live, dead, exceptions: 1) == ["/old/* /a/* /old/x/* 4", "/old/* /b/* /old/x/w 2"]
}

test "an exception that ends a loop does so whatever the query" {
  (working, rules) = each(("/old/b", 1), ("/old/c", 0))
  dead: List<(Str, Size)> = [("/old/1", 1), ("/old/2", 1)]
  back = ("/new/b", "/old/b?lang=th")
  expect proposed(["/new/1", "/new/2", working], dead, [back], exceptions: 1).size == rules
}

test "a rule isn't chosen if earlier ones have left it too few addresses for its exceptions" {
  live = ["/new/1", "/new/x/2", "/b/2", "/b/3", "/old/w"]
  dead: List<(Str, Size)> = [("/old/1", 1), ("/old/x/2", 1), ("/old/x/3", 5)]
  expect proposed(live, dead, exceptions: 1) == ["/old/x/* /b/* 6"]
}

test "a rule isn't chosen if it would leave a better one too few addresses for its exceptions" {
  live = ["/new/1", "/new/x/2", "/b/2", "/b/3", "/old/w"]
  dead: List<(Str, Size)> = [("/old/1", 9), ("/old/x/2", 1), ("/old/x/3", 5)]
  expect proposed(live, dead, exceptions: 1) == ["/old/* /new/* /old/w 10"]
}

test "the rules without exceptions are given if they rescue more" {
  live = ["/new/x/1", "/new/y/2", "/a/1", "/a/3", "/b/2", "/b/4", "/old/w"]
  dead: List<(Str, Size)> = [("/old/x/1", 3), ("/old/y/2", 3), ("/old/x/3", 1), ("/old/y/4", 1)]
  expect proposed(live, dead, exceptions: each(0, 1)) == ["/old/x/* /a/* 4", "/old/y/* /b/* 4"]
  expect proposed(live, dead, limit: 1, exceptions: 1) == ["/old/* /new/* /old/w 6"]
}

// What follows is a model of a web server with the rules installed. It reads them as the webmaster
// is shown them, and calls none of the code that matches, checks or credits them.

type Folder = root | a | b | a_b | b_a
type Name = x | y | index
type Ending = bare | slash | htm | html
data Place { folder: Folder, name: Name, ending: Ending }

fn Place.path(self) -> Text {
  folder = if @folder is :root { "" } else { "/" + @folder.name.replace("_", "/") }
  ending = match @ending {
    :bare => ""
    :slash => "/"
    else => ".{@ending.name}"
  }

  "{folder}/{@name.name}{ending}"
}

// Returns the position of the first rule that matches, and where it sends the path.
fn redirect(rules: [Text], path: Str) -> (Int, Text)? {
  for position, written in rules {
    [from, to] = written.words().list() else panic("a rule has two patterns")
    [before, after] = from.split('*').list() else panic("a pattern has one star")
    middle = (path.strip_prefix(before) else continue).strip_suffix(after) else continue
    return (position, to.replace("*", middle))
  }

  none
}

fn meets_a_rule_for_ever(rules: [Text], existing: Map<Text, Text>, start: Str) -> Bool {
  var path: Text = start, last_rule = 0
  for hop in 0..120 {
    if existing.get(path) is some(next) {
      path = next
    } else {
      path = (redirect(rules, path) else return false).1
      last_rule = hop
    }
  }

  last_rule > 60
}

test "the installed rules do just what was promised" (
  pages: List<Place>,
  failures: List<Place>,
  moves: List<(Place, Place)>,
) {
  live = pages.map(place => place.path())
  existing =
    Map.of(moves, ((from, to)) => (from.path(), to.path())).filter((from, _) => not live.has(from))

  var visits = Map<Text, Int>()
  for path in failures.map(place => place.path()) {
    if not live.has(path) and not existing.has(path) { visits.increment(path) }
  }

  website = site_of(
    live.map(path => path[..]),
    visits.map((path, count) => (path[..], Size(count))),
    existing.map((from, to) => (from[..], to[..])),
  )

  proposals = best_plan(website, 50).proposals()
  installed = proposals.sorted_by(proposal => proposal.position)
  rules = installed.map(proposal => text_of(proposal.rule))
  expect proposals.map(proposal => -proposal.visits).is_sorted()
  expect live.all(path => redirect(rules, path) is none)

  var rescued = List.filled(rules.size, 0)
  for path, count in visits {
    if redirect(rules, path) is some((position, target)) and live.has(target) {
      rescued[position] += count
    }
  }

  expect installed.map(proposal => proposal.visits) == rescued
  for folder in Folder.all {
    for name in Name.all {
      for ending in Ending.all {
        expect not meets_a_rule_for_ever(rules, existing, Place { folder, name, ending }.path())
      }
    }
  }
}

// What follows draws a web server whose own redirects go by the path, whatever the query. The
// search is only told of one request to each.

table Query | text: Str {
  absent    | ""
  thai      | "?lang=th"
  number    | "?id=1"
}

// The redirect leads to `to`, with `query`, or with the request's if that's none.
data Move { from: Spot, to: Spot, query: Query?, seen_with: Query }

// The web server goes by these bytes. In TIS-620, the first folder is oldแผน and the last file is
// ข่าว.php, and that folder is only read as Thai beside that file.
table Area | path: Str {
  old      | "/old%E1%BC%B9/"
  new      | "/new/"
  other    | "/other/"
}

table File | text: Str {
  x        | "x.html"
  y        | "y.php"
  news     | "%A2%E8%D2%C7.php"
}

data Spot { area: Area, file: File }
type FewMoves = List<Move> where 1 <= it.size <= 5

fn Spot.path(self) -> Text { "{@area.path}{@file.text}" }

fn Move.target(self, query: Query) -> Text { "{@to.path()}{(@query else query).text}" }

test "no rule closes a loop on a web server that redirects by the path" (drawn: FewMoves) {
  moves = Map.of(drawn, move => (move.from.path(), copy move))
  logged = moves.map((from, move) => ("{from}{move.seen_with.text}", move.target(move.seen_with)))
  (from, to) = each((Area.old, Area.new), (Area.new, Area.old))
  renamed = each("1.html", "%A2.html")
  website = site_of(
    [to.path + renamed],
    [(from.path + renamed, 1)],
    logged.map(((request, location)) => (request[..], location[..])),
  )

  rules = best_plan(website, 50).rules.map(rule => {
    text_of(rule).replace("แผน", "%E1%BC%B9").replace("\u{1F39}", "%E1%BC%B9")
  })

  by_path = Map.of(moves.values(), move => (move.from.path(), move.to.path()))
  for start, _ in by_path { expect not meets_a_rule_for_ever(rules, by_path, start) }
}

test "a redirect doesn't stand for its whole path if other queries there go elsewhere" {
  back = ("/new/view?id=9", "/old/view?id=2")
  expect proposed(["/new/view?id=1"], [("/old/view?id=1", 1)], [back]) == ["/old/* /new/* 1"]
  expect proposed(["/new/a"], [("/old/a", 1)], [back, ("/new/view?id=8", "/b")])
    == ["/old/* /new/* 1"]
}

// What follows surrounds a renamed folder with guesses that have more visits, but can't be
// proposed.

// Why a guess can't be: it's about one address that could be in two places, it closes a loop, even
// if only on a web server that ignores queries, or it needs an exception too many.
type Flaw = ambiguous | loops | loops_by_path | needs_exceptions

type Count = Int where 0 <= it <= 20
data Guesses { flaw: Flaw, count: Count }
type FewGuesses = List<Guesses> where it.size <= 4

test "guesses that can't be proposed never cost a folder its rule" (
  drawn: FewGuesses,
  has_forms: Bool,
) {
  var live: List<Text> = ["/new/1", "/new/2"]
  var dead: List<(Text, Size)> = [("/old/1", 1), ("/old/2", 1)]

  var existing = List<(Text, Text)>()
  if has_forms { live += ["/old/forms/a", "/old/forms/b"] }
  for group, guesses in drawn {
    for n in 0..guesses.count {
      name = "{group}-{n}"
      if guesses.flaw is :needs_exceptions and not has_forms { continue }
      folder = if guesses.flaw is :needs_exceptions { "forms/" } else { "" }
      tails: List<Text> = if guesses.flaw is :ambiguous {
        [name]
      } else {
        ["{folder}{name}", "{name}b"]
      }

      live += tails.map(tail => "/d{name}/{tail}")
      dead += tails.map(tail => ("/old/{tail}", Size(9)))
      match guesses.flaw {
        :ambiguous => live.push("/e{name}/{name}")
        :loops => existing.push(("/d{name}/z{name}", "/old/z{name}"))
        :loops_by_path => existing.push(("/d{name}/z{name}", "/old/z{name}?lang=th"))
        :needs_exceptions => {}
      }
    }
  }

  expect proposed(
    live.map(it => it[..]),
    dead.map(((path, visits)) => (path[..], visits)),
    existing.map(((from, to)) => (from[..], to[..])),
    exceptions: if has_forms { 1 } else { each(0, 1) },
  ) == [if has_forms { "/old/* /new/* /old/forms/* 2" } else { "/old/* /new/* 2" }]
}
