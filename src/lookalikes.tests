import ./samples { site_of, text_of }

fn found(dead: Str, live: [Str], failing: [Str] = []) -> List<Text> {
  Lookalikes.new(site_of(live, [], failing: failing))
    .of(address.read(dead) else panic("not an address"))
}

test "the pages that share the most of an address's last names are its lookalikes" {
  expect found("/old/2560/a.asp", ["/x/a.asp", "/new/2560/a.php"]) == ["/new/2560/a.php"]
  expect found("/news/a.asp", ["/en/news/a.asp", "/news/a/"]) == ["/news/a/"]
  expect found("/old/a", ["/th/a", "/en/a", "/th/ba"]) == ["/th/a", "/en/a"]
}

test "a picture isn't like a page, and one query isn't like another" {
  expect found("/logo.png", ["/logo.html", "/img/logo.svg"]) == ["/img/logo.svg"]
  expect found("/a.asp?id=1", ["/a.php?id=2", "/a.php"]).is_empty()
}

test "a name that's everywhere has no lookalikes" {
  live = List.filled_by(17, n => "/{n}/contact")
  expect found("/old/contact", live.map(it => it[..])).is_empty()
  expect found("/old/contact", live[1..].map(it => it[..])).size == 16
}

test "an index page is known by its query, unless more than 16 have that" {
  live = List.filled_by(17, n => "/{n}/index.php?id=1")
  expect found("/old/?id=1", live.map(it => it[..])).is_empty()
  expect found("/old/?id=1", live[1..].map(it => it[..])).size == 16
  expect found("/old/?id=1", ["/new/default.asp?id=1", "/?id=1", "/b/?id=2"]).size == 2
}

test "an index page has the whole name, and an ending" {
  other = each("priceindex.php", "index2.php", "Index.php", "index")
  expect found("/old/index.php?id=1", ["/new/{other}?id=1"]).is_empty()
  expect found("/old/{other}?id=1", ["/new/index.php?id=1"]).is_empty()
}

test "an index page whose name is everywhere isn't compared by its query alone" {
  live = List.filled_by(17, n => "/{n}/news.php?id=1") + ["/main/?id=1"]
  expect found("/old/news/?id=1", live.map(it => it[..])).is_empty()
}

fn all_between(dead: Str, live: Str) -> List<Rule> {
  rules_between(dead, live, path_parts.patterns_of(dead), (_, _) => true)
}

test "the rules between two paths go from wide to narrow" {
  expect all_between("/old/x/a.asp", "/new/x/a.php").map(text_of)
    == ["/old/*.asp /new/*.php", "/old/x/*.asp /new/x/*.php"]

  expect all_between("/old/a.pdf", "/a.pdf").map(text_of) == ["/old/* /*", "/old/*.pdf /*.pdf"]
  expect all_between("/index.php", "/").map(text_of) == ["/*index.php /*"]
  expect all_between("/a.html", "/a/").map(text_of) == ["/*.html /*/"]
}

// What follows draws lists of pages, and works out which are most like an address by counting.

type Name = a | b
type Names = List<Name> where it.size <= 3

table Ending | text: Str       | is_page: Bool | is_index: Bool {
  html       | ".html"         | true          | false
  slash      | "/"             | true          | true
  index      | "/index.php"    | true          | true
  default    | "/Default.aspx" | true          | true
  picture    | ".png"          | false         | false
  cover      | "/index.png"    | false         | false
}

data Drawn { folders: Names, name: Name, ending: Ending, has_query: Bool }

fn Drawn.names(self) -> List<Name> { @folders + [@name] }
fn Drawn.path(self) -> Text { @names().map(name => "/{name}").join("") + @ending.text }

fn Drawn.text(self) -> Text {
  @path() + if @has_query { "?id=1" } else { "" }
}

// Higher is more alike, and none isn't alike at all.
fn likeness(dead: Drawn, page: Drawn) -> Int? {
  if dead.has_query != page.has_query or dead.ending.is_page != page.ending.is_page { return none }
  (ours, theirs) = (dead.names().reversed(), page.names().reversed())
  if ours == theirs { return ours.size + 1 }
  var count = 0
  while ours.get(count) is some(name) and theirs.get(count) == name { count += 1 }

  are_indexes = dead.has_query and dead.ending.is_index and page.ending.is_index
  if count > 0 or are_indexes { count } else { none }
}

type FewPages = List<(Drawn, Bool)> where it.size <= 12

test "an address is only like the live pages that no listed page outdoes" (
  dead: Drawn,
  drawn: FewPages,
) {
  listed = Map.of(drawn, ((page, is_failing)) => (page.text(), (page, is_failing))).values()
  best = listed.filter_map(((page, _)) => likeness(dead, page)).max()
  [live, failing] = [false, true].map(wanted => {
    listed.filter(((_, is_failing)) => is_failing == wanted).map(((page, _)) => page)
  }) else panic("there are two kinds")

  alike = live.filter(page => best is not none and likeness(dead, page) == best)
  (live_texts, failing_texts) = (live.map(it => it.text()), failing.map(it => it.text()))
  expect found(dead.text(), live_texts.map(it => it[..]), failing_texts.map(it => it[..]))
    == alike.map(page => page.path())
}

test "passing over a refused rule's narrower forms loses none that rescues another address" (
  dead: Drawn,
  live: Drawn,
  others: List<(Drawn, Drawn)>,
) {
  (from, to) = (dead.path(), Drawn { ..live, name: dead.name }.path())
  moves = others.map(((old_page, new_page)) => (old_page.path(), new_page.path()))
  wanted = all_between(from, to).filter(rule => makes_any(rule, moves))
  expect rules_between(from, to, path_parts.patterns_of(from), (start, end) => {
    makes_any(Rule { from: start, to: end }, moves)
  }) == wanted
}

fn makes_any(rule: Rule, moves: [(Text, Text)]) -> Bool {
  moves.any(((from, _)) => {
    rule.apply(Address { path: from }) is some(target) and moves.any(((_, to)) => to == target.path)
  })
}
