// Draws a site's whole history, posts it as log lines in any spelling, and installs the rules that
// come back in a model of a web server.
import json
import server/scenarios { wait }
import ../hit { Line }
import ../log_lines { line_for, moved, user_agent_of }
import ../main { with_server }
import ../model { Event, Outcome, Shown, Website }
import ./calls { clear, post, proposed, put_pages, webmaster }

with scenarios

table Folder | path: Str {
  root       | "/"
  a          | "/a/"
  b          | "/b/"
  news       | "/ข่าว/"
  a_news     | "/a/ข่าว/"
  news_a     | "/ข่าว/a/"
}

table Name | text: Str {
  x        | "x"
  thai     | "ประกาศ"
  nested   | "a/y"
  star     | "%2A"
  index    | "index"
  blank    | ""
}

table Ending | text: Str {
  htm        | ".htm"
  html       | ".html"
  pdf        | ".pdf"
  slash      | "/"
  bare       | ""
}

table Query | text: Str {
  absent    | ""
  number    | "?id=1"
  thai      | "?q=ข่าว"
}

data Layout { folder: Folder, ending: Ending }
data Page { name: Name, query: Query }
data Place { layout: Layout, page: Page }

fn Layout.address(self, page: Page) -> Text {
  model.tidied("{@folder.path}{page.name.text}{@ending.text}{page.query.text}")
}

type Spelling = plain | utf8 | tis620 | twice | javascript | whole_url | shared_link

fn Spelling.of_char(self, character: Char) -> Text {
  if Int(character) < 0x80 { return "{character}" }
  utf8 = "{character}".bytes.percent_encode(ascii_set(""))
  match self {
    :plain | :shared_link => "{character}"
    :utf8 | :whole_url => utf8
    :tis620 => "%{(Int(character) - 0x0E00 + 0xA0).hex(2)}"
    :twice => utf8.replace("%", "%25")
    :javascript => "%u{Int(character).hex(4)}"
  }
}

fn Spelling.write(self, address: Str) -> Text {
  written = address.char_list().map(character => @of_char(character)).join("")
  match self {
    :whole_url => "https://www.moc.go.th{written}"
    :shared_link => written + if address.has('?') { "&fbclid=1" } else { "?fbclid=1" }
    else => written
  }
}

// `which` picks among the addresses that have come up, so that the steps bear on each other.
type Where = known(which: u8) | new(Place)

type Response =
  | served
  | missing
  | moved(Where, is_temporary: Bool)
  | asks_for_password
  | broken
  | form_accepted
  | form_missing

type FewPages = List<(Page, Spelling)> where 1 <= it.size <= 4

// In a redesign, the pages are listed in the new layout, and people ask for them in the old.
data Redesign { from: Layout, to: Layout, pages: FewPages }

type Step =
  | redesign(Redesign)
  | request(Where, Spelling, Response, is_robot: Bool)
  | list(Where)
  | unlist(Where)
  | clear(Folder)
  | four_days_pass

type Steps = List<Step> where it.size <= 24

// What has happened to the site, and the lines about it that haven't been posted yet.
data History { website: Website = Website {}, unposted: List<Line> = [] }

fn History.find(self, where_to: Where) -> Text {
  known = @website.listed.keys() + @website.events.map(it => it.address)
  match where_to {
    :known(which) => if known.is_empty() { "/" } else { known[which % known.size] }
    :new(place) => place.layout.address(place.page)
  }
}

fn History.request(edit self, address: Str, spelling: Spelling, outcome: Outcome, is_robot: Bool) {
  line = line_for(spelling.write(address), outcome, form_status: 303)
  location = line.location.map(target => spelling.write(target))
  @unposted.push(Line { ..line, location, user_agent: user_agent_of(is_robot) })
  @website.events.push(Event { address, outcome, is_robot, time: Clock.now() })
}

fn History.take_step(edit self, step: Step) {
  match step {
    :redesign(change) => for (page, spelling) in change.pages {
      @website.listed.add(change.to.address(page))
      @request(change.from.address(page), spelling, :missing, false)
    }
    :request(where_to, spelling, response, is_robot) => {
      outcome: Outcome = match response {
        :served => :served
        :missing => :missing
        :moved(target, is_temporary) => :moved(@find(target), is_temporary)
        :asks_for_password => :asks_for_password
        :broken => :broken
        :form_accepted => :form_accepted
        :form_missing => :form_missing
      }

      @request(@find(where_to), spelling, outcome, is_robot)
    }
    :list(where_to) => @website.listed.add(@find(where_to))
    :unlist(where_to) => _ = @website.listed.swap_remove(@find(where_to))
    :clear(folder) => {
      @post_lines()
      reply = clear(folder.path)
      expect (reply.int_at("addresses"), reply.int_at("visits")) == @website.clear(folder.path)
    }
    :four_days_pass => {
      @check()
      wait(96h)
    }
  }
}

fn History.post_lines(edit self) {
  expect post(replace(edit @unposted, [])).json_at("unreadable") == "[]"
}

// Posts what's new, and compares the reports with the model.
fn History.check(edit self) {
  expect put_pages(@website.listed.map(address => Spelling.utf8.write(address))).status() == 200
  @post_lines()

  reply = webmaster().get("/failures?limit=1000")
  failures = List.filled_by(reply.int_at("total"), i => {
    (reply.text_at("failures.{i}.address"), reply.int_at("failures.{i}.visits"))
  })

  expect failures.sorted() == @website.failures().map((address, n) => (copy address, n)).sorted()

  unseen = Folder.all.flat_map(folder => Ending.all.map(ending => "{folder.path}z{ending.text}"))
  rescued = [0, 1, 50].map(max_count => {
    asked = "/proposals?limit=50&examples=1000&exceptions={max_count}"
    shown = json.decode<Shown>(webmaster().get(asked).body)
    @website.expect_promises_kept(shown, Clock.now(), unseen)
    expect shown.rules.all(rule => rule.except.size <= max_count)
    shown.rescued_visits
  })

  expect rescued.min() == rescued[0]
}

fn expect_promises_kept(steps: [Step]) {
  with_server(() => {
    var history = History {}
    for step in steps { history.take_step(step) }

    history.check()
  })
}

test "after any history, the installed rules do just what the reply promised" (
  first: Redesign,
  second: Redesign,
  steps: Steps,
) {
  expect_promises_kept([Step.redesign(first), :redesign(second)] + steps)
}

// A service that proposed nothing would keep every promise above.
test "one rule rescues every visit to a folder that was renamed" (
  ending: Ending,
  others: FewPages,
  is_to_thai: Bool,
) {
  // The folder's own page shares no name with the new folder, so it takes another to suggest a
  // rule.
  pages = [(Page { name: :x, query: :absent }, Spelling.plain)] + others[1..]
  (from, to): (Folder, Folder) = if is_to_thai { (:b, :news) } else { (:a_news, :b) }
  with_server(() => {
    var history = History {}
    history.take_step(:redesign(Redesign {
      from: Layout { folder: from, ending },
      to: Layout { folder: to, ending },
      pages,
    }))

    history.check()
    expect proposed() == ["{from.path}* {to.path}* {pages.size} {history.website.failures().size}"]
  })
}

test "a rule that others have taken over from leaves no trace in the reply" {
  with_server(() => {
    live = "/new/1 /new/x/k /b/p/2 /b/q/3 /c/p/2 /c/p/4 /d/q/3 /d/q/5".words().map(it => copy it)
    var history = History { website: Website { listed: Set.of(live) } }

    // /old/x/* to /b/* is chosen second, and takes /old/x/k from /old/* without rescuing it. Then
    // the rules for p/ and q/ take all that it did rescue.
    dead = [("1", 20), ("x/k", 1), ("x/p/2", 5), ("x/p/4", 1), ("x/q/3", 5), ("x/q/5", 1)]
    for (tail, visits) in dead {
      for _ in 0..visits { history.request("/old/{tail}", :plain, :missing, false) }
    }

    history.check()
    expect proposed() == ["/old/* /new/* 21 2", "/old/x/p/* /c/p/* 6 2", "/old/x/q/* /d/q/* 6 2"]
  })
}

test "a rule doesn't close a loop by way of a doubled slash" {
  with_server(() => {
    var history = History { website: Website { listed: Set.of(["/a/"]) } }
    history.request("/a.html", :plain, :missing, false)

    // /*.html to /*/ would send this on to /b//, which a web server reads as /b/.
    history.request("/b/", :plain, :moved("/b/.html", false), false)
    history.check()
  })
}
