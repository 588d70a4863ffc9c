// These tests draw sites with few names, where most rules need exceptions and bear on each other.
import ./hit
import ./links { Hosts }
import ./log_lines { line_for }
import ./model { Event, Outcome, Shown, Website }
import ./traffic { Traffic }

const now = Moment.epoch()
const hosts = Hosts { names: ["moc.go.th"] }

table Folder | path: Str {
  root       | "/"
  a          | "/a/"
  b          | "/b/"
  a_a        | "/a/a/"
  a_b        | "/a/b/"
  b_a        | "/b/a/"
}

table Name | text: Str {
  one      | "1"
  two      | "2"
  three    | "3"
  four     | "4"
  in_a     | "a/5"
  in_b     | "b/6"
  in_a_b   | "a/b/7"
  blank    | ""
}

table Ending | text: Str {
  asp        | ".asp"
  php        | ".php"
  bare       | ""
  with_query | ".asp?q=1"
}

data Layout { folder: Folder, ending: Ending }
data Place { layout: Layout, name: Name }

fn Layout.address(self, name: Name) -> Text { "{@folder.path}{name.text}{@ending.text}" }
fn Place.address(self) -> Text { @layout.address(@name) }

// People ask for each name in the old layout as often as `visits` says, and then it's listed in the
// new one.
type Visits = Int where 0 <= it <= 3
data Redesign { from: Layout, to: Layout, visits: [Visits; 8] }

type Other = served(Place) | posted_to(Place) | listed(Place) | moved(Place, Place)
type Redesigns = List<Redesign> where 1 <= it.size <= 3
type Others = List<Other> where it.size <= 8
type Few = Int where 1 <= it <= 4

fn Website.log(edit self, address: Str, outcome: Outcome) {
  @events.push(Event { address, outcome, is_robot: false, time: now })
}

fn website_after(redesigns: [Redesign], others: [Other]) -> Website {
  var website = Website {}
  for redesign in redesigns {
    for at, name in Name.all {
      for _ in 0..redesign.visits[at] {
        website.log(redesign.from.address(name), :missing)
        website.listed.add(redesign.to.address(name))
      }
    }
  }

  for other in others {
    match other {
      :served(place) => website.log(place.address(), :served)
      :posted_to(place) => website.log(place.address(), :form_accepted)
      :listed(place) => website.listed.add(place.address())
      :moved(from, to) => website.log(from.address(), :moved(to.address(), false))
    }
  }

  website
}

fn surveyed(website: Website) -> Site {
  var reported = Traffic.new()
  for event in website.events {
    line = line_for(event.address, event.outcome)
    reported.add(hit.read(hosts, line) else panic("unreadable"), now)
  }

  listed = website.listed.map(page => hosts.address(page) else panic("not an address"))
  site.survey(Set.of(listed), reported, now)
}

test "rules have just the exceptions that they should, and keep every promise with them" (
  redesigns: Redesigns,
  others: Others,
  limit: Few,
  few: Few,
) {
  website = website_after(redesigns, others)
  unseen = Folder.all.flat_map(folder => Ending.all.map(ending => "{folder.path}z{ending.text}"))
  rescued = [0, Int(few), 50].map(max_count => {
    reply = write_out(search.best_plan(surveyed(website), limit, max_count), 1_000)
    shown = json.decode<Shown>(json.encode(reply))
    website.expect_promises_kept(shown, now, unseen)
    expect shown.rules.size <= limit and shown.rules.all(rule => rule.except.size <= max_count)
    shown.rescued_visits
  })

  expect rescued.min() == rescued[0]
}

// A search that never made an exception would pass the test above.
test "a renamed folder gets its rule whenever it rescues more than it has to except" (
  kept: List<Name>,
  max_count: Few,
) {
  var website = Website {}
  for name in Name.all {
    website.log("/old/{name.text}x.asp", :missing)
    website.listed.add("/new/{name.text}x.php")
  }

  for name in kept { website.log("/old/{name.text}y.asp", :served) }

  count = Set.of(kept).size
  reply = write_out(search.best_plan(surveyed(website), 1, max_count), 0)
  expect (reply.rescued_visits == 8) == (count <= max_count)
}

test "a refusal says what's missing, and what ends it" {
  (gap, reason) = each<(Gap, Str)>(
    (:redirect, "a redirect, so no rule can be shown to be safe until DELETE /requests"),
    (
      :address(now),
      "a failed visit, so no rule can be shown to be safe until {now}, or DELETE /requests",
    ),
    (:form(now), "a form, so no rule can be shown to be safe until {now}, or DELETE /requests"),
    (:partly_forgotten, "partly forgotten: wait for DELETE /requests, or call it again"),
  )

  expect "{explain(gap)}".ends_with(reason)
}
