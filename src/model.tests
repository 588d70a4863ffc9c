// A plain model of a website, its log, and a web server that has the proposed rules installed.
// It's written from the specification, and calls none of the service's code. Addresses are text.
import json { Json }

// The reply of GET /proposals, as the webmaster reads it.
pub data Example { from: Text, to: Text, visits: Int }

pub data ShownException { path: Text, covers: Int, why: Text }

pub data ShownRule {
  from: Text,
  to: Text,
  except: List<ShownException> = [],
  order: Int,
  visits: Int,
  addresses: Int,
  examples: List<Example>,
}

pub data Shown is Json { dead_visits: Int, rescued_visits: Int, rules: List<ShownRule> }

pub type Outcome =
  | served
  | missing
  | moved(Text, is_temporary: Bool)
  | asks_for_password
  | broken
  | form_accepted
  | form_missing

pub data Event {
  address: Text,
  outcome: Outcome,
  is_robot: Bool,
  time: Moment,
  is_cleared: Bool = false,
}

// The events are in order of time.
pub data Website { listed: Set<Text> = Set(), events: List<Event> = [] }

fn path_of(address: Str) -> Str { address.cut('?').0 }

fn Website.latest(self, address: Str) -> Outcome? {
  @events.last_where(it => {
    it.address == address and it.outcome is :served | :missing | :moved(_, _)
  })?.outcome
}

// Returns each address's failed visits.
pub fn Website.failures(self) -> Map<Text, Int> {
  var visits = Map<Text, Int>()
  for event in @events {
    if event.outcome is :missing and not event.is_robot and not event.is_cleared {
      visits.increment(event.address)
    }
  }

  visits
}

// Returns how many addresses and visits that takes out of the failures.
pub fn Website.clear(edit self, folder: Str) -> (Int, Int) {
  before = @failures()
  for edit event in @events {
    if path_of(event.address).starts_with(folder) { event.is_cleared = true }
  }

  after = @failures()
  (before.size - after.size, before.values().sum() - after.values().sum())
}

fn Website.dead(self) -> Map<Text, Int> {
  @failures().filter((address, _) => {
    not @listed.has(address) and @latest(address) is some(:missing)
  })
}

fn Website.is_live(self, address: Str) -> Bool {
  @listed.has(address) and match @latest(address) {
    none | some(:served) => true
    some(:missing) => not @failures().has(address)
    else => false
  }
}

fn Website.in_use(self, now: Moment) -> List<Text> {
  @listed.keys()
    + @events
      .filter(it => it.outcome is :served | :moved(_, true) | :asks_for_password | :form_accepted)
      .filter(it => now - it.time <= 168h)
      .map(it => it.address)
}

// A web server reads doubled slashes as one.
pub fn tidied(address: Str) -> Text { address.replace("//", "/") }

// Returns where the rule would send the address if it had no exceptions.
fn ShownRule.result_for(self, address: Str) -> Text? {
  path = path_of(address)
  [before, after] = @from.split('*').list() else panic("a pattern has one star")
  middle = try (try path.strip_prefix(before)).strip_suffix(after)
  @to.replace("*", middle) + address[path.size..]
}

fn covers(exception: Str, address: Str) -> Bool {
  address.starts_with(exception.strip_suffix("*") else return path_of(address) == exception)
}

// Returns the order of the first rule that matches, and where it sends the address.
fn rewrite(installed: [ShownRule], address: Str) -> (Int, Text)? {
  for rule in installed {
    if rule.except.any(exception => covers(exception.path, address)) { continue }
    return (rule.order, rule.result_for(address) else continue)
  }

  none
}

// For each working path that the rule fits, the outermost subfolder that holds it and nothing that
// the rule could rescue, or else the path itself.
fn Website.exceptions_for(self, rule: ShownRule, now: Moment) -> List<ShownException> {
  working = Set.of(@in_use(now).map(address => copy path_of(address)))
  rescuable = @dead().keys().filter(address => {
    not working.has(path_of(address)) and rule.result_for(address) is some(to) and @is_live(to)
  })

  fitted = working.keys().filter(path => rule.result_for(path) is not none)
  chosen = fitted.map(path => {
    for end in rule.from.cut('*').0.size..path.size {
      if path[end] != '/' { continue }
      folder = path[..end + 1]
      if not rescuable.any(address => address.starts_with(folder)) { return "{folder}*" }
    }

    copy path
  })

  Set.of(chosen).keys().sorted().map(exception => {
    inside = fitted.filter(path => covers(exception, path))
    is_listed = @listed.any(address => inside.has(path_of(address)))
    why = if is_listed { "listed" } else { "in_use" }
    ShownException { path: exception, covers: inside.size, why }
  })
}

fn Website.meets_a_rule_for_ever(self, installed: [ShownRule], start: Str) -> Bool {
  var address: Text = start, last_rule = 0
  for hop in 0..60 {
    if @latest(address) is some(:moved(next, _)) {
      address = next
    } else {
      address = tidied((rewrite(installed, address) else return false).1)
      last_rule = hop
    }
  }

  last_rule > 30
}

// No rule captures a path that's in use, or is part of a loop. `visited` has more addresses to look
// for a loop from.
pub fn Website.expect_no_harm(self, installed: [ShownRule], now: Moment, visited: [Text]) {
  expect @in_use(now).all(address => rewrite(installed, address) is none)
  for start in @events.map(it => it.address) + visited {
    expect not @meets_a_rule_for_ever(installed, start)
  }
}

// Installs the rules, which have to come with all their examples, and tries every promise on them.
pub fn Website.expect_promises_kept(self, shown: Shown, now: Moment, visited: [Text]) {
  installed = shown.rules.sorted_by(rule => rule.order)
  expect installed.map(rule => rule.order) == List.filled_by(installed.size, at => at + 1)
  expect shown.rules.map(rule => -rule.visits).is_sorted()
  @expect_no_harm(installed, now, visited)

  // A result that only reaches a page once it's tidied isn't credited, as not every server does it.
  dead = @dead()
  for rule in installed {
    var rescued = List<Example>()
    for from, visits in dead {
      if rewrite(installed, from) is some((order, to)) and order == rule.order and @is_live(to) {
        rescued.push(Example { from, to, visits })
      }
    }

    expect rule.examples.sorted_by(it => it.from[..]) == rescued.sorted_by(it => it.from[..])
    expect rule.examples.map(it => -it.visits).is_sorted()
    expect rule.addresses == rescued.size and rule.visits == rescued.sum(it => it.visits)
    expect rule.visits > 0 and rule.addresses > rule.except.size
    expect rule.except == @exceptions_for(rule, now)
  }

  expect shown.dead_visits == dead.values().sum()
  expect shown.rescued_visits == installed.sum(rule => rule.visits)
}
