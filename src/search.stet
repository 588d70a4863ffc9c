// Chooses rules one at a time, taking whichever adds the most rescued visits to those before it.
import ./candidates { Candidate }
import ./plan { Plan }
import ./rule { Pattern }
import ./site { DeadAddress, Site }

// What the rules that have been chosen do with a dead address.
data Fate { matched_by: Frozen<Pattern>? = none, is_rescued: Bool = false }

fn Fate.yields_to(self, pattern: Pattern) -> Bool {
  pattern.is_narrower_than(@matched_by else return true)
}

// A narrower rule takes addresses from a wider one, so it may lose visits as well as win them.
fn gain_of(candidate: Candidate, dead: [DeadAddress], fates: [Fate]) -> Int {
  var gain = 0
  for position in candidate.rescued {
    if fates[position].yields_to(candidate.rule.from) { gain += dead[position].visits }
  }

  if gain == 0 { return 0 }
  for position in candidate.matched {
    fate = fates[position]
    if fate.is_rescued and fate.yields_to(candidate.rule.from) { gain -= dead[position].visits }
  }

  gain
}

fn adopt(candidate: Candidate, edit fates: [Fate]) {
  pattern = Frozen.of(candidate.rule.from)
  won = candidate.rescued.filter(position => fates[position].yields_to(pattern))
  for position in candidate.matched {
    if fates[position].yields_to(pattern) { fates[position] = Fate { matched_by: pattern } }
  }

  for position in won { fates[position].is_rescued = true }
}

// Between rules that gain as much, a clear one is better, and then a wider one.
fn preference(candidate: Candidate) -> (Bool, Int, Int) {
  from = candidate.rule.from
  (not candidate.is_clear, from.folder.size, from.ending.size)
}

// A candidate's gain when it was last worked out, and its place in the order of preference.
data Bid { gain: Int, place: Size }

fn outbids(a: Bid, b: Bid) -> Bool { a.gain > b.gain or (a.gain == b.gain and a.place < b.place) }

// Trying a rule goes through the other rules, the site's redirects and, more quickly, the paths in
// use. There can be a million rules to refuse, so this bounds the time that they take together.
fn max_tries(website: Site) -> Int {
  paths = website.in_use.size + website.other_readings.size
  20_000_000 / (1_000 + website.redirects.size + paths / 10)
}

pub fn best_plan(take website: Site, max_rules: Int) -> Plan {
  claim identical(result.site, old website)
  claim result.has_no_idle_rules()
  claim Plan.try_add.calls.size <= max_tries(old website)

  var options = candidates.find(website, 0)
  options.sort_with((a, b) => {
    if preference(a) != preference(b) { return preference(a) < preference(b) }
    if a.rule.from != b.rule.from { a.rule.from < b.rule.from } else { a.rule.to < b.rule.to }
  })

  var tries_left = max_tries(website)
  var chosen = Plan.new(website), fates = List.filled(chosen.site.dead.size, Fate {})
  var bids = Heap<Bid>()
  for place, candidate in options {
    bids.push(Bid { gain: gain_of(candidate, chosen.site.dead, fates), place }, outbids)
  }

  // Gains seldom rise as rules are chosen, so only the top bid is brought up to date.
  while chosen.rules.size < max_rules and tries_left > 0 and bids.pop(outbids) is some(bid) {
    invariant Plan.try_add.calls.size + tries_left == max_tries(old website)

    candidate = options[bid.place]
    gain = gain_of(candidate, chosen.site.dead, fates)
    if gain <= 0 { continue }
    if gain < bid.gain {
      bids.push(Bid { ..bid, gain }, outbids)
    } else {
      tries_left -= 1
      if chosen.try_add(candidate.rule) { adopt(candidate, edit fates) }
    }
  }

  chosen.drop_idle_rules()
  chosen
}
