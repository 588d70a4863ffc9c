// Chooses rules one at a time, taking whichever adds the most rescued visits to those before it.
import ./candidates { Candidate }
import ./plan { Plan }
import ./rule { Pattern }
import ./site { DeadAddress, Site }

// What the rules that have been chosen do with a dead address. They're numbered as they're chosen.
data Fate { matched_by: Frozen<Pattern>? = none, rescued_by: Size? = none }

fn Fate.yields_to(self, pattern: Pattern) -> Bool {
  pattern.is_narrower_than(@matched_by else return true)
}

// Returns whether the candidate would be the first to match an address that its `from` fits.
fn takes(candidate: Candidate, dead: DeadAddress, fate: Fate) -> Bool {
  fate.yields_to(candidate.rule.from) and not candidate.rule.excepts(dead.address.path)
}

// A narrower rule takes addresses from a wider one, so it may lose visits as well as win them.
fn gain_of(candidate: Candidate, dead: [DeadAddress], fates: [Fate]) -> Int {
  var gain = 0
  for position in candidate.rescued {
    if fates[position].yields_to(candidate.rule.from) { gain += dead[position].visits }
  }

  if gain == 0 { return 0 }
  for position in candidate.matched {
    if fates[position].rescued_by is not none
        and takes(candidate, dead[position], fates[position]) {
      gain -= dead[position].visits
    }
  }

  gain
}

data Credit { addresses: Int, exceptions: Int }

// Returns the chosen rules' credits as they'd be with the candidate, and then its own.
fn credits_with(
  candidate: Candidate,
  dead: [DeadAddress],
  fates: [Fate],
  take credits: List<Credit>,
) -> List<Credit> {
  for position in candidate.matched {
    loser = fates[position].rescued_by else continue
    if takes(candidate, dead[position], fates[position]) { credits[loser].addresses -= 1 }
  }

  won = candidate.rescued.count(position => fates[position].yields_to(candidate.rule.from))
  credits.push(Credit { addresses: won, exceptions: candidate.rule.except.size })
  credits
}

fn adopt(candidate: Candidate, number: Size, dead: [DeadAddress], edit fates: [Fate]) {
  pattern = Frozen.of(candidate.rule.from)
  won = candidate.rescued.filter(position => fates[position].yields_to(pattern))
  for position in candidate.matched {
    if takes(candidate, dead[position], fates[position]) {
      fates[position] = Fate { matched_by: pattern }
    }
  }

  for position in won { fates[position].rescued_by = number }
}

// Between rules that gain as much, one with fewer exceptions is better, then a clear one, and then
// a wider one.
fn preference(candidate: Candidate) -> (Int, Bool, Int, Int) {
  from = candidate.rule.from
  (candidate.rule.except.size, not candidate.is_clear, from.folder.size, from.ending.size)
}

// A candidate's gain when it was last worked out, and its place in the order of preference.
data Bid { gain: Int, place: Size }

fn outbids(a: Bid, b: Bid) -> Bool { a.gain > b.gain or (a.gain == b.gain and a.place < b.place) }

// Trying a rule goes through the other rules, the site's redirects and, more quickly, the paths in
// use. There can be a million rules to refuse, so this bounds the time that they take together.
fn max_tries(website: Site) -> Int {
  paths = website.in_use.size + website.other_readings.size
  20_000_000 / (1_000 + website.redirects.size + paths / 10)
}

pub fn best_plan(website: Site, max_rules: Int, max_exceptions: Int = 0) -> Plan {
  claim identical(result.site, website)
  claim result.has_no_idle_rules()
  claim choose.calls.size <= if max_exceptions > 0 { 2 } else { 1 }

  var options = candidates.find(website, max_exceptions)
  options.sort_with((a, b) => {
    if preference(a) != preference(b) { return preference(a) < preference(b) }
    if a.rule.from != b.rule.from { a.rule.from < b.rule.from } else { a.rule.to < b.rule.to }
  })

  // A wide rule with exceptions can crowd out narrower ones that would have done better together.
  plain_count = options.partition_point(candidate => candidate.rule.except.is_empty())
  plain = choose(website, options[..plain_count], max_rules)
  if max_exceptions <= 0 or plain_count == options.size { return plain }
  excepting = choose(website, options, max_rules)
  if excepting.rescued_visits() >= plain.rescued_visits() { excepting } else { plain }
}

// The options are in order of preference.
fn choose(website: Site, options: [Candidate], max_rules: Int) -> Plan {
  from website
  claim identical(result.site, website)
  claim result.has_no_idle_rules()
  claim Plan.try_add.calls.size <= max_tries(website)

  var tries_left = max_tries(website), credits = List<Credit>()
  var chosen = Plan.new(website), fates = List.filled(website.dead.size, Fate {})
  var bids = Heap<Bid>()
  for place, candidate in options {
    bids.push(Bid { gain: gain_of(candidate, website.dead, fates), place }, outbids)
  }

  // Gains seldom rise as rules are chosen, so only the top bid is brought up to date.
  while chosen.rules.size < max_rules and tries_left > 0 and bids.pop(outbids) is some(bid) {
    invariant Plan.try_add.calls.size + tries_left == max_tries(website)

    candidate = options[bid.place]
    gain = gain_of(candidate, website.dead, fates)
    if gain <= 0 { continue }
    if gain < bid.gain {
      bids.push(Bid { ..bid, gain }, outbids)
      continue
    }

    // A rule with too few addresses for its exceptions would be dropped, and their visits with it.
    after = credits_with(candidate, website.dead, fates, credits)
    if after.any(it => it.exceptions > 0 and it.addresses <= it.exceptions) { continue }
    tries_left -= 1
    if chosen.try_add(candidate.rule) {
      adopt(candidate, credits.size, website.dead, edit fates)
      credits = after
    }
  }

  chosen.drop_idle_rules()
  chosen
}
