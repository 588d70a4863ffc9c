// Has each dead address suggest the rules that would send it to the pages that it's like.
import ./lookalikes { closeness, rules_between }
import ./path_parts { patterns_of }
import ./rule { Pattern }
import ./site { DeadAddress, Site }
import ./site_index { SiteIndex }

// A rule whose `from` fits a working path needs exceptions. Each kind is gathered with a budget of
// its own, so that allowing exceptions can't cost a plain rule.
pub type Kind = plain | excepting

pub data Support { visits: Int = 0, is_clear: Bool = false }

// Where the dead addresses suggest that a rule from one pattern goes.
pub type Destinations = Map<Pattern, Support>

// What's left to spend on one kind of rule.
pub data Budget {
  // Each dead address can suggest hundreds of rules, so this bounds the memory and the time that
  // they take.
  suggested_bytes: Int = 1 << 30,
  // Throwing out a guess takes no memory, but may compare many names. Only a full site whose names
  // are long runs out of these, and no clear guess is affected.
  compared_bytes: Int = 1 << 34,
}

const bytes_per_suggestion = 300  // apart from its paths
const bytes_per_comparison = 40   // apart from its names

// Returns the destinations for each pattern that a rule of this kind could start from. The most
// visited addresses suggest theirs first, until the budget runs out.
pub fn gather(
  website: Site,
  index: SiteIndex,
  kind: Kind,
  budget: Budget = Budget {},
) -> Map<Pattern, Destinations> {
  var gathering = Gathering { index, kind, budget }
  for dead in website.dead.sorted_by(dead => -dead.visits) {
    if gathering.budget.suggested_bytes <= 0 { break }
    if not website.in_use.has(dead.address.path) { gathering.add_address(dead) }
  }

  gathering.found
}

type Gathering {
  index: read SiteIndex,
  kind: Kind,
  budget: Budget,
  found: Map<Pattern, Destinations> = Map(),
}

// A guess that a dead path has become a live one. It `is_clear` if no other lookalike is as close.
data Guess { dead: Str, live: Str, visits: Int, is_clear: Bool }

fn kind_of(from: Pattern, index: SiteIndex) -> Kind {
  if index.working.fits(from).is_empty() { :plain } else { :excepting }
}

fn Gathering.add_address(edit self, dead: DeadAddress) {
  alike = @index.lookalikes.of(dead.address)
  if alike.is_empty() { return }
  path = dead.address.path
  starts = patterns_of(path).filter(from => kind_of(from, @index) == @kind)
  scores = alike.map(live => closeness(path, live))
  for at, live in alike {
    is_clear = scores.count(score => score >= scores[at]) == 1
    @add_guess(Guess { dead: path, live, visits: dead.visits, is_clear }, starts)
  }
}

// Adds the guess's rules that have enough evidence. This is where both budgets are spent.
fn Gathering.add_guess(edit self, guess: Guess, starts: [Pattern]) {
  rules = rules_between(guess.dead, guess.live, starts, (from, to) => {
    :too_little(compared_bytes) = @evidence_for(guess, from, to) else return true
    @budget.compared_bytes -= compared_bytes
    false
  })

  for rule in rules {
    @budget.suggested_bytes -= bytes_per_suggestion + guess.dead.size + guess.live.size
    edit support = @found.get_or_insert(rule.from, Map()).get_or_insert(rule.to, Support {})
    support.visits += guess.visits
    if guess.is_clear { support.is_clear = true }
  }
}

// `compared_bytes` is what it took to find that there's too little.
type Evidence = enough | too_little(compared_bytes: Int)

// A rule has to rescue a second address if the first could as well have gone elsewhere, or if it
// needs an exception.
fn Gathering.evidence_for(self, guess: Guess, from: Pattern, to: Pattern) -> Evidence {
  if guess.is_clear and @kind is :plain { return :enough }
  if @found.get(from) is some(destinations) and destinations.has(to) { return :enough }
  if not guess.is_clear and @budget.compared_bytes <= 0 { return :too_little(0) }

  (dead, live) = (@index.dead.fits(from), @index.live.fits(to))
  if dead.sent_to(live, limit: 2).size == 2 { return :enough }
  name_size = guess.dead.size - from.folder.size
  :too_little(min(dead.size(), live.size()) * (bytes_per_comparison + name_size))
}
