// Gathers the rules that are worth considering, and what each would do by itself.
import ./lookalikes { Lookalikes, closeness, rules_between }
import ./path_parts { patterns_of }
import ./rule { Pattern, Rule }
import ./site { Site }

// Only one rule can start from a pattern, so only its best supported destinations are tried.
const max_destinations = 8

// Each dead address can suggest hundreds of rules, so this bounds the memory and the time that they
// take. The most visited addresses suggest theirs first.
const max_suggested_bytes = 1 << 30
const bytes_per_suggestion = 300  // apart from its paths

// `matched` and `rescued` are positions in the site's dead addresses. The rule `is_clear` if for
// some address, it leads to the one page that's closer than any other.
pub data Candidate { rule: Rule, is_clear: Bool, matched: Frozen<List<Size>>, rescued: List<Size> }

data Support { visits: Int = 0, is_clear: Bool = false }

// For each pattern that a rule could start from, where the dead addresses suggest that it goes.
type Suggestions = Map<Pattern, Map<Pattern, Support>>

pub fn find(website: Site) -> List<Candidate> {
  suggestions = suggest(website, max_suggested_bytes)
  var matches = Map<Pattern, List<Size>>()
  for position, dead in website.dead {
    for pattern in patterns_of(dead.address.path) {
      if suggestions.has(pattern) { matches.get_or_insert(pattern, []).push(position) }
    }
  }

  var found = List<Candidate>()
  for from, positions in matches {
    matched = Frozen.of(positions)
    destinations = suggestions[from].entry_list().sorted_by(entry => -entry.value.visits)
    for entry in destinations.first_items(max_destinations) {
      rule = Rule { from, to: entry.key }
      rescued = positions.filter(position => {
        rule.apply(website.dead[position].address) is some(target) and website.live.has(target)
      })

      // One address that could as well have gone elsewhere is no evidence.
      is_clear = entry.value.is_clear
      if is_clear or rescued.size > 1 { found.push(Candidate { rule, is_clear, matched, rescued }) }
    }
  }

  found
}

fn suggest(website: Site, max_bytes: Int) -> Suggestions {
  index = Lookalikes.new(website.live)
  var suggestions = Suggestions(), bytes = 0
  for dead in website.dead.sorted_by(dead => -dead.visits) {
    if bytes >= max_bytes { break }
    alike = index.of(dead.address)
    scores = alike.map(path => closeness(dead.address.path, path))
    for at, path in alike {
      is_clear = scores.count(score => score >= scores[at]) == 1
      for rule in rules_between(dead.address.path, path) {
        bytes += bytes_per_suggestion + dead.address.path.size + path.size
        edit support =
          suggestions.get_or_insert(rule.from, Map()).get_or_insert(rule.to, Support {})
        support.visits += dead.visits
        if is_clear { support.is_clear = true }
      }
    }
  }

  // A set of all the patterns that would capture something could take gigabytes.
  for path in website.in_use {
    for pattern in patterns_of(path) { _ = suggestions.swap_remove(pattern) }
  }

  for path in website.other_readings {
    for pattern in patterns_of(path) { _ = suggestions.swap_remove(pattern) }
  }

  suggestions
}
