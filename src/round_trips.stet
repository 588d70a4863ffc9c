// Spots a rule that would close a loop by itself, quickly enough to ask of every guess.
//
// The plan's own check goes through all the site's redirects. This one only starts from those whose
// visitors the rule would hand to another redirect. What it refuses, the plan would refuse too.
import ./address { Address }
import ./chains { Redirects }
import ./loop_check
import ./path_index { PathIndex }
import ./rule { Rule }

pub type RoundTrips {
  redirects: read Redirects,
  doubtful: read Set<Address>,
  targets: List<read Address>,
  target_index: PathIndex,
  source_index: PathIndex,
}

pub fn RoundTrips.new(redirects: Redirects, doubtful: Set<Address>) -> RoundTrips {
  var sources = List<read Address>(), targets = List<read Address>()
  for source, link in redirects {
    sources.push(source)
    if link is :here(target) { targets.push(target) }
  }

  (target_index, source_index) = (PathIndex.of(targets), PathIndex.of(sources))
  RoundTrips { redirects, doubtful, targets, target_index, source_index }
}

// Returns true if the rule might loop. A loop that takes another rule or a second turn is missed.
pub fn RoundTrips.refuses(self, rule: Rule) -> Bool {
  alone = [rule]
  handed_on = @target_index.fits(rule.from).sent_to(@source_index.fits(rule.to))
  not loop_check.all_settle(alone)
    or handed_on.any(at => not loop_check.ends_from(alone, @redirects, @doubtful, @targets[at]))
}
