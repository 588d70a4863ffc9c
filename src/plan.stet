// A set of rules that's safe to install, and the visits that each of them rescues.
//
// However the rules are searched for, they have to get past `try_add`, and their credit is worked
// out here. So a slip in the search can make the proposals worse, but not unsafe or untrue.
import ./address { Address }
import ./loop_check
import ./rule { Rule }
import ./site { DeadAddress, Site }

// The rules are in the order that they apply: the first that matches an address redirects it.
pub type Plan { pub readonly site: Site, pub readonly rules: List<Rule> }

pub fn Plan.new(take website: Site) -> Plan { Plan { site: website, rules: [] } }

// Adds the rule and returns true, unless it would capture a page or might cause a loop.
pub fn Plan.try_add(edit self, rule: Rule) -> Bool {
  if @site.in_use.any(path => rule.from.matches(path)) { return false }
  var rules = @rules
  rules.insert(
    rules.find_where(other => rule.from.is_narrower_than(other.from)) else rules.size,
    rule,
  )
  if not loop_check.is_loop_free(rules, @site.redirects) { return false }
  @rules = rules
  true
}

// `position` is the rule's place in the plan, and `visits` is the total of what it has `rescued`.
pub data Proposal { rule: Rule, position: Size, visits: Int, rescued: List<DeadAddress> }

// Returns the rules that rescue anything, with the most visits first.
pub fn Plan.proposals(self) -> List<Proposal> {
  var proposals = List<Proposal>()
  for position, rule in @rules {
    rescued = @site.dead.filter(dead => @rescues(position, dead.address))
    if rescued.is_empty() { continue }
    proposals.push(Proposal {
      rule,
      position,
      visits: rescued.sum(dead => Int(dead.visits)),
      rescued,
    })
  }

  proposals.sort_by(proposal => -proposal.visits)
  proposals
}

// An earlier rule that matches takes the address, even if it sends it somewhere dead.
fn Plan.rescues(self, position: Size, page: Address) -> Bool {
  @rules[position].apply(page) is some(target)
    and @site.live.has(target)
    and not @rules[..position].any(earlier => earlier.from.matches(page.path))
}
