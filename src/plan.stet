// A set of rules that's safe to install, and the visits that each of them rescues.
//
// However the rules are searched for, they have to get past `try_add`, and their credit is worked
// out here. So a slip in the search can make the proposals worse, but not unsafe or untrue.
import ./address { Address }
import ./by_path { ByPath }
import ./loop_check
import ./rule { Rule }
import ./site { DeadAddress, Site }

// The rules are in the order that they apply: the first that matches an address redirects it.
pub type Plan { pub readonly site: read Site, pub readonly rules: List<Rule>, by_path: ByPath }
  // No rule captures a page that's in use.
  claim every rule in @rules { spares(rule, @site.in_use) }
  claim every rule in @rules {
    if rule.except.is_empty() { spares(rule, @site.other_readings) }
  }

  claim every rule in @rules { is_justified(rule, @site) }

  // The rules can't loop: see `loop_check.rules_never_loop`.
  claim loop_check.is_safe(@rules, @site.redirects, @site.doubtful)

  // A narrower rule comes before a wider one, which would otherwise take all its addresses.
  claim every later in 0..@rules.size {
    every earlier in 0..later {
      not @rules[later].from.is_narrower_than(@rules[earlier].from)
    }
  }

pub fn Plan.new(website: Site) -> Plan {
  Plan { by_path: ByPath.new(website), site: website, rules: [] }
}

// Adds the rule and returns true, unless it might cause a loop, would capture a page, or has an
// exception that it shouldn't.
pub fn Plan.try_add(edit self, rule: Rule) -> Bool {
  claim result
    == (loop_check.is_safe(old @rules + [rule], @site.redirects, @site.doubtful)
      and (old @by_path).allows(rule)
      and spares(rule, @site.in_use)
      and not captures_another_reading(rule, @site)
      and is_justified(rule, @site))

  claim if result {
    any at in 0..@rules.size { @rules[at] == rule and @rules.without(at) == old @rules }
  } else {
    @rules == old @rules
  }

  claim identical(@site, old @site)

  at = @rules.find_where(other => rule.from.is_narrower_than(other.from)) else @rules.size
  var rules = @rules
  rules.insert(at, rule)

  // Where the rule goes makes no difference to the loop check.
  proof loop_check.fewer_rules_are_safe(rules, @rules + [rule], @site.redirects, @site.doubtful)
  proof loop_check.fewer_rules_are_safe(@rules + [rule], rules, @site.redirects, @site.doubtful)
  if not loop_check.is_loop_free(rules, @site.redirects, @site.doubtful) { return false }
  if not @by_path.allows(rule) { return false }

  // These come last, as they're slow for a rule with exceptions, and seldom refuse one.
  if captures_any(rule, @site.in_use) or captures_another_reading(rule, @site) { return false }
  if not has_fair_exceptions(rule, @site) { return false }
  @by_path.add(rule)
  @rules = rules
  true
}

spec fn spares(rule: Rule, paths: Set<Text>) -> Bool {
  every path in paths { not rule.captures(path) }
}

fn captures_any(rule: Rule, paths: Set<Text>) -> Bool {
  claim result == not spares(rule, paths)

  paths.any(path => rule.matches(path))
}

// An exception holds for every spelling, and so for its own other reading.
fn captures_another_reading(rule: Rule, website: Site) -> Bool {
  claim if rule.except.is_empty() {
    result
      == not (spares(rule, website.other_readings)
        and if rule.from.other_reading() is some(from) {
          other = Rule { ..rule, from }
          spares(other, website.in_use) and spares(other, website.other_readings)
        } else {
          true
        })
  }

  except = rule.except + rule.except.filter_map(exception => exception.other_reading())
  if captures_any(Rule { ..rule, except }, website.other_readings) { return true }
  other = Rule { ..rule, except, from: rule.from.other_reading() else return false }
  captures_any(other, website.in_use) or captures_any(other, website.other_readings)
}

// Each exception shields a working path, and covers no address that the rule could rescue.
pub spec fn is_justified(rule: Rule, website: Site) -> Bool {
  every exception in rule.except {
    (any path in website.in_use { rule.from.fits(path) and exception.holds(path) })
      and every dead in website.dead {
        not (exception.holds(dead.address.path) and could_rescue(rule, website, dead.address))
      }
  }
}

pub spec fn could_rescue(rule: Rule, website: Site, page: Address) -> Bool {
  not website.in_use.has(page.path) and any target in website.live { rule.rewrites(page, target) }
}

fn has_fair_exceptions(rule: Rule, website: Site) -> Bool {
  claim result == is_justified(rule, website)

  if rule.except.is_empty() { return true }
  working = website.in_use.filter(path => rule.from.matches(path))
  if not rule.except.all(it => working.any(path => it.covers(path))) { return false }

  plain = Rule { ..rule, except: [] }
  not website.dead.any(dead => {
    plain.apply(dead.address) is some(target)
      and website.live.has(target)
      and not rule.matches(dead.address.path)
      and not website.in_use.has(dead.address.path)
  })
}

// Drops the idle rules, which rescue no more addresses than they have exceptions. The webmaster
// isn't shown those, so they mustn't take an address from a rule that's shown.
pub fn Plan.drop_idle_rules(edit self) {
  claim @has_no_idle_rules()
  claim identical(@site, old @site)
  claim every dead in @site.dead {
    if (old self).is_rescued(dead.address) { @is_rescued(dead.address) }
  }

  var position = 0
  while position < @rules.size {
    invariant every earlier in 0..position { @is_useful(earlier) }
    invariant every dead in @site.dead {
      if (old self).is_rescued(dead.address) { @is_rescued(dead.address) }
    }

    if @site.dead.count(dead => @rescues(position, dead.address)) > @rules[position].except.size {
      position += 1
    } else {
      proof loop_check.fewer_rules_are_safe(
        @rules.without(position),
        @rules,
        @site.redirects,
        @site.doubtful,
      )
      spec before = self
      _ = @rules.remove(position)
      prove every dead in @site.dead {
        every at in 0..before.rules.size {
          if at != position and before.lands(at, dead.address) {
            @lands(if at < position { at } else { at - 1 }, dead.address)
          }
        }
      }
    }
  }
}

spec fn Plan.is_useful(self, position: Int) -> Bool {
  0 <= position < @rules.size
    and @site.dead.count(dead => @lands(position, dead.address)) > @rules[position].except.size
}

// A rule that isn't idle rescues the address. One with no exceptions can't rescue it and be idle.
spec fn Plan.is_rescued(self, page: Address) -> Bool {
  any position in 0..@rules.size { @lands(position, page) and @is_useful(position) }
}

pub spec fn Plan.has_no_idle_rules(self) -> Bool {
  every position in 0..@rules.size { @is_useful(position) }
}

// `position` is the rule's place in the plan, and `visits` is the total of what it has `rescued`.
pub data Proposal { rule: Rule, position: Size, visits: Int, rescued: List<DeadAddress> }

// Returns the rules that rescue anything, with the most visits first.
pub fn Plan.proposals(self) -> List<Proposal> {
  claim every proposal in result { @is_truthful(proposal) }
  claim every position in 0..@rules.size {
    if @site.dead.any(dead => @lands(position, dead.address)) {
      result.any(proposal => proposal.position == position)
    }
  }

  claim every position: Int { result.count(proposal => proposal.position == position) <= 1 }
  claim every i in 1..result.size { result[i - 1].visits >= result[i].visits }

  var proposals = List<Proposal>()
  for position, rule in @rules {
    invariant every other: Int {
      proposals.count(proposal => proposal.position == other) <= Int(other < position)
    }

    rescued = @site.dead.filter(dead => @rescues(position, dead.address))
    if rescued.is_empty() { continue }
    proposals.push(Proposal {
      rule,
      position,
      visits: rescued.sum(dead => Int(dead.visits)),
      rescued,
    })
  }

  proposals.sort_by(proposal => -proposal.visits)
  proposals
}

pub fn Plan.rescued_visits(self) -> Int { @proposals().sum(proposal => proposal.visits) }

// The rule at `position` is the first to match the address, and sends it to a live page.
pub spec fn Plan.lands(self, position: Int, page: Address) -> Bool {
  0 <= position < @rules.size
    and (every earlier in 0..position { not @rules[earlier].captures(page.path) })
    and any target in @site.live { @rules[position].sends(page, target) }
}

// A proposal claims exactly the dead addresses that its rule rescues, and exactly their visits.
pub spec fn Plan.is_truthful(self, proposal: Proposal) -> Bool {
  proposal.position < @rules.size
    and proposal.rule == @rules[proposal.position]
    and proposal.rescued == @site.dead.filter(dead => @lands(proposal.position, dead.address))
    and proposal.visits == proposal.rescued.sum(dead => Int(dead.visits))
}

// An earlier rule that matches takes the address, even if it sends it somewhere dead.
fn Plan.rescues(self, position: Size, page: Address) -> Bool {
  claim result == @lands(position, page)

  @rules[position].apply(page) is some(target)
    and @site.live.has(target)
    and not @rules[..position].any(earlier => earlier.matches(page.path))
}
