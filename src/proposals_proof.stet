// The proof that the rules do the same once they're written out and installed as in their plan.
part of proposals

spec fn spells(shown: RuleView, rule: Rule) -> Bool {
  installed.has_one_star(shown.from)
    and installed.has_one_star(shown.to)
    and installed.before_star(shown.from) == rule.from.folder.bytes
    and installed.after_star(shown.from) == rule.from.ending.bytes
    and installed.before_star(shown.to) == rule.to.folder.bytes
    and installed.after_star(shown.to) == rule.to.ending.bytes
    and are_written(shown.except, rule.except)
}

spec fn is_written(shown: ExceptionView, exception: Exception) -> Bool {
  every path: [u8] {
    installed.is_covered(shown.path, path) == exception.holds(path)
  }
}

spec fn are_written(shown: [ExceptionView], except: [Exception]) -> Bool {
  shown.size == except.size
    and (every it in shown {
      any exception in except { is_written(it, exception) }
    })
    and every exception in except {
      any it in shown { is_written(it, exception) }
    }
}

spec fn are_counted(shown: [ExceptionView], rule: Rule, website: Site) -> Bool {
  every it in shown {
    it.covers == website.in_use.count(
      path => rule.from.fits(path) and installed.is_covered(it.path, path)
    )
      and (it.why is :listed) == any page in website.listed {
        rule.from.fits(page.path) and installed.is_covered(it.path, page.path)
      }
  }
}

proof fn matches_as_planned(shown: RuleView, rule: Rule, page: Address) {
  require spells(shown, rule)

  claim shown.fits(page.path) == rule.from.fits(page.path)
  claim shown.captures(page.path) == rule.captures(page.path)
  claim every target: Address { shown.rewrites(page, target) == rule.rewrites(page, target) }
}

spec fn spares_working_paths(shown: RuleView, website: Site) -> Bool {
  (every path in website.in_use { not shown.captures(path) })
    and if shown.except.is_empty() {
      every path in website.other_readings { not shown.captures(path) }
    }
}

proof fn spares_as_planned(shown: RuleView, best: Plan, position: Int) {
  require 0 <= position < best.rules.size, spells(shown, best.rules[position])

  claim spares_working_paths(shown, best.site)
}

spec fn has_true_exceptions(shown: RuleView, website: Site) -> Bool {
  every exception in shown.except {
    (any path in website.in_use { shown.shields(exception, path) })
      and (every dead in website.dead {
        not (installed.is_covered(exception.path, dead.address.path)
          and shown.could_rescue(website, dead.address))
      })
      and exception.covers == website.in_use.count(path => shown.shields(exception, path))
      and (exception.why is :listed)
        == any page in website.listed { shown.shields(exception, page.path) }
  }
}

proof fn excepts_as_planned(shown: RuleView, rule: Rule, website: Site) {
  require spells(shown, rule),
    plan.is_justified(rule, website),
    are_counted(shown.except, rule, website)

  claim has_true_exceptions(shown, website)

  prove every path: Text { shown.fits(path) == rule.from.fits(path) }
  prove every dead in website.dead {
    shown.could_rescue(website, dead.address) == plan.could_rescue(rule, website, dead.address)
  }
}

spec fn shows(shown: RuleView, proposal: Proposal) -> Bool {
  spells(shown, proposal.rule)
    and shown.order == proposal.position + 1
    and shown.visits == proposal.visits
    and shown.addresses == proposal.rescued.size
    and every example in shown.examples {
      any dead in proposal.rescued {
        any target: Address {
          proposal.rule.sends(dead.address, target) and example.is_about(dead, target)
        }
      }
    }
}

// The rules that are shown are all those of the plan, and their orders are their places in it.
spec fn is_plan(rules: [RuleView], best: Plan) -> Bool {
  (every shown in rules {
    1 <= shown.order <= best.rules.size and spells(shown, best.rules[shown.order - 1])
  }) and every position in 0..best.rules.size { rules.any(shown => shown.order == position + 1) }
}

proof fn never_loops(rules: [RuleView], best: Plan, actual: Redirects, journey: [Address]) {
  require is_plan(rules, best), journey.size > 0
  require loop_check.may_be(actual, best.site.redirects, best.site.doubtful)
  require installed.is_journey(rules, actual, journey)

  claim loop_check.rule_hops(actual, journey) <= loop_check.most_rule_hops(journey[0])

  prove every shown in rules {
    every at in 1..journey.size {
      shown.sends(journey[at - 1], journey[at])
        == best.rules[shown.order - 1].sends(journey[at - 1], journey[at])
    }
  } by {
    matches_as_planned(shown, best.rules[shown.order - 1], journey[at - 1])
  }

  loop_check.rules_never_loop(best.rules, best.site.redirects, best.site.doubtful, actual, journey)
}

proof fn rescues_as_planned(rules: [RuleView], best: Plan, shown: RuleView, page: Address) {
  require is_plan(rules, best), rules.has(shown)

  claim shown.rescues(rules, best.site.live, page) == best.lands(shown.order - 1, page)

  prove every other in rules {
    other.captures(page.path) == best.rules[other.order - 1].captures(page.path)
  } by {
    matches_as_planned(other, best.rules[other.order - 1], page)
  }

  prove every target in best.site.live {
    shown.sends(page, target) == best.rules[shown.order - 1].sends(page, target)
  }
}

proof fn all_are_shown(rules: [RuleView], proposals: [Proposal], best: Plan) {
  require best.has_no_idle_rules(), rules.size == proposals.size
  require every i in 0..rules.size {
    shows(rules[i], proposals[i]) and best.is_truthful(proposals[i])
  }

  require every position in 0..best.rules.size { proposals.any(it => it.position == position) }
  require every position: Int { proposals.count(it => it.position == position) <= 1 }

  claim is_plan(rules, best)
  claim every i in 0..rules.size {
    every j in 0..i { rules[j].order != rules[i].order }
  }

  prove every i in 0..proposals.size {
    every j in 0..i { proposals[j].position != proposals[i].position }
  } by {
    counted_twice(proposals, j, i, proposals[i].position)
  }
}

proof fn counted_twice(proposals: [Proposal], j: Int, i: Int, position: Int) {
  require 0 <= j < i < proposals.size

  claim if proposals[j].position == position and proposals[i].position == position {
    proposals.count(it => it.position == position) >= 2
  }
}

spec fn is_credited(shown: RuleView, rules: [RuleView], website: Site) -> Bool {
  rescued = website.dead.filter(dead => shown.rescues(rules, website.live, dead.address))
  shown.addresses == rescued.size and shown.visits == rescued.sum(dead => Int(dead.visits))
}

spec fn has_true_examples(shown: RuleView, rules: [RuleView], website: Site) -> Bool {
  every example in shown.examples {
    any dead in website.dead {
      shown.rescues(rules, website.live, dead.address) and any target in website.live {
        shown.sends(dead.address, target) and example.is_about(dead, target)
      }
    }
  }
}

proof fn credited_as_planned(rules: [RuleView], best: Plan, shown: RuleView, proposal: Proposal) {
  require is_plan(rules, best), rules.has(shown), shows(shown, proposal), best.is_truthful(proposal)

  claim is_credited(shown, rules, best.site)
  claim has_true_examples(shown, rules, best.site)

  prove every dead in best.site.dead {
    shown.rescues(rules, best.site.live, dead.address)
      == best.lands(proposal.position, dead.address)
  } by {
    rescues_as_planned(rules, best, shown, dead.address)
  }

  prove proposal.rescued
    == best.site.dead.filter(dead => shown.rescues(rules, best.site.live, dead.address))
}

// Only the first rule that matches an address can rescue it, so no two rules' visits overlap.
proof fn visits_add_up(rules: [RuleView], count: Int, website: Site) {
  require 0 <= count <= rules.size
  require every shown in rules { is_credited(shown, rules, website) }
  require every i in 0..rules.size {
    every j in 0..i { rules[j].order != rules[i].order }
  }

  claim rules[..count].sum(rule => rule.visits)
    == installed.visits_rescued(rules[..count], rules, website)

  if count == 0 { return }
  visits_add_up(rules, count - 1, website)
  last = rules[count - 1]
  prove every dead in website.dead {
    was_rescued = rules[..count - 1].any(rule => rule.rescues(rules, website.live, dead.address))
    is_rescued = rules[..count].any(rule => rule.rescues(rules, website.live, dead.address))
    Int(is_rescued) == Int(was_rescued) + Int(last.rescues(rules, website.live, dead.address))
  }
}
