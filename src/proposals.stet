// The route that proposes redirect rules.
part proposals_proof

import error
import json { Json }
import server/http { Request, Staff }
import server/verbs { Verbs }
import ./address { Address }
import ./chains { Redirects }
import ./gap { Gap }
import ./installed { Example, ExceptionView, RuleView }
import ./loop_check
import ./plan { Plan, Proposal }
import ./rule { Exception, Rule }
import ./search
import ./site { Site }
import ./state { State, database }

pub fn add_routes(edit router: http.Router<Text>) { router.read("GET /proposals", propose) }

type RuleCount = Int where 1 <= it <= 50
type ExampleCount = Int where 0 <= it <= 1_000
type ExceptionCount = Int where 0 <= it <= 50

data Wanted is http.Query {
  limit: RuleCount = 20,
  examples: ExampleCount = 5,
  exceptions: ExceptionCount = 0,
}

data Proposals is Json { dead_visits: Int, rescued_visits: Int, rules: List<RuleView> }

fn propose(_: Staff<Text>, request: Request, wanted: Wanted) -> Proposals {
  now = Clock.now()
  database.read(request, state => proposals_for(state, wanted, now))
}

fn proposals_for(state: State, wanted: Wanted, now: Moment) -> Proposals {
  claim fails == state.traffic.is_incomplete_at(now)

  if state.traffic.gap is some(gap) and gap.lasts_at(now) {
    fail error.conflict(explain(gap), code: "incomplete")
  }

  website = site.survey(state.live_pages(), state.traffic, now)
  write_out(search.best_plan(website, wanted.limit, wanted.exceptions), wanted.examples)
}

fn explain(gap: Gap) -> error.Sentence {
  match gap {
    :redirect => no_room_for("a redirect", "DELETE /requests")
    :address(until) =>
      no_room_for("a use of a path or a failed visit", "{until}, or DELETE /requests")
    :form(until) => no_room_for("a form", "{until}, or DELETE /requests")
    :partly_forgotten =>
      "the requests are only partly forgotten: wait for DELETE /requests, or call it again"
  }
}

fn no_room_for(unkept: error.Sentence, end: error.Sentence) -> error.Sentence {
  "there was no room to keep {unkept}, so no rule can be shown to be safe until {end}"
}

fn write_out(best: Plan, example_count: ExampleCount) -> Proposals {
  proved require best.has_no_idle_rules()

  claim every rule in result.rules {
    installed.has_one_star(rule.from) and installed.has_one_star(rule.to)
  }

  // No rule captures a path that's in use.
  claim every rule in result.rules {
    every path in best.site.in_use { not rule.captures(path) }
  }

  claim every rule in result.rules {
    if rule.except.is_empty() {
      every path in best.site.other_readings { not rule.captures(path) }
    }
  }

  // Every exception shields a working path, and none covers an address that its rule could rescue.
  claim every rule in result.rules {
    every exception in rule.except {
      (any path in best.site.in_use { rule.shields(exception, path) })
        and every dead in best.site.dead {
          not (installed.is_covered(exception.path, dead.address.path)
            and rule.could_rescue(best.site, dead.address))
        }
    }
  }

  // Each says truly how many working paths it shields, and whether any of them is listed.
  claim every rule in result.rules {
    every exception in rule.except {
      exception.covers == best.site.in_use.count(path => rule.shields(exception, path))
        and (exception.why is :listed)
          == any page in best.site.listed { rule.shields(exception, page.path) }
    }
  }

  claim every rule in result.rules { rule.addresses > rule.except.size }

  // However long a journey is, the rules take only so many turns in it, so they're in no loop.
  // That holds whichever of the doubtful redirects have gone.
  claim every actual: Redirects {
    every journey: List<Address> {
      if loop_check.may_be(actual, best.site.redirects, best.site.doubtful)
          and journey.size > 0
          and installed.is_journey(result.rules, actual, journey) {
        loop_check.rule_hops(actual, journey) <= loop_check.most_rule_hops(journey[0])
      }
    }
  }

  // The orders count up from 1 without a gap, and no two rules have the same.
  claim every rule in result.rules { 1 <= rule.order <= best.rules.size }
  claim every position in 0..best.rules.size {
    result.rules.any(rule => rule.order == position + 1)
  }

  claim every i in 0..result.rules.size {
    every j in 0..i { result.rules[j].order != result.rules[i].order }
  }

  // A rule is credited with just the dead addresses that it rescues, and with their visits.
  claim every rule in result.rules {
    rescued =
      best.site.dead.filter(dead => rule.rescues(result.rules, best.site.live, dead.address))
    rule.addresses == rescued.size and rule.visits == rescued.sum(dead => Int(dead.visits))
  }

  claim every i in 1..result.rules.size { result.rules[i - 1].visits >= result.rules[i].visits }

  // No visit is credited twice: the rules' visits add up to those that any rule rescues.
  claim result.rescued_visits == result.rules.sum(rule => rule.visits)
  claim result.rescued_visits == installed.visits_rescued(result.rules, result.rules, best.site)
  claim result.dead_visits == best.site.dead.sum(dead => Int(dead.visits))
  claim result.rescued_visits <= result.dead_visits

  // Each example is a dead address that the rule rescues, with the live page that it lands on.
  claim every rule in result.rules {
    every example in rule.examples {
      any dead in best.site.dead {
        rule.rescues(result.rules, best.site.live, dead.address) and any target in best.site.live {
          rule.sends(dead.address, target) and example.is_about(dead, target)
        }
      }
    }
  }

  proposals = best.proposals()
  rules = proposals.map(proposal => view(proposal, best.site, example_count))
  proof all_are_shown(rules, proposals, best)
  prove every actual: Redirects {
    every journey: List<Address> {
      if loop_check.may_be(actual, best.site.redirects, best.site.doubtful)
          and journey.size > 0
          and installed.is_journey(rules, actual, journey) {
        loop_check.rule_hops(actual, journey) <= loop_check.most_rule_hops(journey[0])
      }
    }
  } by {
    never_loops(rules, best, actual, journey)
  }

  prove every i in 0..rules.size {
    is_credited(rules[i], rules, best.site) and has_true_examples(rules[i], rules, best.site)
  } by {
    credited_as_planned(rules, best, rules[i], proposals[i])
  }

  prove every i in 0..rules.size { has_true_exceptions(rules[i], best.site) } by {
    excepts_as_planned(rules[i], proposals[i].rule, best.site)
  }

  prove every i in 0..rules.size { spares_working_paths(rules[i], best.site) } by {
    spares_as_planned(rules[i], best, proposals[i].position)
  }

  proof visits_add_up(rules, rules.size, best.site)

  Proposals {
    dead_visits: best.site.dead.sum(dead => Int(dead.visits)),
    rescued_visits: rules.sum(rule => rule.visits),
    rules,
  }
}

fn view(proposal: Proposal, website: Site, example_count: ExampleCount) -> RuleView {
  claim shows(result, proposal)
  claim are_counted(result.except, proposal.rule, website)

  most_visited = proposal.rescued.sorted_by(dead => -dead.visits)
  RuleView {
    from: proposal.rule.from.text(),
    to: proposal.rule.to.text(),
    except: view_exceptions(proposal.rule, website),
    order: proposal.position + 1,
    visits: proposal.visits,
    addresses: proposal.rescued.size,
    examples: most_visited.first_items(example_count).map(dead => {
      target = proposal.rule.apply(dead.address) else panic("a rule matches what it rescues")
      Example { from: dead.address.text(), to: target.text(), visits: dead.visits }
    }),
  }
}

fn view_exceptions(rule: Rule, website: Site) -> List<ExceptionView> {
  claim are_written(result, rule.except)
  claim are_counted(result, rule, website)

  if rule.except.is_empty() { return [] }
  working = website.in_use.filter(path => rule.from.matches(path))
  listed = website.listed.filter(page => rule.from.matches(page.path))
  rule.except
    .map(exception => ExceptionView {
      path: exception.text(),
      covers: working.count(path => exception.covers(path)),
      why: if listed.any(page => exception.covers(page.path)) { :listed } else { :in_use },
    })
    .sorted_by(exception => exception.path[..])
}
