// The proof that rules which pass `is_loop_free` can't keep a visitor going round.
part of loop_check

// The server redirects a visitor from `page` to `next`, by the site's own redirect if it has one.
pub spec fn is_hop(rules: [Rule], redirects: Redirects, page: Address, next: Address) -> Bool {
  if redirects.get(page) is some(link) { return link is :here(target) and target == next }
  any rule in rules { rule.sends(page, next) }
}

// Each address redirects to the one after it.
pub spec fn is_journey(rules: [Rule], redirects: Redirects, journey: [Address]) -> Bool {
  every at in 1..journey.size { is_hop(rules, redirects, journey[at - 1], journey[at]) }
}

// How many of a journey's hops are made by the rules.
pub spec fn rule_hops(redirects: Redirects, journey: [Address]) -> Int {
  if journey.size < 2 { return 0 }
  Int(not redirects.has(journey[0])) + rule_hops(redirects, journey[1..])
}

pub spec fn most_rule_hops(start: Address) -> Int {
  (max_rewrites + 1) * (weight(start.path) + 1) + max_hops
}

// The site really has these redirects: all those on record, except perhaps for some doubtful ones.
pub spec fn may_be(actual: Redirects, redirects: Redirects, doubtful: Set<Address>) -> Bool {
  every page: Address {
    actual.get(page) == redirects.get(page) or (doubtful.has(page) and not actual.has(page))
  }
}

spec fn rules_may_apply(redirects: Redirects, doubtful: Set<Address>, page: Address) -> Bool {
  not redirects.has(page) or doubtful.has(page)
}

// What `is_loop_free` establishes.
pub spec fn is_safe(rules: [Rule], redirects: Redirects, doubtful: Set<Address>) -> Bool {
  must_settle(rules, none, 0, max_rewrites) and every _, link in redirects {
    if link is :here(page)
        and rules_may_apply(redirects, doubtful, page)
        and any rule in rules { rule.captures(page.path) } {
      must_end(rules, redirects, doubtful, page, max_hops)
    }
  }
}

spec fn must_end(
  rules: [Rule],
  redirects: Redirects,
  doubtful: Set<Address>,
  page: Address,
  hops: Int,
) -> Bool {
  every next: Address {
    by_rule = rules_may_apply(redirects, doubtful, page)
      and any rule in rules { rule.sends(page, next) }
    if by_rule or (redirects.get(page) is some(:here(target)) and target == next) {
      (not by_rule or address.is_tidy(next.path))
        and hops > 0
        and must_end(rules, redirects, doubtful, next, hops - 1)
    }
  }
}

spec fn must_settle(rules: [Rule], known: Pattern?, growth: Int, steps: Int) -> Bool {
  every rule in rules {
    if growth + growth_of(rule) >= 0 and may_match(known, rule) {
      steps > 0
        and must_settle(rules, known_after(known, rule), growth + growth_of(rule), steps - 1)
    }
  }
}

// However long a journey is, the rules take only so many turns in it. A loop that a rule was part
// of would give journeys with any number, and so would a path that grew for ever.
pub proof fn rules_never_loop(
  rules: [Rule],
  redirects: Redirects,
  doubtful: Set<Address>,
  actual: Redirects,
  journey: [Address],
) {
  require is_safe(rules, redirects, doubtful), may_be(actual, redirects, doubtful)
  require journey.size > 0, is_journey(rules, actual, journey)

  claim rule_hops(actual, journey) <= most_rule_hops(journey[0])

  prove every page: Address {
    if must_end(rules, redirects, doubtful, page, max_hops) {
      must_end(rules, actual, Set(), page, max_hops)
    }
  } by {
    ends_without_doubts(rules, redirects, doubtful, actual, page, max_hops)
  }

  while_rewriting(rules, actual, journey, none, 0, max_rewrites)
}

proof fn ends_without_doubts(
  rules: [Rule],
  redirects: Redirects,
  doubtful: Set<Address>,
  actual: Redirects,
  page: Address,
  hops: Int,
) {
  require may_be(actual, redirects, doubtful)

  claim if must_end(rules, redirects, doubtful, page, hops) {
    must_end(rules, actual, Set(), page, hops)
  }

  if hops <= 0 { return }
  prove every next: Address {
    if must_end(rules, redirects, doubtful, next, hops - 1) {
      must_end(rules, actual, Set(), next, hops - 1)
    }
  } by {
    ends_without_doubts(rules, redirects, doubtful, actual, next, hops - 1)
  }
}

spec fn is_known(known: Pattern?, path: [u8]) -> Bool {
  if known is some(pattern) {
    path.starts_with(pattern.folder) and path.ends_with(pattern.ending)
  } else {
    true
  }
}

// Until a journey meets one of the site's own redirects, it keeps getting lighter.
proof fn while_rewriting(
  rules: [Rule],
  redirects: Redirects,
  journey: [Address],
  known: Pattern?,
  growth: Int,
  steps: Int,
) {
  require is_safe(rules, redirects, Set()), journey.size > 0, is_journey(rules, redirects, journey)
  require must_settle(rules, known, growth, steps), is_known(known, journey[0].path)
  require steps >= 0, growth <= weight(journey[0].path)

  claim rule_hops(redirects, journey)
    <= (max_rewrites + 1) * (weight(journey[0].path) - growth) + steps + 1 + max_hops

  if journey.size < 2 { return }
  if redirects.has(journey[0]) {
    after_a_redirect(rules, redirects, journey)
    return
  }

  rule = rules.first_where(rule => rule.sends(journey[0], journey[1])) else return
  one_rewrite(rule, known, journey[0], journey[1])
  grown = growth + growth_of(rule)
  if grown < 0 {
    while_rewriting(rules, redirects, journey[1..], none, 0, max_rewrites)
  } else {
    while_rewriting(rules, redirects, journey[1..], known_after(known, rule), grown, steps - 1)
  }
}

// What's worked out about patterns is true of each address.
proof fn one_rewrite(rule: Rule, known: Pattern?, page: Address, next: Address) {
  require rule.sends(page, next), is_known(known, page.path)

  claim may_match(known, rule)
  claim is_known(known_after(known, rule), next.path)
  claim weight(next.path) == weight(page.path) + growth_of(rule)
}

proof fn after_a_redirect(rules: [Rule], redirects: Redirects, journey: [Address]) {
  require is_safe(rules, redirects, Set()), journey.size > 0, is_journey(rules, redirects, journey)
  require redirects.has(journey[0])

  claim rule_hops(redirects, journey) <= max_hops

  if journey.size < 2 { return }
  if redirects.has(journey[1]) {
    after_a_redirect(rules, redirects, journey[1..])
  } else {
    near_the_end(rules, redirects, journey[1..], max_hops)
  }
}

proof fn near_the_end(rules: [Rule], redirects: Redirects, journey: [Address], hops: Int) {
  require journey.size > 0, is_journey(rules, redirects, journey)
  require hops >= 0, must_end(rules, redirects, Set(), journey[0], hops)

  claim rule_hops(redirects, journey) <= hops

  if journey.size >= 2 { near_the_end(rules, redirects, journey[1..], hops - 1) }
}

// The check doesn't just refuse. It passes any rules whose results no rule could match, going by
// their folders or their endings, if none matches where one of the site's own redirects ends.
pub proof fn unrelated_rules_are_safe(rules: [Rule], redirects: Redirects, doubtful: Set<Address>) {
  require every first in rules {
    every second in rules { are_apart(first.to, second.from) }
  }

  require every _, link in redirects {
    if link is :here(page) and rules_may_apply(redirects, doubtful, page) {
      every rule in rules { not rule.captures(page.path) }
    }
  }

  claim is_safe(rules, redirects, doubtful)
}

spec fn are_apart(a: Pattern, b: Pattern) -> Bool {
  not (a.folder.starts_with(b.folder) or b.folder.starts_with(a.folder))
    or not (a.ending.ends_with(b.ending) or b.ending.ends_with(a.ending))
}

// Rules that pass the check still do in any order, and with any of them left out.
pub proof fn fewer_rules_are_safe(
  some_rules: [Rule],
  rules: [Rule],
  redirects: Redirects,
  doubtful: Set<Address>,
) {
  require every rule in some_rules { rules.has(rule) }

  claim if is_safe(rules, redirects, doubtful) { is_safe(some_rules, redirects, doubtful) }

  fewer_rules_settle(some_rules, rules, none, 0, max_rewrites)
  prove every page: Address {
    if must_end(rules, redirects, doubtful, page, max_hops) {
      must_end(some_rules, redirects, doubtful, page, max_hops)
    }
  } by {
    fewer_rules_end(some_rules, rules, redirects, doubtful, page, max_hops)
  }
}

proof fn fewer_rules_settle(
  some_rules: [Rule],
  rules: [Rule],
  known: Pattern?,
  growth: Int,
  steps: Int,
) {
  require every rule in some_rules { rules.has(rule) }

  claim if must_settle(rules, known, growth, steps) {
    must_settle(some_rules, known, growth, steps)
  }

  if steps <= 0 { return }
  prove every rule in some_rules {
    if must_settle(rules, known_after(known, rule), growth + growth_of(rule), steps - 1) {
      must_settle(some_rules, known_after(known, rule), growth + growth_of(rule), steps - 1)
    }
  } by {
    fewer_rules_settle(
      some_rules,
      rules,
      known_after(known, rule),
      growth + growth_of(rule),
      steps - 1,
    )
  }
}

proof fn fewer_rules_end(
  some_rules: [Rule],
  rules: [Rule],
  redirects: Redirects,
  doubtful: Set<Address>,
  page: Address,
  hops: Int,
) {
  require every rule in some_rules { rules.has(rule) }

  claim if must_end(rules, redirects, doubtful, page, hops) {
    must_end(some_rules, redirects, doubtful, page, hops)
  }

  if hops <= 0 { return }
  prove every next: Address {
    if must_end(rules, redirects, doubtful, next, hops - 1) {
      must_end(some_rules, redirects, doubtful, next, hops - 1)
    }
  } by {
    fewer_rules_end(some_rules, rules, redirects, doubtful, next, hops - 1)
  }
}
