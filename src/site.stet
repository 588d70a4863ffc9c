// The site as it stands at one moment, which is all that the reports are worked out from.
import ./address { Address }
import ./chains { Redirects }
import ./traffic { Traffic }

pub data DeadAddress { address: Address, visits: Size }

pub data Site {
  listed: Set<Address>,
  live: Set<Address>,         // where a rule may send visitors
  in_use: Set<Text>,          // the working paths, which no rule may capture
  other_readings: Set<Text>,  // nor may it capture these: see `address.other_reading`
  failing: Set<Address>,      // the listed pages that would otherwise be dead
  dead: List<DeadAddress>,
  redirects: Redirects,
  doubtful: Set<Address>,  // those whose redirect may have gone, in a response that wasn't kept
}

pub spec fn is_live(listed: Set<Address>, reported: Traffic, page: Address) -> Bool {
  listed.has(page) and reported.redirect_of(page) is none and not reported.is_missed(page)
}

pub spec fn is_dead(listed: Set<Address>, reported: Traffic, page: Address) -> Bool {
  not listed.has(page) and reported.is_missed(page)
}

spec fn is_doubtful(reported: Traffic, page: Address) -> Bool {
  reported.records.row(page) is some(record) and record.answer is :moved(_) and record.is_doubtful()
}

pub fn survey(take listed: Set<Address>, reported: Traffic, now: Moment) -> Site {
  claim identical(result.listed, old listed)
  claim every page in listed { result.in_use.has(page.path) }
  claim every path: Text {
    if reported.was_used_since(path, now - 168h) { result.in_use.has(path) }
  }

  // The live pages are just those that are listed, and neither redirect nor are failing.
  claim every page: Address { result.live.has(page) == is_live(listed, reported, page) }
  claim every page: Address {
    result.failing.has(page) == (listed.has(page) and reported.is_missed(page))
  }

  // The redirects are just those that were reported.
  claim every page: Address { result.redirects.get(page) == reported.redirect_of(page) }
  claim every page: Address { result.doubtful.has(page) == is_doubtful(reported, page) }

  // Each address that's missed and isn't listed is dead once, with the visits on its record.
  claim every page: Address {
    result.dead.count(dead => dead.address == page) == Int(is_dead(listed, reported, page))
  }

  claim every dead in result.dead { dead.visits == reported.visits_to(dead.address) }

  var in_use = reported.paths_in_use(now)
  for page in listed { in_use.add(page.path) }

  other_readings = Set.of(in_use.filter_map(path => address.other_reading(path))).difference(in_use)

  var dead = List<DeadAddress>(), failing = Set<Address>(), redirects = Redirects()
  var doubtful = Set<Address>()
  for row in reported.records.all() {
    invariant every page: Address {
      is_done = not _rest.rows_left().has(page)
      redirects.get(page) == (if is_done { reported.redirect_of(page) } else { none })
        and doubtful.has(page) == (is_done and is_doubtful(reported, page))
        and failing.has(page) == (is_done and listed.has(page) and reported.is_missed(page))
        and dead.count(it => it.address == page) == Int(is_done and is_dead(listed, reported, page))
    }

    (page, record) = (row.key(), row.value())
    match record.answer {
      :served => {}
      :moved(target) => {
        redirects[page] = target
        if record.is_doubtful() { doubtful.add(page) }
      }
      :missing => if record.failed_visits > 0 {
        if listed.has(page) {
          failing.add(page)
        } else {
          dead.push(DeadAddress { address: page, visits: record.failed_visits })
        }
      }
    }
  }

  live = listed.filter(page => not redirects.has(page) and not failing.has(page))
  Site { listed, live, in_use, other_readings, failing, dead, redirects, doubtful }
}
