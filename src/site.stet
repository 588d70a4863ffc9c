// The site as it stands at one moment, which is all that the reports are worked out from.
import ./address { Address }
import ./chains { Redirects }
import ./traffic { Traffic }

pub data DeadAddress { address: Address, visits: Size }

pub data Site {
  live: Set<Address>,     // where a rule may send visitors
  in_use: Set<Text>,      // the paths that no rule may capture
  failing: Set<Address>,  // the listed pages that would otherwise be dead
  dead: List<DeadAddress>,
  redirects: Redirects,
}

pub fn survey(listed: Set<Address>, reported: Traffic, now: Moment) -> Site {
  claim every page in listed { result.in_use.has(page.path) }
  claim every page in result.live { listed.has(page) }
  claim every path: Text {
    if reported.was_used_since(path, now - 168h) { result.in_use.has(path) }
  }

  // Nobody is sent to a page that people have missed, unless it has been served since.
  claim every page in result.live {
    if reported.records.row(page) is some(record) {
      record.failed_visits == 0 or record.answer is :served
    }
  }

  var in_use = reported.paths_in_use(now)
  for page in listed { in_use.add(page.path) }

  var dead = List<DeadAddress>(), failing = Set<Address>(), redirects = Redirects()
  for row in reported.records.all() {
    invariant every seen in listed {
      if reported.records.row(seen) is some(known) and not _rest.rows_left().has(seen) {
        known.failed_visits == 0
          or known.answer is :served
          or redirects.has(seen)
          or failing.has(seen)
      }
    }

    (page, record) = (row.key(), row.value())
    match record.answer {
      :served => {}
      :moved(target) => redirects[page] = target
      :missing => if record.failed_visits > 0 {
        if listed.has(page) {
          failing.add(page)
        } else {
          dead.push(DeadAddress { address: page, visits: record.failed_visits })
        }
      }
    }
  }

  live = listed.filter(page => not redirects.has(page) and not failing.has(page))
  Site { live, in_use, failing, dead, redirects }
}
