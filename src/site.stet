// The site as it stands at one moment, which is all that the reports are worked out from.
import ./address { Address }
import ./chains { Redirects }
import ./traffic { Traffic }

pub data DeadAddress { address: Address, visits: Size }

pub data Site {
  live: Set<Address>,     // where a rule may send visitors
  in_use: Set<Text>,      // the paths that no rule may capture
  failing: Set<Address>,  // the listed pages that would otherwise be dead
  dead: List<DeadAddress>,
  redirects: Redirects,
}

pub fn survey(listed: Set<Address>, reported: Traffic, now: Moment) -> Site {
  claim every page in listed { result.in_use.has(page.path) }
  claim every page in result.live { listed.has(page) }

  var in_use = Set.of(listed.map(page => page.path))
  var dead = List<DeadAddress>(), failing = Set<Address>(), redirects = Redirects()
  for row in reported.records.all() {
    (page, record) = (row.key(), row.value())
    if record.served_at is some(time) and now - time <= traffic.use_lasts { in_use.add(page.path) }

    match record.answer {
      :served => {}
      :moved(target) => redirects[page] = target
      :missing => if record.failed_visits > 0 {
        if listed.has(page) {
          failing.add(page)
        } else {
          dead.push(DeadAddress { address: page, visits: record.failed_visits })
        }
      }
    }
  }

  for row in reported.forms.all() {
    if now - row.value() <= traffic.use_lasts { in_use.add(row.key()) }
  }

  live = listed.filter(page => not redirects.has(page) and not failing.has(page))
  Site { live, in_use, failing, dead, redirects }
}
