// The routes that list the addresses where visits have failed, and clear a folder of them.
import json { Json }
import server/http { Request, Staff }
import server/verbs { Verbs }
import ./address { Address }
import ./hit { Answer }
import ./state { State, database }
import ./tallies { Tally }
import ./traffic { Cleared }

pub fn add_routes(edit router: http.Router<Text>) {
  router.read("GET /failures", list)
  router.write("DELETE /failures", clear)
}

const tallies_shown = 5

type PageSize = Int where 1 <= it <= 1_000
data Wanted is http.Query { offset: Size = 0, limit: PageSize = 50 }

// A listed page that fails is either wrongly listed, or is asked for in a spelling that the web
// server doesn't know.
type Standing = dead | listed | served | redirected

fn standing(answer: Answer, is_listed: Bool) -> Standing {
  match answer {
    :served => :served
    :moved(_) => :redirected
    :missing => if is_listed { :listed } else { :dead }
  }
}

data Failure {
  address: Text,
  visits: Int,
  now: Standing,
  referrers: List<Tally>,
  spellings: List<Tally>,
}

data Failures is Json { total: Int, failures: List<Failure> }

fn list(_: Staff<Text>, request: Request, wanted: Wanted) -> Failures {
  database.read(request, state => most_visited(state, wanted))
}

fn most_visited(state: State, wanted: Wanted) -> Failures {
  var failed = List<(Address, Int, Answer)>()
  for row in state.traffic.records.all() {
    record = row.value()
    if record.failed_visits > 0 {
      failed.push((row.key(), record.failed_visits, record.answer))
    }
  }

  failed.sort_by_int(((_, visits, _)) => -visits)
  live = state.live_pages()
  shown = failed[min(wanted.offset, failed.size)..].first_items(wanted.limit)
  failures = shown.map(((page, visits, answer)) => Failure {
    address: page.text(),
    visits,
    now: standing(answer, live.has(page)),
    referrers: state.traffic.referrers.commonest(page, tallies_shown),
    spellings: state.traffic.spellings.commonest(page, tallies_shown),
  })

  Failures { total: failed.size, failures }
}

type Folder = Text
  where it.starts_with("/") and it.ends_with("/") and not it.has('?'),
    "must begin and end with /, and have no ?"

data ToClear is http.Query { folder: Folder }

// With their index entries, these stay under the 10,000 rows that the store asks for.
const rows_per_change = 2_000

// Each change clears a part, so that the web servers' batches aren't kept waiting. None goes back
// over an address, so one that fails again meanwhile isn't counted twice.
fn clear(caller: Staff<Text>, wanted: ToClear) -> Cleared {
  var total = Cleared {}, first = Address { path: wanted.folder }
  loop {
    (cleared, next) = database.change(caller, (state, _) => {
      state.traffic.clear_some(wanted.folder, first, rows_per_change)
    })

    total.addresses += cleared.addresses
    total.visits += cleared.visits
    first = next else return total
  }
}
