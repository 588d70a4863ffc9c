// The routes that take the web servers' logs.
import json { Json }
import settings
import server/http { Request, Response, SignedIn, Staff }
import server/verbs { Verbs }
import ./hit { Line }
import ./links { Hosts }
import ./state { database }
import ./traffic { Totals }

const max_batch = 2_000

pub fn add_routes(edit router: http.Router<Text>) {
  router.with(http.Options { max_body: 16 << 20, cpu: 10s }, group => {
    group.write("POST /requests", add_batch)
    group.write("DELETE /requests", forget_all)
  })

  router.read("GET /totals", show_totals)
}

type Lines = List<Line> where it.size <= max_batch, "can have at most 2,000 requests"
data Batch is Json { requests: Lines }

// `unreadable` has the positions of the lines that couldn't be read.
data Receipt is Json { accepted: Int, unreadable: List<Int> }

// Anyone on the internet can put a bad URL in a log, so one doesn't refuse the rest of its batch.
fn add_batch(caller: SignedIn<Text>, request: Request, batch: Batch) -> Response {
  hosts = settings.Given<Hosts>.get()
  hits = request.compute(() => batch.requests.map(line => hit.read(hosts, line)))
  var unreadable = List<Int>()
  for index, line in hits {
    if line is none { unreadable.push(index) }
  }

  database.write(request, caller, (state, tx) => {
    state.add_batch(hits, tx.now, max_expired: max_batch)
    http.json_of(200, Receipt { accepted: hits.size - unreadable.size, unreadable })
  })
}

fn show_totals(_: Staff<Text>) -> Totals { database.state().traffic.totals }

// Each change removes a part, so that the web servers' batches aren't kept waiting. Those that
// arrive before the last change are forgotten too.
fn forget_all(caller: Staff<Text>) {
  while not database.change(caller, (state, _) => state.traffic.forget_some(5_000)) {}
}
