// The stored data.
import server/saved_state
import server/store
import ./address { Address }
import ./traffic { Traffic }

pub type State {
  // The list is replaced in one change, which a row for each page would make too long.
  page_chunks: store.Table<Int, PageChunk> = store.Table(),
  pub traffic: Traffic = Traffic.new(),
}

pub State is store.Tables

pub State is saved_state.Stored {
  fn rules(before: State, after: State, edit tx: saved_state.Tx) {
    by_address = after.traffic.records.total_change(before.traffic.records, traffic.visits_of)
    in_total = after.traffic.totals.failed_visits - before.traffic.totals.failed_visits
    tx.guard_rule("each failed visit is counted at exactly one address", by_address == in_total)
    if not tx.skips_proof {
      proved require if before.traffic.adds_up() { after.traffic.adds_up() }
    }
  }
}

pub proof fn new_state_adds_up() { claim State {}.traffic.adds_up() }

pub const database = saved_state.Database<State>.new()

data PageChunk { pages: List<Address> }

// Even with the longest addresses, this keeps a row under the megabyte that the store asks for.
const pages_per_chunk = 400

// Returns the pages that the webmaster says are live.
pub fn State.live_pages(self) -> Set<Address> {
  var pages = Set<Address>()
  for row in @page_chunks.all() { pages.extend(row.value().pages) }

  pages
}

pub fn State.set_live_pages(edit self, pages: Set<Address>) {
  @page_chunks.clear()
  for chunk in pages.keys().chunks(pages_per_chunk) {
    @page_chunks.insert(@page_chunks.size(), PageChunk { pages: chunk })
  }
}
