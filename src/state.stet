// The stored data.
import server/saved_state
import server/store
import ./address { Address }
import ./hit { Hit }
import ./traffic { Traffic }

pub type State {
  // The list is replaced in one change, which a row for each page would make too long.
  page_chunks: store.Table<Int, PageChunk> = store.Table(),
  pub traffic: Traffic = Traffic.new(),
}

pub State is store.Tables

pub State is saved_state.Stored {
  fn rules(before: State, after: State, edit tx: saved_state.Tx) {
    by_address = after.traffic.records.total_change(before.traffic.records, traffic.visits_of)
    in_total = after.traffic.totals.failed_visits - before.traffic.totals.failed_visits
    forgotten = after.traffic.totals.forgotten_visits - before.traffic.totals.forgotten_visits
    adds_up = by_address + forgotten == in_total
    tx.guard_rule("each failed visit is counted at one address, or as forgotten", adds_up)
    if not tx.skips_proof {
      proved require if before.traffic.adds_up() { after.traffic.adds_up() }
      proved require after.traffic.is_blank() or after.traffic.protects_as(before.traffic, tx.now)
    }
  }
}

pub proof fn new_state_adds_up() { claim State {}.traffic.adds_up() }

pub const database = saved_state.Database<State>.new()

// A chunk's key only has to keep it in order.
data PageChunk { pages: List<Address> }

// Even with the longest addresses, this keeps a row under the megabyte that the store asks for.
const pages_per_chunk = 400

pub spec fn State.lists(self, page: Address) -> Bool {
  any key: Int {
    @page_chunks.row(key) is some(chunk) and chunk.pages.has(page)
  }
}

pub fn State.add_batch(edit self, lines: [Hit?], now: Moment, max_expired: Int) {
  before = copy self
  @traffic.add_batch(lines, now, max_expired, () => before.live_pages())
}

// Returns the pages that the webmaster says are live.
pub fn State.live_pages(self) -> Set<Address> {
  claim every page: Address { result.has(page) == @lists(page) }

  var pages = Set<Address>()
  for row in @page_chunks.all() {
    invariant every page in pages { @lists(page) }
    invariant every key: Int {
      if @page_chunks.row(key) is some(chunk) and not _rest.rows_left().has(key) {
        every page in chunk.pages { pages.has(page) }
      }
    }

    pages.extend(row.value().pages)
  }

  pages
}

pub fn State.set_live_pages(edit self, pages: Set<Address>) {
  claim every page: Address { @lists(page) == pages.has(page) }

  @page_chunks.clear()
  all = pages.keys()
  var at = 0
  while at < all.size {
    invariant every key: Int {
      if @page_chunks.row(key) is some(chunk) {
        key < at and every page in chunk.pages { pages.has(page) }
      }
    }

    invariant every i in 0..min(at, all.size) { @lists(all[i]) }

    chunk = all[at..].first_items(pages_per_chunk)
    @page_chunks.put(at, PageChunk { pages: chunk })
    at += chunk.size
  }
}
