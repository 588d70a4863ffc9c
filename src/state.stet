// The stored data.
import server/saved_state
import server/store
import ./address { Address }
import ./traffic { Traffic }

pub type State {
  // The list is always replaced as a whole, so it's a single row.
  page_lists: store.Table<Text, PageList> = store.Table(),
  pub traffic: Traffic = Traffic.new(),
}

pub State is store.Tables

pub State is saved_state.Stored {
  fn rules(before: State, after: State, edit tx: saved_state.Tx) {
    by_address = after.traffic.records.total_change(before.traffic.records, it => it.failed_visits)
    in_total = after.traffic.totals.failed_visits - before.traffic.totals.failed_visits
    tx.guard_rule("each failed visit is counted at exactly one address", by_address == in_total)
  }
}

pub const database = saved_state.Database<State>.new()

data PageList { pages: Set<Address> }

const current_list = "current"

// Returns the pages that the webmaster says are live.
pub fn State.live_pages(self) -> Set<Address> { @page_lists.get(current_list)?.pages else Set() }

pub fn State.set_live_pages(edit self, take pages: Set<Address>) {
  @page_lists.put(current_list, PageList { pages })
}
