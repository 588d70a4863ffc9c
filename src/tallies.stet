// Counts the texts that came with an address's failed visits, such as their referring pages.
import server/store
import ./address { Address }

// Visitors choose these texts, so only so many are kept for an address, and none that's huge.
const max_per_address = 100
const max_text_size = 4_000

pub data Tally { text: Text, visits: Int }

pub type Tallies { counts: store.Table<(Address, Text), Int> = store.Table() }
pub Tallies is store.Tables

pub fn Tallies.new() -> Tallies { Tallies {} }

pub fn Tallies.add(edit self, page: Address, text: Str) {
  if text.size > max_text_size { return }
  if @counts.get((page, text)) is some(count) {
    @counts.put((page, text), count + 1)
  } else if @counts.count_under(page) < max_per_address {
    @counts.put((page, text), 1)
  }
}

pub fn Tallies.commonest(self, page: Address, limit: Size) -> List<Tally> {
  var found = @counts.all().under(page).map(row => Tally { text: row.key().1, visits: row.value() })
  found.sort_by_int(tally => -tally.visits)
  found.truncate(limit)
  found
}

pub spec fn Tallies.count_of(self, page: Address, text: Text) -> Int? { @counts.row((page, text)) }

// Returns how many rows that removed.
pub fn Tallies.forget(edit self, page: Address) -> Int {
  claim every other: Address {
    every text: Text {
      @count_of(other, text) == if other == page { none } else { (old self).count_of(other, text) }
    }
  }

  @counts.remove_range(:under(page)).size
}
