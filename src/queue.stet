// The order in which addresses give way, for the length of one batch.
//
// An index can't tell which pages are listed or which protections have run out, so some of its rows
// have to be passed over. Doing that once for each batch keeps it from being done for each line.
import ./address { Address }
import ./traffic { Record, Records }

// An address with this many failed visits is kept for good.
pub const enough_visits = 10

// Protections from before `since` have run out.
pub type Queue {
  pub readonly listed: Set<Address>,
  pub readonly since: Moment,
  waiting: Heap<Turn> = Heap(),
}

data Turn { failed_visits: Int, answered_at: Moment, page: Address }
Turn is Ordered

// Takes in the first `count` addresses that may give way, and as many that have expired.
pub fn Queue.new(records: Records, take listed: Set<Address>, since: Moment, count: Int) -> Queue {
  var queue = Queue { listed, since }
  for row in records.all_by(it => it.gives_way) {
    if queue.waiting.size >= count { break }
    queue.add(row.key(), row.value())
  }

  for row in records.all_by(it => it.unreported_at).before(since).limit(count) {
    queue.add(row.key(), row.value())
  }

  queue
}

fn Queue.turn_of(self, page: Address, record: Record) -> Turn? {
  if record.used_at is some(time) and time >= @since { return none }
  if record.answer is :moved(_) or record.failed_visits >= enough_visits { return none }
  if record.failed_visits > 0 and @listed.has(page) { return none }
  Turn { failed_visits: record.failed_visits, answered_at: record.answered_at, page }
}

// Call this whenever an address gets a response, since that changes its turn.
pub fn Queue.add(edit self, page: Address, record: Record) {
  if @turn_of(page, record) is some(turn) { @waiting.push(turn, (a, b) => a < b) }
}

// Returns the address that gives way next, passing over the turns that are out of date.
pub fn Queue.pop(edit self, records: Records) -> Address? {
  claim if result is some(page) {
    records.row(page) is some(record)
      and not (record.used_at is some(time) and time >= @since)
      and record.answer is not :moved(_)
      and record.failed_visits < (if @listed.has(page) { 1 } else { 10 })
  }

  while @waiting.pop((a, b) => a < b) is some(turn) {
    if records.get(turn.page) is some(record) and @turn_of(turn.page, record) == turn {
      return turn.page
    }
  }

  none
}
