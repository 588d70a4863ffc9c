// What the web servers have reported so far. This file has what's stored, and each way of changing
// it has a part of its own.
part traffic_counting, traffic_room, traffic_clearing, traffic_forgetting, traffic_proof

import json { Json }
import server/store
import ./address { Address, any_query }
import ./gap { Gap }
import ./hit { Answer, Hit }
import ./links { Link }
import ./queue { Queue }
import ./tallies { Tallies }

pub const max_addresses = 200_000

// How long a path counts as being in use after a response has shown it working.
const use_lasts = 7 * 24h

// Each request is counted in `requests`, and in exactly one of the next five. `forgotten_visits` is
// the part of `failed_visits` that isn't kept at any address.
pub data Totals is Json {
  requests: Size = 0,
  failed_visits: Size = 0,
  other_errors: Size = 0,
  answered: Size = 0,
  robots: Size = 0,
  unreadable: Size = 0,
  forgotten_visits: Size = 0,
}

// An address's failed visits, and the latest response that said whether it's there. `used_at` is
// the last time that a GET or a HEAD protected its path, whatever has been answered since.
pub data Record {
  failed_visits: Size,
  answer: Answer,
  answered_at: Moment,
  used_at: Moment?,
  // Before this record was made, the address may have had a response as late as this.
  forgotten_until: Moment? = none,
}

// Returns whether a later response for the address may have been forgotten.
pub fn Record.is_doubtful(self) -> Bool { @forgotten_until is some(time) and time > @answered_at }

pub Record is store.Row {
  version = 2
  used_at as "served_at"

  fn upgrade(take old: RecordV1) -> Record {
    used_at: Moment? = if old.answer is :served { old.answered_at } else { none }
    Record {
      failed_visits: old.failed_visits,
      answer: old.answer,
      answered_at: old.answered_at,
      used_at,
    }
  }
}

data RecordV1 { failed_visits: Size, answer: Answer, answered_at: Moment }
pub RecordV1 is store.Row

pub data RecordIndexes {
  // The records that no report shows, as they have neither a failed visit nor a redirect.
  unreported_at: store.Index<Moment>,
  protects: store.Index<Text>,  // the path of each record that has a `used_at`
  // The records that may have to give way, by their failed visits and their latest response.
  gives_way: store.Index<(Int, Moment)>,
}

pub RecordIndexes is store.Indexes<Address, Record> {
  fn add_keys(edit self, page: Address, record: Record) {
    if record.used_at is not none { @protects.add(page.path) }
    if record.answer is :moved(_) or record.failed_visits >= queue.enough_visits { return }
    if record.failed_visits == 0 {
      @unreported_at.add(latest(record.used_at, record.answered_at))

      // This can only give way once it has expired, and the queue then finds it in the index above.
      if record.used_at is some(time) and time >= record.answered_at { return }
    }

    @gives_way.add((record.failed_visits, record.answered_at))
  }
}

pub type Records = store.Table<Address, Record, store.InMemory, RecordIndexes>

pub data FormIndexes { posted_at: store.Index<Moment> }

FormIndexes is store.Indexes<Text, Moment> {
  fn add_keys(edit self, _path: Text, posted_at: Moment) { @posted_at.add(posted_at) }
}

pub type Traffic {
  pub readonly totals: Totals = Totals {},
  pub readonly records: Records = store.Table.new(max_rows: max_addresses),
  // When each path last accepted a POST.
  pub readonly forms: store.Table<Text, Moment, store.InMemory, FormIndexes> =
    store.Table.new(max_rows: max_addresses),
  pub readonly referrers: Tallies = Tallies.new(),
  pub readonly spellings: Tallies = Tallies.new(),
  // Of all that's missing from the records, what matters for longest.
  pub readonly gap: Gap? = none,
  // The time of the latest response that has given way or gone unkept.
  forgotten_until: Moment? = none,
}

pub Traffic is store.Tables

pub fn Traffic.new() -> Traffic { Traffic {} }

// The path is known to have been in use, at `since` or later.
pub spec fn Traffic.was_used_since(self, path: Text, since: Moment) -> Bool {
  (@forms.row(path) is some(posted_at) and posted_at >= since) or any page: Address {
    page.path == path and @records.row(page)?.used_at is some(time) and time >= since
  }
}

pub spec fn Traffic.visits_to(self, page: Address) -> Int {
  @records.row(page)?.failed_visits else 0
}

pub fn visits_of(record: Record) -> Int { record.failed_visits }

// The total of failed visits is the sum of those at the addresses, and those that were forgotten.
pub spec fn Traffic.adds_up(self) -> Bool {
  @totals.failed_visits == @records.sum(visits_of) + @totals.forgotten_visits
}

// People's visits have failed there, and the latest response shows it missing still.
pub spec fn Traffic.is_missed(self, page: Address) -> Bool {
  @visits_to(page) > 0 and @records.row(page)?.answer is some(:missing)
}

// Where the latest response sent a visitor, if it was a redirect.
pub spec fn Traffic.redirect_of(self, page: Address) -> Link? {
  if @records.row(page)?.answer is some(:moved(target)) { target } else { none }
}

// Returns the paths that have lately been in use.
pub fn Traffic.paths_in_use(self, now: Moment) -> Set<Text> {
  claim every path: Text {
    if @was_used_since(path, now - 168h) { result.has(path) }
  }

  since = now - use_lasts
  var paths = Set<Text>()
  for row in @records.all() {
    invariant every page: Address {
      if @records.row(page)?.used_at is some(time) and time >= since {
        paths.has(page.path) or _rest.rows_left().has(page)
      }
    }

    if row.value().used_at is some(time) and time >= since { paths.add(row.key().path) }
  }

  paths.extend(@forms.all_by(it => it.posted_at).from(since).keys())
  paths
}

fn is_recent(time: Moment, now: Moment) -> Bool { time >= now - use_lasts }

fn is_recent_use(request: Hit, now: Moment) -> Bool {
  request.protects and is_recent(request.time_at(now), now)
}

fn latest(known: Moment?, time: Moment) -> Moment { max(known else time, time) }
