// Clears a folder's failed visits, a part at a time.
part of traffic

pub data Cleared is Json { addresses: Size = 0, visits: Size = 0 }

// Clears the failed visits in a folder, in order from `first`, until about `rows` rows have been
// read or removed. Returns what it cleared, and the address to go on from if the folder has more.
pub fn Traffic.clear_some(
  edit self,
  folder: Str,
  first: Address,
  rows: Int,
) -> (Cleared, Address?) {
  require first.path.starts_with(folder) and rows > 0

  // No address is skipped, and the next part starts further on.
  claim if result.1 is some(next) { next.path.starts_with(folder) and next > first }
  claim every page: Address {
    if page.path.starts_with(folder)
        and page >= first
        and not (result.1 is some(next) and page >= next) {
      @visits_to(page) == 0
    }
  }

  // The answer counts just the addresses and visits that are gone, and those stay in the totals.
  claim result.0.addresses == (old @records).sum(failures_in) - @records.sum(failures_in)
  claim result.0.visits == (old @records).sum(visits_of) - @records.sum(visits_of)
  claim @has_moved_to_forgotten(old self, result.0.visits)

  // An address is left as it was, unless it's in the folder and has been cleared.
  claim every page: Address {
    @keeps_address(old self, page)
      or (page.path.starts_with(folder) and @has_cleared(old self, page))
  }

  // No protection, redirect or gap is lost.
  claim every path: Text {
    every since: Moment {
      @was_used_since(path, since) == (old self).was_used_since(path, since)
    }
  }

  claim every page: Address { @redirect_of(page) == (old self).redirect_of(page) }
  claim @gap == old @gap and @forgotten_until == old @forgotten_until

  before = copy @records
  var cleared = Cleared {}, used = 0
  for row in before.all().from(first) {
    invariant cleared.addresses == (old @records).sum(failures_in) - @records.sum(failures_in)
    invariant cleared.visits == (old @records).sum(visits_of) - @records.sum(visits_of)
    invariant @has_moved_to_forgotten(old self, cleared.visits)
    invariant every page: Address {
      if page >= first and not _rest.rows_left().has(page) { @visits_to(page) == 0 }
    }

    invariant if used > 0 { not _rest.rows_left().has(first) }
    invariant every page: Address {
      @keeps_address(old self, page)
        or (page.path.starts_with(folder)
          and @has_cleared(old self, page)
          and not _rest.rows_left().has(page))
    }

    (page, record) = (row.key(), row.value())
    prove every later: Address {
      if later >= page and later.path.starts_with(folder) { page.path.starts_with(folder) }
    } by {
      folder_has_no_holes(folder, first.path, page.path, later.path)
    }

    if not page.path.starts_with(folder) { break }
    if used >= rows { return (cleared, page) }
    used += 1
    if record.failed_visits == 0 { continue }

    // The record stays, since it may protect a path, hold a redirect or outrank a late log.
    @records.put(page, Record { ..record, failed_visits: 0 })
    used += @referrers.forget(page) + @spellings.forget(page)
    @totals.forgotten_visits += record.failed_visits
    cleared.addresses += 1
    cleared.visits += record.failed_visits
  }

  (cleared, none)
}
