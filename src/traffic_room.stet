// Finds a place for a new address, by dropping what has expired or having another give way.
part of traffic

fn Traffic.is_full(self) -> Bool { @records.size() >= @records.max_rows }

// Returns whether the line says something that has to be kept, and there's neither a record to keep
// it in nor room for a new one.
fn Traffic.lacks_place(self, request: Hit, now: Moment) -> Bool {
  if not @is_full() or @records.has(request.address) { return false }
  request.is_failed_visit()
    or request.answer is some(:moved(_))
    or (is_recent_use(request, now) and @keeper_of(request.address.path) is none)
}

// Makes room, by dropping up to `limit` records and as many forms that no longer say anything.
pub fn Traffic.drop_expired(edit self, now: Moment, limit: Int) {
  // A path that's in use stays in use, for as long as it would have.
  claim @keeps_uses(old self, now - 168h)

  // No failed visit and no redirect is forgotten.
  claim every page: Address {
    @visits_to(page) == (old self).visits_to(page)
      and @is_missed(page) == (old self).is_missed(page)
      and @redirect_of(page) == (old self).redirect_of(page)
  }

  claim every page: Address {
    @records.row(page) is none or identical(@records.row(page), (old @records).row(page))
  }

  claim @totals == old @totals and @has_only_shrunk(old self)
  claim if (old self).adds_up() { @adds_up() }

  // A proof can't tell which rows `remove_range_by` takes.
  cutoff = now - use_lasts
  expired = @records.all_by(it => it.unreported_at).before(cutoff).limit(limit).to_list()
  for (page, _) in expired {
    invariant every kept: Address {
      if (old @records).row(kept)?.used_at is some(time) and time >= cutoff {
        identical(@records.row(kept), (old @records).row(kept))
      }
    }

    @records.remove(page)
  }

  for path in @forms.all_by(it => it.posted_at).before(cutoff).limit(limit).keys() {
    invariant every kept: Text {
      if (old @forms).row(kept) is some(time) and time >= cutoff { @forms.row(kept) == time }
    }

    @forms.remove(path)
  }
}

// Forgets the address that's next to give way, if there is one.
fn Traffic.make_room(edit self, edit waiting: Queue) {
  claim @has_only_shrunk(old self) and @keeps_uses(old self, waiting.since)
  claim waiting.listed == old waiting.listed and waiting.since == old waiting.since
  claim every page: Address { @redirect_of(page) == (old self).redirect_of(page) }
  claim every page: Address {
    identical(@records.row(page), (old @records).row(page))
      or (@records.row(page) is none and not (old self).holds_visits(page, waiting.listed))
  }

  claim if (old self).adds_up() { @adds_up() }

  page = waiting.pop(@records) else return
  record = @records.get(page) else panic("the queue only gives an address that has a record")
  @records.remove(page)
  _ = @referrers.forget(page)
  _ = @spellings.forget(page)
  @totals.forgotten_visits += record.failed_visits
  @note_forgotten(record.answered_at)
}

// Notes that a response from this time isn't on record, so that an older one that arrives late
// is marked as doubtful.
fn Traffic.note_forgotten(edit self, time: Moment) {
  @forgotten_until = latest(@forgotten_until, time)
}
