// Counts the lines of a web server's log.
part of traffic

// Counts a web server's batch, in which a line that couldn't be read is none. It first drops up
// to `max_expired` expired rows. The list of pages is slow to read, so it's only asked for if an
// address has to give way.
pub fn Traffic.add_batch(
  edit self,
  lines: [Hit?],
  now: Moment,
  max_expired: Int,
  listed: pure fn() -> Set<Address>,
) {
  // No batch overfills a table, which would have the store refuse it.
  claim @records.size() <= max((old @records).size(), @records.max_rows)
  claim @forms.size() <= max((old @forms).size(), @forms.max_rows)

  claim if (old self).adds_up() { @adds_up() }
  claim @keeps_uses(old self, now - 168h) and @keeps_gap(old self)
  claim every line in lines {
    if line is some(request) {
      @honors_use(request, now) and @honors_redirect(old self, request, lines, now)
    }
  }

  claim @keeps_redirects(old self, lines)
  claim every page: Address { @visits_to(page) <= (old self).visits_after(lines, page) }
  claim if listed() returns pages { @keeps_held_visits(old self, lines, pages) }
  claim if (old self).has_room_for(lines.size) { @keeps_everything(old self, lines, now) }

  @drop_expired(now, max_expired)
  var in_turn: Queue? = none
  for done, line in lines {
    invariant @records.size() <= max((old @records).size(), @records.max_rows)
    invariant @forms.size() <= max((old @forms).size(), @forms.max_rows)
    invariant @keeps_uses(old self, now - 168h) and @keeps_gap(old self)
    invariant every earlier in lines[..done] {
      if earlier is some(request) {
        @honors_use(request, now) and @honors_redirect(old self, request, lines, now)
      }
    }

    // Only a line that denies a redirect can have come to outrank one.
    invariant every page: Address {
      if @records.row(page) is some(record)
          and record.answer is not :moved(_)
          and page.query != any_query {
        denies_redirect(lines, page) or (old @records).row(page)?.answered_at == record.answered_at
      }
    }

    invariant @keeps_redirects(old self, lines)
    invariant every page: Address {
      @visits_to(page) <= (old self).visits_after(lines[..done], page)
    }

    invariant if in_turn is some(it) { it.since == now - 168h }
    invariant if listed() returns pages {
      @keeps_held_visits(old self, lines[..done], pages)
        and if in_turn is some(it) { it.listed == pages }
    }

    invariant if (old self).has_room_for(lines.size) {
      @has_room_for(lines.size - done) and @keeps_everything(old self, lines[..done], now)
    }

    request = line else {
      @add_unreadable()
      continue
    }

    if @lacks_place(request, now) {
      // A line can take two addresses out of the queue: the keeper of its path, and one other.
      var waiting = in_turn.take() else Queue(@records, listed(), now - use_lasts, 2 * lines.size)
      @make_room(edit waiting)
      in_turn = waiting
    }

    @add(request, now)
    if edit in_turn is some(it) and @records.get(request.address) is some(record) {
      it.add(request.address, record)
    }
  }
}

// Counts one line. If it needs a place, any room has to have been made already.
pub fn Traffic.add(edit self, request: Hit, now: Moment) {
  claim if (old self).adds_up() { @adds_up() }
  claim @honors_use(request, now) and @keeps_gap(old self)

  // A line takes at most one place of each kind, and none that isn't there.
  claim @records.max_rows == old @records.max_rows and @forms.max_rows == old @forms.max_rows
  claim @records.size() <= (old @records).size() + Int((old @records).size() < @records.max_rows)
  claim @forms.size() <= (old @forms).size() + Int((old @forms).size() < @forms.max_rows)
  claim if (old self).has_room_for(1) { @gap == old @gap }

  // A redirect or a failed visit only goes unkept if there's no room, and it then leaves a gap.
  claim if @records.row(request.address) is none {
    (if request.answer is not none { (old @records).size() >= @records.max_rows })
      and (if request.answer is some(:moved(_)) { @gap is some(:redirect) })
      and (if is_visit_to(request, request.address) {
        @is_incomplete_at(min(request.time else now, now) + 168h)
      })
  }

  // No response ends a path's protection.
  claim every path: Text {
    every since: Moment {
      if (old self).was_used_since(path, since) { @was_used_since(path, since) }
    }
  }

  // A person's failed visit is counted once, at its address, and a robot's is never counted.
  claim every page: Address {
    is_counted = is_visit_to(request, page) and @records.row(page) is not none
    @visits_to(page) == (old self).visits_to(page) + Int(is_counted)
  }

  // An address gets its first record from its own response. A path's protection may get one too.
  claim every page: Address {
    if (old @records).row(page) is none and @records.row(page) is some(record) {
      if page == request.address and request.answer is some(answer) {
        record.answer == answer
      } else {
        page.query == any_query and record.answer is :served
      }
    }
  }

  // Its answer then stays until another for that address, which is no earlier, replaces it.
  claim every page: Address {
    if (old @records).row(page) is some(record) {
      is_replaced = page == request.address
        and request.answer is not none
        and min(request.time else now, now) >= record.answered_at

      @records.row(page)?.answer == if is_replaced { request.answer } else { some(record.answer) }
    }
  }

  // A record's time is that of its latest response, so that a late log can't outrank it.
  claim every page: Address {
    if @records.row(page) is some(record) {
      time = min(request.time else now, now)
      before = (old @records).row(page)?.answered_at else time
      is_answered = page == request.address and request.answer is not none
      record.answered_at == if is_answered { max(before, time) } else { before }
    }
  }

  claim every page: Address {
    if (old @records).row(page) is some(record) { @was_answered_since(page, record.answered_at) }
  }

  @totals.count(request)
  time = request.time_at(now)
  if request.is_accepted_post and is_recent(time, now) { @add_form(request.address.path, time) }
  if @lacks_place(request, now) { @leave_gap(request, time) } else { @add_to_records(request, now) }
}

fn Traffic.add_form(edit self, path: Text, time: Moment) {
  if @forms.has(path) or @forms.size() < @forms.max_rows {
    @forms.put(path, latest(@forms.get(path), time))
  } else {
    @gap = gap.longer(@gap, :form(time + use_lasts))
  }
}

// Notes that a line which had to be kept found no place.
fn Traffic.leave_gap(edit self, request: Hit, time: Moment) {
  if request.answer is not none { @note_forgotten(time) }
  @totals.forgotten_visits += Int(request.is_failed_visit())
  is_redirect = request.answer is some(:moved(_))
  @gap = gap.longer(@gap, if is_redirect { :redirect } else { :address(time + use_lasts) })
}

// The line's answer goes in its address's record, and its use of the path in the keeper's.
fn Traffic.add_to_records(edit self, request: Hit, now: Moment) {
  time = request.time_at(now)
  keeper: Address? = if is_recent_use(request, now) { @keeper_for(request) } else { none }

  // Those are usually one record, and it's quicker to write that once.
  is_one_record = request.answer is not none and keeper == request.address
  if request.answer is some(answer) { @add_answer(request, answer, time, is_keeper: is_one_record) }
  if keeper is some(page) and not is_one_record { @add_use(page, time) }
}

fn Traffic.add_answer(edit self, request: Hit, answer: Answer, time: Moment, is_keeper: Bool) {
  page = request.address
  var record = @records.get(page) else {
    // A line that needs a place has one by now. Any other only matters to a late log.
    if @is_full() { return @note_forgotten(time) }
    @new_record(answer, time)
  }

  if request.is_failed_visit() {
    record.failed_visits += 1
    @spellings.add(page, request.spelling)
    if request.referrer is some(link) { @referrers.add(page, link.text()) }
  }

  if is_keeper { record.used_at = latest(record.used_at, time) }
  if time >= record.answered_at { record = Record { ..record, answer, answered_at: time } }
  @records.put(page, record)
}

fn Traffic.add_use(edit self, keeper: Address, time: Moment) {
  // Only the stand-in from `keeper_for` can have no record yet. A record needs an answer, and
  // `served` is neither a failure nor a redirect, so the stand-in never shows in a report.
  record = @records.get(keeper) else @new_record(:served, time)
  @records.put(keeper, Record { ..record, used_at: latest(record.used_at, time) })
}

fn Traffic.new_record(self, answer: Answer, answered_at: Moment) -> Record {
  Record { failed_visits: 0, answer, answered_at, used_at: none, forgotten_until: @forgotten_until }
}

// A path's keeper is the address whose record has its protection. All the path's queries use that
// one, so that a protection only takes one place.
fn Traffic.keeper_of(self, path: Text) -> Address? {
  claim if result is some(page) { page.path == path and @records.row(page) is not none }

  @records.all_with_key(it => it.protects, path).limit(1).keys().first()
}

// Returns the keeper of the line's path, or else the address that's to become it.
fn Traffic.keeper_for(self, request: Hit) -> Address {
  if @keeper_of(request.address.path) is some(page) { return page }

  // If nothing is known of the address, its path's protection mustn't give it an answer. So that
  // goes to a stand-in, with a query that no real address has.
  is_known = request.answer is not none or @records.has(request.address)
  if is_known { request.address } else { Address { ..request.address, query: any_query } }
}

fn Totals.count(edit self, request: Hit) {
  @requests += 1
  if request.is_robot {
    @robots += 1
  } else if request.is_failed_visit() {
    @failed_visits += 1
  } else if request.is_error {
    @other_errors += 1
  } else {
    @answered += 1
  }
}

fn Traffic.add_unreadable(edit self) {
  @totals.requests += 1
  @totals.unreadable += 1
}
