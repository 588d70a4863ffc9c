// What the claims say that a line, a batch, the making of room or clearing a folder has to keep.
part of traffic

// The path is still known to have been used whenever it was before, from `earliest` on.
spec fn Traffic.keeps_uses(self, before: Traffic, earliest: Moment) -> Bool {
  every path: Text {
    every since: Moment {
      if since >= earliest and before.was_used_since(path, since) { @was_used_since(path, since) }
    }
  }
}

// The address's record has a response from `since` or later.
spec fn Traffic.was_answered_since(self, page: Address, since: Moment) -> Bool {
  @records.row(page) is some(record) and record.answered_at >= since
}

// Something that still matters at that time is missing from the records, so no rule is proposed.
pub spec fn Traffic.is_incomplete_at(self, time: Moment) -> Bool {
  @gap is some(gap) and gap.lasts_at(time)
}

spec fn Traffic.keeps_gap(self, before: Traffic) -> Bool {
  (before.gap is not some(:redirect) or @gap is some(:redirect)) and every time: Moment {
    if before.is_incomplete_at(time) { @is_incomplete_at(time) }
  }
}

// Whenever a path was safe from the rules, by being in use or because none is proposed, it still
// is.
pub spec fn Traffic.protects_as(self, before: Traffic, now: Moment) -> Bool {
  (every time: Moment { @is_incomplete_at(time) })
    or (@keeps_gap(before) and @keeps_uses(before, now - 168h))
}

// No address is dead, so there's nothing for a rule to come from.
pub spec fn Traffic.is_blank(self) -> Bool { @records.size() == 0 and @forms.size() == 0 }

// If the line protects its path, that's on record, or else no rule is proposed while it lasts.
spec fn Traffic.honors_use(self, request: Hit, now: Moment) -> Bool {
  time = min(request.time else now, now)
  if (request.protects or request.is_accepted_post) and time >= now - 168h {
    @was_used_since(request.address.path, time) or @is_incomplete_at(time + 168h)
  }
}

// The address is one that never gives way because of its failed visits.
spec fn Traffic.holds_visits(self, page: Address, listed: Set<Address>) -> Bool {
  @visits_to(page) >= 10 or (@visits_to(page) > 0 and listed.has(page))
}

spec fn Traffic.has_room_for(self, lines: Int) -> Bool {
  @records.size() + lines <= @records.max_rows and @forms.size() + lines <= @forms.max_rows
}

// Neither table has gained a row, and the gap is as it was.
spec fn Traffic.has_only_shrunk(self, before: Traffic) -> Bool {
  @records.size() <= before.records.size()
    and @records.max_rows == before.records.max_rows
    and @forms.size() <= before.forms.size()
    and @forms.max_rows == before.forms.max_rows
    and @gap == before.gap
}

spec fn is_visit_to(request: Hit, page: Address) -> Bool {
  request.address == page and request.answer is some(:missing) and not request.is_robot
}

spec fn Traffic.visits_after(self, lines: [Hit?], page: Address) -> Int {
  @visits_to(page) + lines.count(line => line is some(it) and is_visit_to(it, page))
}

spec fn Traffic.keeps_held_visits(
  self,
  before: Traffic,
  lines: [Hit?],
  listed: Set<Address>,
) -> Bool {
  every page: Address {
    if before.holds_visits(page, listed) { @visits_to(page) == before.visits_after(lines, page) }
  }
}

// One of the lines says that the address is served or missing.
spec fn denies_redirect(lines: [Hit?], page: Address) -> Bool {
  any line in lines {
    line is some(it) and it.address == page and it.answer is some(:served | :missing)
  }
}

spec fn Traffic.keeps_redirects(self, before: Traffic, lines: [Hit?]) -> Bool {
  every page: Address {
    if before.redirect_of(page) is not none and not denies_redirect(lines, page) {
      @redirect_of(page) is not none
    }
  }
}

// If the line is a redirect that nothing outranks, the address redirects, or else no rule is ever
// proposed.
spec fn Traffic.honors_redirect(
  self,
  before: Traffic,
  request: Hit,
  lines: [Hit?],
  now: Moment,
) -> Bool {
  page = request.address
  is_late = before.records.row(page) is some(record)
    and record.answered_at > min(request.time else now, now)
  is_redirect = request.answer is some(:moved(_)) and page.query != any_query
  if is_redirect and not is_late and not denies_redirect(lines, page) {
    @redirect_of(page) is not none or @gap is some(:redirect)
  }
}

// No gap is left, no visit is lost, and each response is on record unless a later one is.
spec fn Traffic.keeps_everything(self, before: Traffic, lines: [Hit?], now: Moment) -> Bool {
  @gap == before.gap
    and (every page: Address { @visits_to(page) == before.visits_after(lines, page) })
    and every line in lines {
      if line is some(request) and request.answer is not none {
        @was_answered_since(request.address, min(request.time else now, now))
      }
    }
}

// An address is in /failures once if it has failed visits, and otherwise not at all.
spec fn failures_in(record: Record) -> Int { Int(record.failed_visits > 0) }

spec fn Traffic.has_moved_to_forgotten(self, before: Traffic, visits: Int) -> Bool {
  @totals.forgotten_visits == before.totals.forgotten_visits + visits
    and Totals { ..@totals, forgotten_visits: 0 } == Totals { ..before.totals, forgotten_visits: 0 }
}

spec fn Traffic.keeps_address(self, before: Traffic, page: Address) -> Bool {
  identical(@records.row(page), before.records.row(page)) and every text: Text {
    @referrers.count_of(page, text) == before.referrers.count_of(page, text)
      and @spellings.count_of(page, text) == before.spellings.count_of(page, text)
  }
}

// The address has no failed visits, referrers or spellings, and the rest of its record is as it
// was.
spec fn Traffic.has_cleared(self, before: Traffic, page: Address) -> Bool {
  before.records.row(page) is some(record)
    and identical(@records.row(page), some(Record { ..record, failed_visits: 0 }))
    and every text: Text {
      @referrers.count_of(page, text) is none and @spellings.count_of(page, text) is none
    }
}

// In order, the paths in a folder are all next to each other.
proof fn folder_has_no_holes(folder: [u8], low: [u8], path: [u8], high: [u8]) {
  claim if low.starts_with(folder) and high.starts_with(folder) and low <= path <= high {
    path.starts_with(folder)
  }
}
