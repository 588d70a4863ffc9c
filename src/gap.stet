// Something that's missing from the records: a line that there was no room for, or whatever has
// been forgotten so far. Without it, a rule might capture a path, lead to a failing page or close a
// loop.

// `address` is for a use of a path or a failed visit. A gap with no `until` lasts until all the
// requests have been forgotten.
pub type Gap = redirect | address(until: Moment) | form(until: Moment) | partly_forgotten

pub fn Gap.lasts_at(self, now: Moment) -> Bool {
  match self {
    :redirect | :partly_forgotten => true
    :address(until) | :form(until) => now <= until
  }
}

pub fn longer(known: Gap?, new: Gap) -> Gap {
  claim every now: Moment {
    result.lasts_at(now) == (new.lasts_at(now) or (known is some(gap) and gap.lasts_at(now)))
  }

  match new {
    :address(until) | :form(until) if known is some(gap) and gap.lasts_at(until) => gap
    else => new
  }
}
