// A line that was only totalled, because there was no room to keep it. Without it, a rule might
// capture a path, lead to a failing page or close a loop.

// `address` is for a use of a path or a failed visit. A redirect is missed for good.
pub type Gap = redirect | address(until: Moment) | form(until: Moment)

pub fn Gap.lasts_at(self, now: Moment) -> Bool {
  match self {
    :redirect => true
    :address(until) | :form(until) => now <= until
  }
}

pub fn longer(known: Gap?, new: Gap) -> Gap {
  claim every now: Moment {
    result.lasts_at(now) == (new.lasts_at(now) or (known is some(gap) and gap.lasts_at(now)))
  }

  match new {
    :address(until) | :form(until) if known is some(gap) and gap.lasts_at(until) => gap
    else => new
  }
}
