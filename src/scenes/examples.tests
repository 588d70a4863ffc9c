// Addresses and rules that the scenes of several subjects use.

// The rules, as `calls.proposed` gives them, for one visit to /old/a.html once it's /new/a.html.
pub const only_html = "/old/*.html /new/*.html 1 1"
pub const whole_folder = "/old/* /new/* 1 1"

// แผน in TIS-620 is also Ἱ in UTF-8. Beside a Latin letter, it's only read as Thai if the address
// has more Thai.
pub const plans_in_tis620 = "%E1%BC%B9"

// Returns fifty addresses, with a number from 1 in place of the #.
pub fn fifty(address: Str) -> List<Text> {
  List.filled_by(50, n => address.replace("#", "{n + 1}"))
}
