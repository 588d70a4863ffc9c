// Forgets every request, a part at a time.
part of traffic

// Forgets addresses until about `rows` rows are gone. Returns true once nothing is left.
pub fn Traffic.forget_some(edit self, rows: Int) -> Bool {
  claim if result { @is_blank() and @gap is none } else { @gap is some(:partly_forgotten) }
  claim if (old self).adds_up() { @adds_up() }

  @gap = Gap.partly_forgotten
  var removed = @forms.remove_range(:all, rows).size
  for (page, record) in @records.all().limit(rows).to_list() {
    if removed >= rows { break }
    @records.remove(page)
    removed += 1 + @referrers.forget(page) + @spellings.forget(page)

    // /totals still answers between the parts, so it has to add up: `failed_visits` is a sum over
    // the records, and `requests` is a sum that includes it.
    @totals.failed_visits -= record.failed_visits
    @totals.requests -= record.failed_visits
  }

  if @records.size() > 0 or @forms.size() > 0 { return false }
  @totals = Totals {}
  @gap = none
  @forgotten_until = none
  true
}
