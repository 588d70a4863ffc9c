import ./samples { site_of, text_of }

test "a rule that fits working paths is a candidate if it rescues more than it has to except" {
  live = ["/new/a.php", "/new/b.php", "/new/w.php?q=1", "/old/w.asp"]
  dead: List<(Str, Size)> = [("/old/a.asp", 1), ("/old/w.asp?q=1", 1), ("/old/b.asp", 1)]
  expect find(site_of(live, dead), 1).map(it => (text_of(it.rule), it.rescued.size))
    == [("/old/*.asp /new/*.php /old/w.asp", 2)]

  expect find(site_of(live, dead), 0).is_empty() and find(site_of(live, dead[..2]), 9).is_empty()
  expect find(site_of(live + ["/old/x.asp"], dead), 9).is_empty()
}
