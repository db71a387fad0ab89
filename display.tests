fn refreshes(panel: Panel, seed: Int = 0) -> List<Refresh> {
  var display = Display(panel, seed)
  List.filled_by(1000, _ => display.next())
}

test "a perfect display stamps each refresh exactly" {
  for n, refresh in refreshes(Panel { period: 1_000_000, report_delay: 7 }) {
    at = (n + 1) * 1_000_000
    expect refresh == Refresh { at, stamp: at, reported_at: at + 7, is_lost: false }
  }
}

test "noise falls on both sides, within its limit" {
  errors = refreshes(Panel { noise: 500 }).map(refresh => refresh.stamp - refresh.at).sorted()
  expect -500 <= errors[0] < -450 and 450 < errors[999] <= 500
}

test "about the given share of stamps are lost or stray" {
  all = refreshes(Panel { lost: 100, strays: 300 })
  expect 70 < all.count(refresh => refresh.is_lost) < 130
  expect 250 < all.count(refresh => refresh.stamp != refresh.at) < 350
}

test "reports arrive in order, however noisy the stamps" {
  all = refreshes(Panel { noise: 100_000_000 })
  expect all.map(refresh => refresh.reported_at).is_sorted()
  expect not all.map(refresh => refresh.stamp).is_sorted()
}

test "a seed repeats its refreshes" {
  panel = Panel { noise: 500 }
  expect refreshes(panel, 1) == refreshes(panel, 1) and refreshes(panel, 1) != refreshes(panel, 2)
}
