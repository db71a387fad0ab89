const step = 10_000_000

// Whether the proof about true refreshes covers these stamps, which follow one at 0.
fn is_covered(stamps: [Int]) -> Bool {
  var display = Steady { period: step, last_stamp: 0, last_true: 0 }
  for stamp in stamps {
    if not display.hear(stamp) { return false }
  }

  true
}

fn exact_stamps() -> List<Int> { List.filled_by(100, i => (i + 1) * step) }

test "the proof about true refreshes covers a display with many stray and lost stamps" {
  var stamps = exact_stamps()
  for i in 7..96 by 8 {
    stamps[i] += 40_000
    stamps[i + 1] += step / 2
    stamps[i + 3] -= step / 3
  }

  expect is_covered(stamps)
  expect is_covered(exact_stamps().filter(stamp => stamp / step % 3 != 1))
}

test "the proof about true refreshes leaves out noise, an early stray, four in a row, or half rate" {
  var stamps = exact_stamps()
  (from, count, error) = each((50, 1, 39_000), (6, 1, step / 3), (50, 4, step / 3))
  for i in from..from + count { stamps[i] += error }
  expect not is_covered(stamps)
  expect not is_covered(exact_stamps().map(stamp => 2 * stamp))
}
