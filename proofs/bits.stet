// Terms and lemmas for a byte that has a bit for each of the last 8 stamps, newest lowest.

pub spec fn shift_in(bits: u8, bit: Bool) -> u8 { (bits <<% 1) | u8(bit) }
pub spec fn is_subset(a: u8, b: u8) -> Bool { (a & ~b) == 0 }

// How many of the newest bits are set.
pub spec fn latest_run(bits: u8) -> Int {
  opaque

  claim result >= 0

  (~bits).trailing_zeros()
}

pub proof fn subset_is_smaller(a: u8, b: u8) {
  require is_subset(a, b)

  claim a.count_ones() <= b.count_ones()
}

pub proof fn shifting_keeps_subsets(a: u8, b: u8, bit: Bool) {
  require is_subset(a, b)

  claim is_subset(shift_in(a, bit), shift_in(b, bit))
  claim shift_in(a, bit).count_ones() <= shift_in(b, bit).count_ones()
  claim shift_in(a, bit) != 0xff or shift_in(b, bit) == 0xff
  claim every c: u8 {
    if is_subset(c, shift_in(a, bit)) { is_subset(c, shift_in(b, bit)) }
  }
}

pub proof fn shifting_lengthens_the_run(bits: u8) {
  claim latest_run(shift_in(bits, true)) == min(latest_run(bits) + 1, 8)
  claim shift_in(bits, true).count_ones() >= min(latest_run(bits) + 1, 8)
}
