// From what the masks say of each byte to what that means for whole characters.
part of plain_text

spec fn should_trail(doubles: u32, triples: u32, k: Int) -> Bool {
  has_bit(doubles, k - 1) or has_bit(triples, k - 1) or has_bit(triples, k - 2)
}

// The size of the character that the masks find at `at`, or 0 if they find none.
spec fn width_at(window: [u8], at: Int) -> Int {
  if at < 0 or at + 1 >= window.size { return 0 }
  if is_plain_ascii(window[at], window[at + 1]) { return 1 }
  if 0xC3 <= window[at] <= 0xDF { return 2 }
  if starts_plain_triple(window[at], window[at + 1]) { 3 } else { 0 }
}

spec fn is_inside_character(window: [u8], at: Int) -> Bool {
  width_at(window, at - 1) > 1 or width_at(window, at - 2) > 2
}

spec fn is_as_expected(window: [u8], at: Int) -> Bool {
  if is_inside_character(window, at) {
    is_continuation_byte(window, at)
  } else {
    width_at(window, at) > 0
  }
}

proof fn run_is_plain(window: [u8], at: Int, to: Int) {
  require 0 <= at <= to < window.size, every i in at..to { is_as_expected(window, i) }
  require not is_inside_character(window, at), not is_inside_character(window, to)
  decreases to - at
  claim is_plain(window[at..to])

  if at < to {
    next = at + width_at(window, at)
    run_is_plain(window, next, to)
    runs_join(window, at, next, to)
  }
}

proof fn runs_join(bytes: [u8], from: Int, at: Int, to: Int) {
  require 0 <= from <= at <= to <= bytes.size, is_plain(bytes[from..at]), is_plain(bytes[at..to])
  claim is_plain(bytes[from..to])
}
