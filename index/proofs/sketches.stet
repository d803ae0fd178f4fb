// Shows that sketches sort as their keys do.
part of sketches

// The largest sketch that has the same first `bits` bits.
pub spec fn rounded_up(sketch: u64, bits: Int) -> u64 {
  if 0 <= bits < 64 { sketch | (u64.max_value() >> bits) } else { sketch }
}

// The first bits of a suffix's sketch compare with a phrase's as the suffix does with the phrase,
// except that they may tie if they aren't all of the phrase's bits.
pub proof fn sketch_tells_order(keys: Keys, start: Int, phrase: [u32], bits: Int) {
  require are_words(phrase), every key in keys.of_tokens { key < key_limit }
  require 0 <= bits <= min(bits_in(phrase), size)
  decreases phrase.size

  spec found = rounded_up(keys.sketch(start), bits)
  spec wanted = rounded_up(of_phrase(phrase), bits)

  claim if found < wanted { keys.order(start, phrase) < 0 }
  claim if found > wanted { keys.order(start, phrase) > 0 }
  claim if found == wanted and bits == bits_in(phrase) { keys.order(start, phrase) == 0 }

  if phrase.first() is some(key) {
    taken = code_size(key.bit_width())
    if keys.key(start) == key {
      sketch_tells_order(keys, start + 1, phrase[1..], max(bits - taken, 0))
      same_key_keeps_order(key, keys.sketch(start + 1), of_phrase(phrase[1..]), bits)
    } else if keys.key(start) < key {
      first_key_decides(keys.key(start), keys.sketch(start + 1), key, of_phrase(phrase[1..]), bits)
    } else {
      first_key_decides(key, of_phrase(phrase[1..]), keys.key(start), keys.sketch(start + 1), bits)
    }
  }
}

// A code is followed by the rest of the sketch.
proof fn is_code_then_rest(key: u32, rest: u64) {
  require 0 < key < key_limit

  spec taken = code_size(key.bit_width())

  claim prepend(key, rest) == prepend(key, 0) | (rest >> taken)
  claim prepend(key, 0) & (u64.max_value() >> taken) == 0
}

proof fn same_key_keeps_order(key: u32, first: u64, second: u64, bits: Int) {
  require 0 < key < key_limit, 0 <= bits <= size

  spec taken = code_size(key.bit_width())
  spec rest = max(bits - taken, 0)

  claim (rounded_up(prepend(key, first), bits) < rounded_up(prepend(key, second), bits))
    == (rounded_up(first, rest) < rounded_up(second, rest))

  claim (rounded_up(prepend(key, second), bits) < rounded_up(prepend(key, first), bits))
    == (rounded_up(second, rest) < rounded_up(first, rest))

  is_code_then_rest(key, first)
  is_code_then_rest(key, second)
  shifting_keeps_order(prepend(key, 0), taken, first, second, bits)
  shifting_keeps_order(prepend(key, 0), taken, second, first, bits)
}

proof fn shifting_keeps_order(code: u64, taken: Int, first: u64, second: u64, bits: Int) {
  require 0 <= taken <= size, 0 <= bits <= size, code & (u64.max_value() >> taken) == 0

  claim (rounded_up(code | (first >> taken), bits) < rounded_up(code | (second >> taken), bits))
      == (rounded_up(first, max(bits - taken, 0)) < rounded_up(second, max(bits - taken, 0))) by {
    cases taken
  }
}

proof fn first_key_decides(low: u32, low_rest: u64, high: u32, high_rest: u64, bits: Int) {
  require low < high < key_limit, 0 <= bits <= size

  spec lower = rounded_up(prepend(low, low_rest), bits)
  spec higher = rounded_up(prepend(high, high_rest), bits)
  spec taken = bits_for(low)

  claim lower <= higher, if bits >= taken { lower < higher }

  is_code_then_rest(high, high_rest)
  comes_before_next_key(low, low_rest)
  codes_rise(low + 1, high)
  rounding_keeps_order(
    prepend(low, low_rest),
    prepend(high, high_rest),
    prepend(low, 0),
    taken,
    bits,
  )
}

spec fn bits_for(key: u32) -> Int {
  if key == 0 { width_bits } else { code_size(key.bit_width()) }
}

proof fn comes_before_next_key(key: u32, rest: u64) {
  require key + 1 < key_limit

  claim prepend(key, rest) <= rounded_up(prepend(key, 0), bits_for(key)) < prepend(key + 1, 0)

  if key > 0 {
    is_code_then_rest(key, rest)
    rest_is_below_rounding(prepend(key, 0), bits_for(key), rest)
    code_as_a_sum(key, key.bit_width())
    code_as_a_sum(key + 1, u32(key + 1).bit_width())
  }
}

proof fn rest_is_below_rounding(code: u64, taken: Int, rest: u64) {
  require 0 <= taken <= size, code & (u64.max_value() >> taken) == 0

  claim code | (rest >> taken) <= rounded_up(code, taken) by { cases taken }
  claim rounded_up(code, taken) == code + (1 << (64 - taken)) - 1
}

spec fn code_sum(key: Int, width: Int) -> Int {
  if 0 < width < 32 { ((width - 1) << 59) + (key << (60 - width)) } else { 0 }
}

proof fn code_as_a_sum(key: u32, width: Int) {
  require 0 < key < key_limit, width == key.bit_width()

  claim prepend(key, 0) == code_sum(key, width)
  claim 0 < width < 32, 1 << (width - 1) <= key < 1 << width
}

proof fn codes_rise(low: u32, high: u32) {
  require low <= high < key_limit
  decreases high - low

  claim prepend(low, 0) <= prepend(high, 0)

  if low < high {
    comes_before_next_key(low, 0)
    codes_rise(low + 1, high)
  }
}

proof fn rounding_keeps_order(low: u64, high: u64, code: u64, taken: Int, bits: Int) {
  require 0 <= taken <= size, 0 <= bits <= size, low <= rounded_up(code, taken) < high

  claim rounded_up(low, bits) <= rounded_up(high, bits)
  claim if bits >= taken { rounded_up(low, bits) < rounded_up(high, bits) }
}

// A short phrase's sketch has only zeros after its codes.
pub proof fn ends_in_zeros(phrase: [u32]) {
  require are_words(phrase), bits_in(phrase) <= size
  decreases phrase.size

  claim of_phrase(phrase) & (u64.max_value() >> bits_in(phrase)) == 0

  if phrase.first() is some(key) {
    ends_in_zeros(phrase[1..])
    zeros_move_along(key, of_phrase(phrase[1..]), bits_in(phrase[1..]))
  }
}

proof fn zeros_move_along(key: u32, rest: u64, bits: Int) {
  require 0 < key < key_limit, 0 <= bits, bits + code_size(key.bit_width()) <= size
  require rest & (u64.max_value() >> bits) == 0

  claim prepend(key, rest) & (u64.max_value() >> (bits + code_size(key.bit_width()))) == 0
}
