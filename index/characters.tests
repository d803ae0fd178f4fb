fn quick_fold(word: Str) -> Text? {
  var out: List<u8> = ['>']
  write_folded(word, edit out)
  out.split_off(1).into_text()
}

test "the table folds each of its characters as Unicode's do, whatever is beside it" {
  set_time_limit(120s)
  (before, after) = each(("و", "\u{64e}"), ("ي\u{651}", "Z"), ("ؤ", "ئ"))
  for code in 0..=table_size {
    word = "{before}{char_at(code)}{after}"
    expect quick_fold(word) == fold(word)
  }
}

test "any text folds the same with the table" (word: Text) { expect quick_fold(word) == fold(word) }

test "punctuation, and any whitespace but a plain space, is noticed wherever it is" {
  for code in 0..0x3100 {
    char = char_at(code)
    if char == ' ' or not (char.is_space() or Role.of(char).can_trail) { continue }
    for before in [0, 7, 9, 17] {
      expect not is_unpunctuated("{"x".repeat(before)}{char}{"x".repeat(17 - before)}")
    }
  }
}
