fn quick_fold(word: Str) -> Text? {
  var out: List<u8> = ['>']
  write_folded(word, edit out)
  out.split_off(1).into_text()
}

test "the table folds each of its characters as Unicode's do, whatever is beside it" {
  set_time_limit(120s)
  (before, after) = each(("و", "\u{64e}"), ("ي\u{651}", "Z"), ("ؤ", "ئ"))
  for code in 0..=table_size {
    word = "{before}{char_at(code)}{after}"
    expect quick_fold(word) == fold(word)
  }
}

test "any text folds the same with the table" (word: Text) { expect quick_fold(word) == fold(word) }

test "punctuation, and any whitespace but a plain space, is noticed wherever it is" {
  for code in 0..0x3100 {
    char = char_at(code)
    if char == ' ' or not (char.is_space() or Role.of(char).is_punctuation) { continue }
    for before in [0, 7, 9, 17] {
      expect not is_unpunctuated("{"x".repeat(before)}{char}{"x".repeat(17 - before)}")
    }
  }
}

test "every character folds as its capital and its small letter do" {
  set_time_limit(120s)
  for char in '\0'..'\u{1f000}' {
    if not unicode.is_lower(char) and not unicode.is_upper(char) { continue }
    expect fold(unicode.upper("{char}")) == fold(unicode.lower("{char}"))
  }
}

// Thorn and eng are letters of their own, ŀ is l and a raised dot, and the others aren't in use.
test "the letters of Europe's Latin alphabets fold to a to z" {
  for char in 'À'..='ſ' {
    if not unicode.is_letter(char) or char is 'Þ' | 'þ' | 'Ŋ' | 'ŋ' | 'Ŀ' | 'ŀ' | 'ĸ' | 'ŉ' {
      continue
    }

    expect fold("{char}").chars.filter(part => part is not 'a'..='z').is_empty()
  }
}

// A presentation form of a mark decomposes with a space or a tatweel to carry it.
test "every form of every Arabic vowel mark is dropped" {
  (first, last) = each(('\u{600}', '\u{8ff}'), ('\u{fb50}', '\u{fdff}'), ('\u{fe70}', '\u{feff}'))
  for char in first..=last {
    is_mark = unicode.nfkd("{char}")
      .trim()
      .trim_prefix("ـ").chars
      .all(part => { unicode.category(part) is :nonspacing_mark })

    if is_mark { expect fold("ب{char}ت") == "بت" }
  }
}

test "every form of alef is an alef" {
  for char in "آأإٱ\u{672}\u{673}\u{fb50}\u{fb51}".chars { expect fold("{char}") == "ا" }
  for char in '\u{fe81}'..='\u{fe8e}' {
    if char is not '\u{fe85}' | '\u{fe86}' | '\u{fe89}'..='\u{fe8c}' {
      expect fold("{char}") == "ا"
    }
  }
}
