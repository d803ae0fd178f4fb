fn Sentence.cuts(self) -> Text { "{@indent}|{@forms.join("|")}" }

fn cuts_of(text: Str) -> Text { split(text).cuts() }

test cuts_of {
  ""            => "|"
  " \t\n"       => " \t\n|"
  "one"         => "|one"
  "  a,  b\tc " => "  |a,  |b\t|c "
  "في\u{a0}غزة" => "|في\u{a0}|غزة"
}

fn cuts_as(text: Str, spaced: Str) -> Text? { split_as(text, spaced).map(found => found.cuts()) }

test cuts_as {
  " ولبنان،  أيضا\n", "و لبنان ، أيضا" => " |و|لبنان|،  |أيضا\n"
  "", " "                              => "|"
  "a b", "ab"                          => none
  "a b", "a"                           => none
  "a b", "a b c"                       => none
  "a b", "A b"                         => none
}

test "a sentence splits as itself in the usual way" (text: Text) {
  expect split_as(text, text) == split(text)
}

test "the ways of typing one word share a key" {
  (first, second) = each(
    ("Nations", "NATIONS"),
    ("Nations", "(“Nations”),"),
    ("U.S.", "u.s"),
    ("Erdoğan", "Erdogan"),
    ("Lebanon’s", "Lebanon's"),
    ("الأُمَمُ", "الامم"),
    ("إيران", "ايران"),
    ("آسيا", "ٱسيا"),
    ("غـــزة", "«غزة»،"),
    ("غزة", "\u{200f}غزة؟\u{200f}"),
    ("\u{fefb}", "لا"),
    ("رئيس", "ري\u{654}يس"),
    ("٢٠٢٧", "2027"),
  )

  expect key(first) == key(second)
}

test "different words have different keys" {
  (first, second) = each(
    ("على", "علي"),
    ("كرة", "كره"),
    ("بئر", "بير"),
    ("لبنان", "ولبنان"),
    ("U.S.", "us"),
    ("5%", "5"),
    (".5", "5"),
    ("-5", "5"),
    (",", "."),
    ("\u{200f}", "\u{64e}"),
  )

  expect key(first) != key(second)
}

test "only the empty word has an empty key" (word: Text) {
  expect key(word).is_empty() == word.is_empty()
}
