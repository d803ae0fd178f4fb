test reading {
  "Erdog\u{306}an"          => "Erdo\u{11f}an"
  "\u{200e} Uni\u{ad}ted"   => "United"
  "a\u{a0}\u{200f}\tb"      => "a b"
  "a\u{200b}b"              => "ab"
  "م\u{651}\u{200d}\u{64e}" => "م\u{64e}\u{651}"
  "\u{200f}"                => ""
  "10² \u{fefb} محـمد"      => "10² \u{fefb} محـمد"
}

test "a text that takes the shortcut is its own reading, whichever characters meet in it" {
  set_time_limit(120s)
  var chars = List<Char>()
  for char in '\0'..'\u{3100}' {
    if is_own_reading("a{char}a") { chars.push(char) }
  }

  for first in chars {
    for second in chars {
      for text in ["{first}{second}", "ا{first}{second}ا"] {
        if is_own_reading(text) { expect long_reading(text) == text }
      }
    }
  }
}

test "any text reads the same by the shortcut" (text: Text) {
  expect reading(text) == long_reading(text)
}
