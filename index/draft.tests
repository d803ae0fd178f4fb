import random
import unicode

// Returns the sentence's indent and its words' tokens, with bars between.
fn shown(sentence: Sentence) -> Text {
  var draft = Draft()
  draft.push(sentence)
  bounds = draft.close()
  expect bounds.size == sentence.word_count + 2
  tokens = List.filled_by(bounds.size - 1, i => draft.text[bounds[i]..bounds[i + 1]].utf8_lossy())
  "{tokens[0][boundary_mark.size..]}|{tokens[1..].join("|")}"
}

fn cuts_of(text: Str) -> Text { shown(sentences.split(text)) }

test cuts_of {
  ""            => "|"
  " \t\n"       => " \t\n|"
  "one"         => "|one"
  "  a,  b\tc " => "  |a,  |b\t|c "
  "في\u{a0}غزة" => "|في\u{a0}|غزة"
}

fn cuts_as(text: Str, spaced: Str) -> Text? { sentences.split_as(text, spaced).map(shown) }

test cuts_as {
  " ولبنان،  أيضا\n", "و لبنان ، أيضا" => " |و|لبنان|،  |أيضا\n"
  "", " "                              => "|"
  "a b", "ab"                          => none
  "a b", "a"                           => none
  "a b", "a b c"                       => none
  "a b", "A b"                         => none
}

// This goes a character at a time.
fn plain_cuts_as(text: Str, spaced: Str) -> Text? {
  (indent, after_indent) = unicode.split_prefix_where(text, char => char.is_space())
  var tokens = List<Text>(), rest = after_indent
  for word in unicode.words(spaced) {
    (space, after) =
      unicode.split_prefix_where(try rest.strip_prefix(word), char => char.is_space())
    tokens.push(word + space)
    rest = after
  }

  if rest.is_empty() { "{indent}|{tokens.join("|")}" } else { none }
}

test "a sentence splits as itself in the usual way" (text: Text) {
  expect cuts_as(text, text) == cuts_of(text)
  expect plain_cuts_as(text, text) == cuts_of(text)
}

const spaces =
  List.filled_by(0x3100, code => Char.of(u32(code)) else 'x').filter(char => char.is_space())

test "every kind of whitespace is seen, on either side of a block's edge" {
  expect spaces.size == 25
  for space in spaces {
    for size in 59..=65 {
      word = "x".repeat(size)
      expect cuts_of("{word}{space}“y") == "|{word}{space}|“y"
    }
  }
}

test "long sentences are cut up, or refused, as by the plain version" (seed: u32) {
  var rng = random.new(seed), text = "", spaced = ""
  pieces: List<Text> = [
    "a",
    "talks",
    "غزة",
    "«",
    "”",
    "\0",
    "\u{200b}",
    " ",
    " ",
    "\n",
    "\u{a0}",
    "\u{2003}",
  ]
  for _ in 0..rng.below(90) {
    piece = pieces[rng.below(pieces.size)]
    text.add(piece)
    spaced.add(if rng.chance(0.01) { pieces[rng.below(pieces.size)] } else { piece })
    while rng.chance(0.1) {
      spaced.add(if rng.chance(0.9) { " " } else { "\t" })
    }
  }

  expect cuts_as(text, spaced) == plain_cuts_as(text, spaced)
  expect plain_cuts_as(text, text) == cuts_of(text)
}
