import unicode
import ./tests/helpers { index_of, summary }

fn newsroom() -> Index {
  index_of([
    ("قالت الأمم المتحدة", "The UN said", "0-2 1-0 1-1 2-1"),
    ("دعت الأُمم المتحدة.", "the United Nations called.", "0-3 1-2 2-1"),
    ("مقر «الامم المتحدة»", "UNITED NATIONS headquarters", "0-2 1-1 2-0"),
    ("قوات الأمم المتحدة", "peacekeepers", "0-0 1-0 2-0"),
    ("في الأمم المتحدة", "at the United Nations.", "0-0 1-3 2-2"),
    ("أمام الأمم المتحدة", "before the body", "0-0"),
  ])
}

test "a phrase's translations are counted, commonest first" {
  report = newsroom().search(:arabic, "الأمم المتحدة")
  expect summary(report) == "6: 3 United Nations, 1 The UN, 2 unclear"
  expect report.translations[0].spellings == [
    Spelling { text: "United Nations", count: 2 },
    Spelling { text: "UNITED NATIONS", count: 1 },
  ]
}

test "English is searched in the same way" {
  index = newsroom()
  expect summary(index.search(:english, " united\tnations ")) == "3: 3 الأُمم المتحدة, 0 unclear"
  expect summary(index.search(:english, "UN")) == "1: 1 unclear"
  expect summary(index.search(:english, "peacekeepers")) == "1: 1 قوات الأمم المتحدة, 0 unclear"
}

fn shown(examples: [Example]) -> List<Text> {
  examples.map(found => "{found.pair}: {found.source.highlighted()} = {found.target.highlighted()}")
}

test "examples keep their wording, with the phrase and its translation marked" {
  report = newsroom().search(:arabic, "الامم المتحدة", max_examples: 2)
  expect shown(report.translations[0].examples) == [
    "1: دعت [الأُمم المتحدة]. = the [United Nations] called.",
    "2: مقر «[الامم المتحدة]» = [UNITED NATIONS] headquarters",
  ]

  expect shown(report.unclear.examples)
    == ["3: قوات [الأمم المتحدة] = peacekeepers", "5: أمام [الأمم المتحدة] = before the body"]
}

test "examples keep their whitespace, and each occurrence in a sentence is its own" {
  report = index_of([("\tلا  لا\n", "  No,\u{a0}no! ", "0-0 1-1")]).search(:english, "no")
  expect shown(report.translations[0].examples)
    == ["0:   [No],\u{a0}no!  = \t[لا]  لا\n", "0:   No,\u{a0}[no]!  = \tلا  [لا]\n"]
}

test "the first sentence may start with a long indent" {
  indent = " ".repeat(40)
  report = index_of([("{indent}نعم", "yes", "0-0")]).search(:arabic, "نعم")
  expect shown(report.translations[0].examples) == ["0: {indent}[نعم] = [yes]"]
}

test "a search for no examples has the same counts" {
  report = newsroom().search(:arabic, "الأمم المتحدة", max_examples: 0)
  expect summary(report) == "6: 3 United Nations, 1 The UN, 2 unclear"
  expect report.translations.all(found => found.examples.is_empty())
    and report.unclear.examples == []
}

test "a phrase that isn't there has no occurrences" {
  phrase = each("", "  ", "League", "Nations United", "said the", "الأمم")
  expect summary(newsroom().search(:english, phrase)) == "0: 0 unclear"
  expect summary(index_of([]).search(:english, phrase)) == "0: 0 unclear"
}

test "a name is found behind a prefix that was cut off" {
  var builder = Builder.new()
  builder.add("لبنان", "Lebanon", parse_links("0-0"))
  builder.add_segmented(
    Segmented { text: "سوريا ولبنان.", words: "سوريا و لبنان ." },
    Segmented { text: "Syria and Lebanon.", words: "Syria and Lebanon ." },
    parse_links("0-0 1-1 2-2 3-3"),
  )

  index = builder.finish()
  expect shown(index.search(:arabic, "لبنان").translations[0].examples)
    == ["0: [لبنان] = [Lebanon]", "1: سوريا و[لبنان]. = Syria and [Lebanon]."]

  expect summary(index.search(:english, "and Lebanon")) == "1: 1 ولبنان, 0 unclear"
  expect summary(index.search(:arabic, "و لبنان")) == "1: 1 and Lebanon, 0 unclear"
}

test "words that don't spell their sentence are refused, and change nothing" {
  var builder = Builder.new()
  good = Segmented { text: "ab", words: "a b" }
  bad = Segmented { text: "ab", words: "a+ b" }
  expect builder.add_segmented(bad, good, []) fails :words_differ(:arabic)
  expect builder.add_segmented(good, bad, []) fails :words_differ(:english)
  expect builder == Builder.new()
}

test "a pair with a link past its end is refused, and changes nothing" {
  var builder = Builder.new()
  expect builder.add("نعم", "yes", parse_links("0-0")) == 0
  before = copy builder
  expect builder.add("لا", "no", parse_links("0-0 1-0")) fails :no_such_word(:arabic, Link {
    arabic: 1,
    english: 0,
  })

  expect builder.add("لا", " ", parse_links("0-0")) fails :no_such_word(:english, _)
  expect builder == before
  expect builder.add("", "", []) == 1
  expect builder.finish().pair_count() == 2
}

test "a pair that doesn't fit is refused, and changes nothing" {
  var builder = Builder { ..Builder.new(), max_positions: 6 }
  builder.add("نعم نعم", "yes yes", [])
  before = copy builder
  expect builder.add("لا لا لا", "no", []) fails :full(:arabic)
  expect builder.add("لا", "no no no", []) fails :full(:english)
  expect builder == before
  expect builder.add("لا لا", "no no", []) == 1
}

test "a refusal says what's wrong" {
  expect "{Refusal.no_such_word(:english, Link { arabic: 2, english: 7 })}"
    == "the link 2-7 is past the end of the English sentence"

  expect "{Refusal.words_differ(:arabic)}" == "the Arabic words don't spell their sentence"
  expect "{Refusal.full(:arabic)}"
    == "the index can't hold more than 2147483646 Arabic words and sentences"
}

// The plain version in tests/ knows only the characters that its archives are drawn from.
test "any word of any text is found, and quoted as it was" (first: Text, second: Text) {
  arabic = "{first} {second}"
  english = "{second}\u{2003}{first}"
  size = unicode.words(arabic).size
  var builder = Builder.new()
  builder.add(arabic, english, List.filled_by(size, at => Link { arabic: at, english: at }))
  index = builder.finish()
  for phrase in unicode.words(arabic) + [arabic[..]] {
    report = index.search(:arabic, phrase)
    expect (report.occurrences > 0) == (size > 0) and report.unclear.count == 0
    for translation in report.translations {
      example = translation.examples[0]
      expect example.source.highlighted("", "") == arabic
      expect example.target.highlighted("", "") == english
    }
  }
}
