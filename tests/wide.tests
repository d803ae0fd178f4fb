// Checks what a wide search finds, and how it's reported. In these sentences, | is a cut.
import precedent { Index, Language }
import ./helpers { first_target, forms, index_of, sources, summary, targets }

// Returns a sentence with each occurrence in it marked in turn.
fn marks(language: Language, phrase: Str, sentence: Str) -> List<Text> {
  report = index_of([(sentence, sentence, "")]).wide_search(language, phrase, 99).report
  report.unclear.examples.map(example => example.source.highlighted())
}

test "an Arabic phrase may have a prefix on its first word, and nowhere else" {
  expect marks(:arabic, "حزب الله", "وَبحزب الله.") == ["[وَبحزب الله]."]
  expect marks(:arabic, "حزب الله", "لـ«حزب الله»،") == ["[لـ«حزب الله»]،"]
  expect marks(:arabic, "حزب الله", each("حزب والله", "وحزب والله", "وحزب", "حزب الله's")) == []
}

test "an English phrase may have 's on its last word, and nowhere else" {
  expect marks(:english, "prime minister", "(Prime Minister’s)") == ["([Prime Minister’s])"]
  expect marks(:english, "prime minister", each("prime's minister", "وprime minister")) == []
}

test "nothing is taken off the typed phrase" {
  expect marks(:arabic, "ولبنان", "لبنان") == [] and marks(:english, "Gaza's", "Gaza") == []
}

test "a phrase with no words, or an unknown one, has no occurrences" {
  expect marks(each(Language.all), each("", " ", "غزة مصر", "مصر غزة"), "و وغزة 's") == []
}

test "a wide phrase doesn't match across two sentences" {
  index = index_of([("وحزب", "prime", ""), ("الله", "minister's", "")])
  expect index.wide_search(:arabic, "حزب الله").report.occurrences == 0
  expect index.wide_search(:english, "prime minister").report.occurrences == 0
}

test "ties and first examples go by the archive's order, across all forms" {
  index = index_of([
    ("فبمصر", "Cairo", "0-0"),
    ("كمصر", "Egypt", "0-0"),
    ("مصر", "Egypt", "0-0"),
    ("ومصر", "Cairo", "0-0"),
  ])

  report = index.wide_search(:arabic, "مصر", max_examples: 1).report
  expect summary(report) == "4: 2 Cairo, 2 Egypt, 0 unclear"
  expect report.translations.flat_map(found => sources(found.examples))
    == ["0: [فبمصر]", "1: [كمصر]"]
}

fn possessives() -> Index {
  index_of([
    ("جيش لبنان", "Lebanon’s army", "0-1 1-0"),
    ("جيش لبنان", "Lebanon|'s army", "0-2 1-0"),
    ("دور أمريكا", "The U.S.'s role", "0-2 1-1"),
  ])
}

test "possessives are counted with the name" {
  lebanon = possessives().wide_search(:english, "Lebanon")
  expect summary(lebanon.report) == "2: 2 لبنان, 0 unclear"
  expect targets(lebanon.report.translations[0].examples) == ["0: جيش [لبنان]", "1: جيش [لبنان]"]
  expect forms(lebanon) == ["1 Lebanon’s", "1 Lebanon"]

  states = possessives().wide_search(:english, "U.S.")
  expect summary(states.report) == "1: 1 أمريكا, 0 unclear"
  expect forms(states) == ["1 U.S.'s"]
}

test "a shortened word is found where it was cut from ل, ول or فل, which isn't marked" {
  prefix = each("ل", "وَل", "فلـ", "«ل")
  expect marks(:arabic, "الأمم المتحدة", "{prefix}|لأمم المتحدة") == ["{prefix}[لأمم المتحدة]"]
  expect marks(:arabic, "اللجنة", "{prefix}|لجنة") == ["{prefix}[لجنة]"]
  expect marks(:arabic, "الأمم", "و|ل|لأمم") == ["ول[لأمم]"]
}

test "a shortened word isn't found alone, after a space or after another piece" {
  sentence = each("لجنة", "ل لجنة", "ل\u{a0}لجنة", "و|لجنة", "بل|لجنة", "لل|جنة")
  expect marks(:arabic, "اللجنة", sentence) == []
  expect marks(:english, "اللجنة", "ل|لجنة") == []
  expect index_of([("ل", "", ""), ("لجنة", "", "")])
      .wide_search(:arabic, "اللجنة").report.occurrences
    == 0
}

fn lebanon() -> Index {
  index_of([
    ("سوريا ولبنان", "Syria and Lebanon", "0-0 1-1 1-2"),
    ("مساعدات للبنان.", "Aid for Lebanon.", "0-0 1-1 1-2"),
    ("زار لبنان", "He visited Lebanon", "0-0 0-1 1-2"),
    ("وبلبنان أزمة", "And in Lebanon, a crisis", "0-0 0-1 0-2 1-4"),
    ("مصر وَلُبنان", "Egypt and Lebanon", "0-0"),
  ])
}

test "one name in four forms has one translation" {
  wide = lebanon().wide_search(:arabic, "لبنان")
  expect summary(wide.report) == "5: 4 Lebanon, 1 unclear"
  examples = wide.report.translations[0].examples
  expect sources(examples) == ["0: سوريا [ولبنان]", "1: مساعدات [للبنان].", "2: زار [لبنان]"]
  expect targets(examples)
    == ["0: Syria and [Lebanon]", "1: Aid for [Lebanon].", "2: He visited [Lebanon]"]

  expect sources(wide.report.unclear.examples) == ["4: مصر [وَلُبنان]"]
  expect forms(wide) == ["2 ولبنان", "1 للبنان", "1 لبنان", "1 وبلبنان"]
}

test "a plain search finds no prefix, and one that's typed keeps its words" {
  expect summary(lebanon().search(:arabic, "لبنان")) == "1: 1 Lebanon, 0 unclear"
  typed = lebanon().search(:arabic, "ولبنان")
  expect summary(typed) == "2: 1 and Lebanon, 1 unclear"
  expect lebanon().wide_search(:arabic, "ولبنان").report == typed
}

test "the shortened article is found cut and uncut" {
  index = index_of([
    ("رسالة للأمم المتحدة", "A letter to the United Nations", "0-1 1-2 1-5 2-4"),
    ("رسالة ل|لأمم المتحدة", "A letter to the UN", "0-1 1-2 2-4 3-4"),
    ("رسالة لأمم المتحدة", "A letter", "0-1"),
    ("الأمم والمتحدة", "Nations", "0-0"),
  ])

  wide = index.wide_search(:arabic, "الأمم المتحدة")
  expect summary(wide.report) == "2: 1 United Nations, 1 UN, 0 unclear"
  expect wide.report.translations.flat_map(found => targets(found.examples))
    == ["0: A letter to the [United Nations]", "1: A letter to the [UN]"]
  expect forms(wide) == ["1 للأمم المتحدة", "1 لأمم المتحدة"]
}

test "the article may be shortened further, or not at all" {
  index =
    index_of([("للجنة", "to the committee", "0-0 0-1 0-2"), ("لألمانيا", "for Germany", "0-0 0-1")])
  expect summary(index.wide_search(:arabic, "اللجنة").report) == "1: 1 the committee, 0 unclear"
  expect summary(index.wide_search(:arabic, "ألمانيا").report) == "1: 1 Germany, 0 unclear"
}

test "a name is found in quotes after its prefix" {
  index = index_of([
    ("قال لـ«حماس»", "He said to Hamas", "0-0 0-1 1-2 1-3"),
    ("فتح و\"حماس\"", "Fatah and Hamas", "0-0 1-1 1-2"),
    ("لحماس", "of Hamas", "0-0 0-1"),
  ])

  wide = index.wide_search(:arabic, "حماس")
  expect summary(wide.report) == "3: 3 Hamas, 0 unclear"
  expect forms(wide) == ["1 لـ«حماس»", "1 و\"حماس\"", "1 لحماس"]
}

test "another letter's word, an only word and the words of a bare name aren't dropped" {
  index = index_of([
    ("وغزة", "in Gaza", "0-0 0-1"),
    ("بغزة", "in", "0-0"),
    ("وغزة أيضا", "and also Gaza", "0-0 0-2 1-1"),
    ("غزة", "and Gaza", "0-0 0-1"),
  ])

  expect summary(index.wide_search(:arabic, "غزة").report)
    == "4: 1 in Gaza, 1 in, 1 and Gaza, 1 unclear"
}

fn english_for_gaza(arabic: Str, english: Str, links: Str) -> Text {
  first_target(index_of([(arabic, english, links)]).wide_search(:arabic, "غزة").report)
}

test "each letter drops just its own words" {
  all = [("و", "and"), ("ف", "so"), ("ب", "in at with by"), ("ل", "to for of"), ("ك", "as like")]
  for (letter, own) in all {
    for word in all.flat_map(((_, list)) => list.words().list()) + ["the", "into"] {
      expected = if own.words().has(word) { "{word} [Gaza]" } else { "[{word} Gaza]" }
      expect english_for_gaza("{letter}غزة", "{word} Gaza", "0-0 0-1") == expected
    }
  }
}

test "each letter drops one word in turn, and then any that are unlinked" {
  expect english_for_gaza("وبغزة", "“AND, in Gaza", "0-0 0-1 0-2") == "“AND, in [Gaza]"
  expect english_for_gaza("وبغزة", "in Gaza", "0-0 0-1") == "in [Gaza]"
  expect english_for_gaza("وبغزة", "in and Gaza", "0-0 0-1 0-2") == "in [and Gaza]"
  expect english_for_gaza("وبغزة", "and in", "0-0 0-1") == "and [in]"
  expect english_for_gaza("وغزة", "and and Gaza", "0-0 0-1 0-2") == "and [and Gaza]"
  expect english_for_gaza("وبغزة", "and only then in old Gaza", "0-0 0-3 0-5")
    == "and only then in old [Gaza]"
}

test "a prefix that was cut off isn't the occurrence's, and drops nothing" {
  expect english_for_gaza("و|غزة", "and Gaza", "1-0 1-1") == "[and Gaza]"
  expect english_for_gaza("و|بغزة", "and in Gaza", "1-0 1-1 1-2") == "[and in Gaza]"
  report = index_of([("ل|لأمم", "to nations", "1-0 1-1")]).wide_search(:arabic, "الأمم").report
  expect summary(report) == "1: 1 to nations, 0 unclear"
}

test "a prefix drops the same however its stretch was cut" {
  (english, expected) = each(
    ("in|.", "[in]."),
    ("in|-|house talks", "[in-house talks]"),
    ("(|in Gaza|)", "(in [Gaza])"),
    ("in|, Gaza", "in, [Gaza]"),
    ("wi|th Gaza", "with [Gaza]"),
  )

  for text in [english, english.replace("|", "")] {
    links = List.filled_by(text.replace("|", " ").words().count(), at => "0-{at}").join(" ")
    expect english_for_gaza("بغزة", text, links) == expected
  }
}

test "a form is shown in its commonest spelling, and the commonest form is first" {
  wide =
    index_of([("غزة وغزة، وغـزة «وغـزة»", "", "")]).wide_search(:arabic, "غزة", max_examples: 0)
  expect forms(wide) == ["3 وغـزة", "1 غزة"]
  expect forms(lebanon().wide_search(:arabic, each("", "غزة"))) == []
}

test "a false form is counted until it's skipped, and a plain occurrence always is" {
  index = index_of([
    ("حث مصر", "He urged Egypt", "0-1 1-2"),
    ("بحث الأزمة", "He discussed the crisis", "0-1 1-3"),
    ("وحث قطر", "And he urged Qatar", "0-0 0-2 1-3"),
  ])

  expect summary(index.wide_search(:arabic, "حث").report) == "3: 2 urged, 1 discussed, 0 unclear"
  wide = index.wide_search(:arabic, "حث", skip: ["بَحث", "حث"])
  expect summary(wide.report) == "2: 2 urged, 0 unclear"
  expect targets(wide.report.translations[0].examples)
    == ["0: He [urged] Egypt", "2: And he [urged] Qatar"]

  expect forms(wide) == ["1 حث", "1 وحث"]
}

test "skipping goes by an occurrence's first Arabic word, which may be a piece" {
  index = index_of([("للأمم المتحدة ل|لأمم المتحدة", "", "")])
  (skip, left) = each(
    ("«للأمم»", "1 لأمم المتحدة"),
    (" للأمم المتحدة", "1 لأمم المتحدة"),
    ("لأمم", "1 للأمم المتحدة"),
    ("ل المتحدة مصر", "1 للأمم المتحدة, 1 لأمم المتحدة"),
    ("", "1 للأمم المتحدة, 1 لأمم المتحدة"),
  )

  expect forms(index.wide_search(:arabic, "الأمم المتحدة", skip: [skip])).join(", ") == left
}

test "skipping goes by an occurrence's last English word" {
  index = index_of([("", "so it so it’s so it.'s", "")])
  expect forms(index.wide_search(:english, "so it", skip: ["IT'S", "it", "so"]))
    == ["1 so it", "1 so it.'s"]
}
