// Checks what a wide search finds, and how it's reported. In these sentences, | is a cut.
import precedent { Example, Index, Language }
import ./helpers { index_of, summary, targets }

fn sources(examples: [Example]) -> List<Text> {
  examples.map(example => "{example.pair}: {example.source.highlighted()}")
}

// Returns a sentence with each occurrence in it marked in turn.
fn marks(language: Language, phrase: Str, sentence: Str) -> List<Text> {
  report = index_of([(sentence, sentence, "")]).wide_search(language, phrase, 99).report
  report.unclear.examples.map(example => example.source.highlighted())
}

test "an Arabic phrase may have a prefix on its first word, and nowhere else" {
  expect marks(:arabic, "حزب الله", "وَبحزب الله.") == ["[وَبحزب الله]."]
  expect marks(:arabic, "حزب الله", "لـ«حزب الله»،") == ["[لـ«حزب الله»]،"]
  expect marks(:arabic, "حزب الله", each("حزب والله", "وحزب والله", "وحزب", "حزب الله's")) == []
}

test "an English phrase may have 's on its last word, and nowhere else" {
  expect marks(:english, "prime minister", "(Prime Minister’s)") == ["([Prime Minister’s])"]
  expect marks(:english, "prime minister", each("prime's minister", "وprime minister")) == []
}

test "nothing is taken off the typed phrase" {
  expect marks(:arabic, "ولبنان", "لبنان") == [] and marks(:english, "Gaza's", "Gaza") == []
}

test "a phrase with no words, or an unknown one, has no occurrences" {
  expect marks(each(Language.all), each("", " ", "غزة مصر", "مصر غزة"), "و وغزة 's") == []
}

test "a wide phrase doesn't match across two sentences" {
  index = index_of([("وحزب", "prime", ""), ("الله", "minister's", "")])
  expect index.wide_search(:arabic, "حزب الله").report.occurrences == 0
  expect index.wide_search(:english, "prime minister").report.occurrences == 0
}

test "ties and first examples go by the archive's order, across all forms" {
  index = index_of([
    ("فبمصر", "Cairo", "0-0"),
    ("كمصر", "Egypt", "0-0"),
    ("مصر", "Egypt", "0-0"),
    ("ومصر", "Cairo", "0-0"),
  ])

  report = index.wide_search(:arabic, "مصر", max_examples: 1).report
  expect summary(report) == "4: 2 Cairo, 2 Egypt, 0 unclear"
  expect report.translations.flat_map(found => sources(found.examples))
    == ["0: [فبمصر]", "1: [كمصر]"]
}

fn possessives() -> Index {
  index_of([
    ("جيش لبنان", "Lebanon’s army", "0-1 1-0"),
    ("جيش لبنان", "Lebanon|'s army", "0-2 1-0"),
    ("دور أمريكا", "The U.S.'s role", "0-2 1-1"),
  ])
}

test "possessives are counted with the name" {
  lebanon = possessives().wide_search(:english, "Lebanon")
  expect summary(lebanon.report) == "2: 2 لبنان, 0 unclear"
  expect targets(lebanon.report.translations[0].examples) == ["0: جيش [لبنان]", "1: جيش [لبنان]"]

  states = possessives().wide_search(:english, "U.S.")
  expect summary(states.report) == "1: 1 أمريكا, 0 unclear"
}

test "a shortened word is found where it was cut from ل, ول or فل, which isn't marked" {
  prefix = each("ل", "وَل", "فلـ", "«ل")
  expect marks(:arabic, "الأمم المتحدة", "{prefix}|لأمم المتحدة") == ["{prefix}[لأمم المتحدة]"]
  expect marks(:arabic, "اللجنة", "{prefix}|لجنة") == ["{prefix}[لجنة]"]
  expect marks(:arabic, "الأمم", "و|ل|لأمم") == ["ول[لأمم]"]
}

test "a shortened word isn't found alone, after a space or after another piece" {
  sentence = each("لجنة", "ل لجنة", "ل\u{a0}لجنة", "و|لجنة", "بل|لجنة", "لل|جنة")
  expect marks(:arabic, "اللجنة", sentence) == []
  expect marks(:english, "اللجنة", "ل|لجنة") == []
  expect index_of([("ل", "", ""), ("لجنة", "", "")])
      .wide_search(:arabic, "اللجنة").report.occurrences
    == 0
}
