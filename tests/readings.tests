// Checks that texts which an editor reads as the same are one spelling.
import precedent { Report }
import ./helpers { index_of, summary, targets }

fn spellings(report: Report) -> List<Text> {
  report.translations.flat_map(found => found.spellings).map(one => "{one.count} {one.text}")
}

test "a letter that's encoded in two ways is one spelling, and one form" {
  index = index_of([
    ("قال أردوغان", "Erdogan said", "0-1 1-0"),
    ("قال أردوغان", "Erdogan said", "0-1 1-0"),
    ("قال أردوغان", "Erdogan said", "0-1 1-0"),
    ("قال أردوغان", "Erdo\u{11f}an said", "0-1 1-0"),
    ("قال أردوغان", "Erdo\u{11f}an said", "0-1 1-0"),
    ("قال أردوغان", "Erdog\u{306}an said", "0-1 1-0"),
    ("قال أردوغان", "Erdog\u{306}an said", "0-1 1-0"),
  ])

  report = index.search(:arabic, "أردوغان", max_examples: 7)
  expect summary(report) == "7: 7 Erdo\u{11f}an, 0 unclear"
  expect spellings(report) == ["4 Erdo\u{11f}an", "3 Erdogan"]
  expect targets(report.translations[0].examples)[5..]
    == ["5: [Erdog\u{306}an] said", "6: [Erdog\u{306}an] said"]

  forms = index.wide_search(:english, "Erdogan").forms
  expect forms.map(form => "{form.count} {form.text}") == ["7 Erdo\u{11f}an"]
}

test "what can't be seen doesn't make another spelling" {
  index = index_of([
    ("الأمم المتحدة", "United\u{a0}Nations", "0-1 1-0"),
    ("الأمم المتحدة", "Uni\u{ad}ted Nations", "0-1 1-0"),
    ("الأمم المتحدة", "United Nations", "0-1 1-0"),
    ("الأمم المتحدة", "United  Nations", "0-1 1-0"),
    ("الأمم المتحدة", "United Nations", "0-1 1-0"),
    ("الأمم المتحدة", "United \u{200e} Nations", "0-2 1-0"),
    ("الأمم المتحدة", "UNITED NATIONS", "0-1 1-0"),
  ])

  report = index.search(:arabic, "الأمم المتحدة")
  expect summary(report) == "7: 7 United Nations, 0 unclear"
  expect spellings(report) == ["6 United Nations", "1 UNITED NATIONS"]
}

test "the order of a shadda and its vowel doesn't make another spelling, but a tatweel does" {
  index = index_of([
    ("محمد", "Muhammad", "0-0"),
    ("محم\u{651}\u{64e}د", "Muhammad", "0-0"),
    ("محم\u{64e}\u{651}د", "Muhammad", "0-0"),
    ("محـمد", "Muhammad", "0-0"),
  ])

  report = index.search(:english, "Muhammad")
  expect summary(report) == "4: 4 محم\u{651}\u{64e}د, 0 unclear"
  expect spellings(report) == ["2 محم\u{651}\u{64e}د", "1 محمد", "1 محـمد"]
}
