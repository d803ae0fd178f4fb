// Worked examples of searches in which several rules meet. In these sentences, | is a cut.
import ./helpers { first_target, forms, index_of, sources, spellings, summary, targets }

test "a translation takes in its article, and then the quote before that" {
  index = index_of([
    ("قال «|ال|جزيرة|» نت", "Aljazeera.net said", "0-1 3-0 5-0"),
    ("قال «الجزيرة» نت", "Aljazeera.net said", "0-1 1-0 2-0"),
  ])

  report = index.search(:english, "Aljazeera.net")
  expect summary(report) == "2: 2 «الجزيرة» نت, 0 unclear"
  expect spellings(report) == ["2 «الجزيرة» نت"]
  expect targets(report.translations[0].examples)
    == ["0: قال [«الجزيرة» نت]", "1: قال [«الجزيرة» نت]"]
}

test "a phrase and a form take in nothing" {
  index = index_of([("قال لـ«حزب الله|»", "He told Hezbollah", "0-1 1-2 2-2")])
  wide = index.wide_search(:arabic, "حزب الله")
  expect summary(wide.report) == "1: 1 Hezbollah, 0 unclear"
  expect forms(wide) == ["1 لـ«حزب الله"]
  expect sources(wide.report.translations[0].examples) == ["0: قال [لـ«حزب الله]»"]
}

test "a direction mark before the last stop of initials makes another spelling" {
  index = index_of([
    ("أمريكا", "U.S\u{200e}.", "0-0"),
    ("أمريكا", "U.S.", "0-0"),
    ("أمريكا", "U.S.", "0-0"),
  ])

  report = index.search(:arabic, "أمريكا")
  expect summary(report) == "3: 3 U.S., 0 unclear"
  expect spellings(report) == ["2 U.S.", "1 U.S"]
  expect targets(report.translations[0].examples)[0] == "0: [U.S]\u{200e}."
}

test "a stop that's taken in before a number is its decimal point" {
  report = index_of([("خمسة", "3|.|5", "0-2")]).search(:arabic, "خمسة")
  expect summary(report) == "1: 1 .5, 0 unclear"
  expect first_target(report) == "3[.5]"
}

test "a word's own stop may come inside a phrase, but a mark or a comma that stands alone may not" {
  index = index_of([
    ("الأمم المتحدة", "united. Nations", "0-1 1-0"),
    ("الأمم المتحدة", "United \u{200e} Nations", "0-2 1-0"),
    ("الأمم المتحدة", "United , Nations", "0-2 1-0"),
  ])

  report = index.search(:english, "United Nations")
  expect report.occurrences == 1
  expect sources(report.translations[0].examples) == ["0: [united. Nations]"]
}

test "overlapping occurrences each count, and so does a pair that's added twice" {
  index = index_of([
    ("لا لا لا", "no no no", "0-0 1-1 2-1 2-2"),
    ("لا لا لا", "no no no", "0-0 1-1 2-1 2-2"),
  ])

  report = index.search(:english, "no no")
  expect summary(report) == "4: 2 لا لا, 2 unclear"
  expect sources(report.translations[0].examples) == ["0: no [no no]", "1: no [no no]"]
  expect sources(report.unclear.examples) == ["0: [no no] no", "1: [no no] no"]
}

test "an apostrophe pairs only with a single quote, and Arabic initials lose their last stop" {
  index = index_of([
    ("حزب العمال", "“Workers’ Party”", "0-1 1-0"),
    ("حزب العمال", "‘Workers’ Party’", "0-1 1-0"),
    ("ق.م.", "BC", "0-0"),
  ])

  report = index.search(:arabic, "حزب العمال")
  expect summary(report) == "2: 2 Workers’ Party, 0 unclear"
  expect spellings(report) == ["1 Workers’ Party", "1 ‘Workers’ Party’"]
  expect summary(index.search(:english, "BC")) == "1: 1 ق.م, 0 unclear"
}

test "characters that only look alike don't match, but Unicode's equivalents do" {
  index = index_of([("٥٪ ٣٫٥ ا\u{6cc}ران", "Israel\u{2013}Hamas 10²", "")])
  expect index.search(:arabic, each("5%", "3.5", "ايران")).occurrences == 0
  expect index.search(:english, "Israel-Hamas").occurrences == 0

  report = index.search(:english, "102")
  expect summary(report) == "1: 1 unclear"
  expect sources(report.unclear.examples) == ["0: Israel\u{2013}Hamas [10²]"]
}
