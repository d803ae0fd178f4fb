// Checks that a translation takes in the quotes, brackets and stops that were cut from its ends. In
// these sentences, | is a cut.
import precedent { Spelling }
import ./helpers { index_of, summary, targets }

test "a closing quote that was cut off is taken in" {
  index = index_of([
    ("قال حزب «|الله|»|.", "Hezbollah said.", "0-1 1-0 3-0 5-1"),
    ("قال حزب «الله»", "Hezbollah said", "0-1 1-0 2-0"),
    ("قالت «|حماس|»", "Hamas said", "0-1 2-0"),
  ])

  report = index.search(:english, "Hezbollah")
  expect summary(report) == "2: 2 حزب «الله», 0 unclear"
  expect report.translations[0].spellings == [Spelling { text: "حزب «الله»", count: 2 }]
  expect targets(report.translations[0].examples)[0] == "0: قال [حزب «الله»]."

  hamas = index.search(:english, "Hamas")
  expect summary(hamas) == "1: 1 حماس, 0 unclear"
  expect targets(hamas.translations[0].examples) == ["2: قالت «[حماس]»"]
}

test "so are an English bracket and stop, and a quote after a prefix's word" {
  index = index_of([
    ("قالت الأمم المتحدة", "The United Nations (|UN|)|, he said", "0-8 1-2 1-4 2-1"),
    ("قالت أمريكا", "The U.S|. said", "0-3 1-1"),
    ("فتح وحماس", "Fatah and \"|Hamas|\" movement", "0-0 1-1 1-3 1-5"),
  ])

  expect summary(index.search(:arabic, "الأمم المتحدة")) == "1: 1 United Nations (UN), 0 unclear"
  expect summary(index.search(:arabic, "أمريكا")) == "1: 1 U.S., 0 unclear"
  expect summary(index.wide_search(:arabic, "حماس").report) == "1: 1 \"Hamas\" movement, 0 unclear"
}

test "a quote that links outside the phrase, a quote after a space and a dash stay out" {
  index = index_of([
    ("حزب «|الله|»", "\"|Hezbollah|\"", "0-1 2-1 3-2"),
    ("قال حزب « الله »", "Hezbollah said", "0-1 1-0 3-0"),
    ("قال الأسد", "al|-|Assad said", "0-3 1-2"),
  ])

  expect summary(index.search(:english, "Hezbollah")) == "2: 1 حزب «الله, 1 حزب « الله, 0 unclear"
  expect summary(index.search(:arabic, "الأسد")) == "1: 1 Assad, 0 unclear"
}

test "a translation takes in both its article and its quote" {
  index = index_of([("قالت ال|«|فيفا|»", "FIFA said", "0-1 2-0 3-0")])
  expect summary(index.search(:english, "FIFA")) == "1: 1 ال«فيفا», 0 unclear"
}
