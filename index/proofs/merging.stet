// Says what merging spellings keeps, and what its maps hold.
part of merging

pub spec fn have_same_totals(first: [Spelling], second: [Spelling]) -> Bool {
  first.sum(spelling => spelling.count) == second.sum(spelling => spelling.count)
    and every text: Text {
      true_report.count_among(first, text) == true_report.count_among(second, text)
    }
}

pub spec fn are_among(spellings: [Spelling], all: [Spelling]) -> Bool {
  every spelling in spellings {
    any other in all { other.text == spelling.text }
  }
}

// Whether the map has the first position of each text among the first `count`.
spec fn are_firsts(firsts: Map<Text, Size>, spellings: [Spelling], count: Int) -> Bool {
  count <= spellings.size
    and (every text, at in firsts { at < count and spellings[at].text == text })
    and every at in 0..count {
      firsts.get(spellings[at].text) is some(first) and first <= at
    }
}

// Whether the map has the position of each spelling by its reading, and nothing else.
spec fn are_places(places: Map<Text, Size>, spellings: [Spelling]) -> Bool {
  (every reading, at in places {
    at < spellings.size and reading == readings.reading_by_code(spellings[at].text)
  })
    and every at, spelling in spellings {
      any reading, place in places {
        place == at and reading == readings.reading_by_code(spelling.text)
      }
    }
}
