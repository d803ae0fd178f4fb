// Merges a translation's spellings, so that no two of them read the same.
part proofs/merging

import ../precedent { Spelling }
import ./readings
import ./true_report

// Most translations have only a few spellings, and scanning those costs less than making a map. But
// the scans take quadratic time, so a longer list gets a map. Both give the same answer.
const max_scanned = 32

// Adds up the spellings that read the same, and puts the commonest first. A tie goes to the one
// that was seen first.
pub fn merge(edit spellings: List<Spelling>) {
  claim have_same_totals(spellings, old spellings), true_report.are_distinct(spellings)
  claim every spelling in spellings { 0 < spelling.count <= spellings[0].count }
  claim are_among(spellings, old spellings)

  // One text may be listed several times, as when it was cut in different ways or counted on
  // different cores. Its copies are added up first, since a spelling is shown as it was most often
  // published, and only a text's whole count can tell that.
  add_up_copies(edit spellings)

  // Different texts can't read the same if each is its own reading, as is usual.
  if spellings.any(spelling => not readings.is_own_reading(spelling.text)) {
    spellings = joined_by_reading(spellings)
  }

  spellings.sort_by(spelling => -spelling.count)
}

// Adds up the spellings that have the same bytes, where the first of them was.
inline fn add_up_copies(edit spellings: List<Spelling>) {
  claim have_same_totals(spellings, old spellings), are_among(spellings, old spellings)
  claim every j, spelling in spellings {
    spelling.count > 0 and every i in 0..j { spellings[i].text != spelling.text }
  }

  var firsts = Map<Text, Size>()
  for i in 0..spellings.size {
    invariant spellings.size == old spellings.size, have_same_totals(spellings, old spellings)
    invariant every j, spelling in spellings { spelling.text == (old spellings)[j].text }
    invariant every j in 0..i {
      spellings[j].count == 0 or every k in 0..j { spellings[k].text != spellings[j].text }
    }

    invariant spellings.size <= max_scanned or are_firsts(firsts, spellings, i)

    first = if spellings.size <= max_scanned {
      spellings[..i].find_where(earlier => earlier.text == spellings[i].text) else i
    } else {
      firsts.get_or_insert(spellings[i].text, i)
    }

    count = replace(edit spellings[i].count, 0)
    spellings[first].count += count
  }

  spellings.retain(spelling => spelling.count > 0)
}

// Adds up the spellings that read the same. Each sum takes the text that has the highest count, or
// the first of those, so no text should be listed twice.
fn joined_by_reading(spellings: [Spelling]) -> List<Spelling> {
  proved require every spelling in spellings { spelling.count > 0 }

  claim have_same_totals(result, spellings),
    true_report.are_distinct(result),
    are_among(result, spellings)
  claim every spelling in result { spelling.count > 0 }

  var joined = List<Spelling>(), shown_counts = List<Size>(), places = Map<Text, Size>()
  for n, spelling in spellings {
    invariant have_same_totals(joined, spellings[..n]), are_among(joined, spellings)
    invariant are_places(places, joined), every one in joined { one.count > 0 }

    at = places.get_or_insert(readings.reading(spelling.text), joined.size)
    if at == joined.size {
      joined.push(spelling)
      shown_counts.push(spelling.count)
      continue
    }

    joined[at].count += spelling.count
    if spelling.count > shown_counts[at] {
      joined[at].text = spelling.text
      shown_counts[at] = spelling.count
    }
  }

  joined
}
