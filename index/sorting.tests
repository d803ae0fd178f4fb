import random
import ./cells
import ./sortedness

// Sentences that repeat pieces of each other. Form 0 is a boundary.
pub fn draw_forms(edit rng: random.Rng, size: Size, form_count: Size) -> List<u32> {
  var forms: List<u32> = [0]
  while forms.size < size {
    forms.push(u32(rng.below(1 + rng.below(form_count))))
    if rng.chance(0.3) {
      forms.extend(copy forms[rng.below(forms.size)..].first_items(rng.below(30)))
    }
  }

  forms + [0]
}

fn expect_sorted(forms: [u32], keys: Keys, buckets: [Bucket]) {
  expect sortedness.check(keys, buckets)
  order =
    buckets.flat_map(bucket => List.filled_by(bucket.positions.size, i => bucket.positions.at(i)))
  expect order.sorted() == List.filled_by(forms.size, at => Size(at)).filter(at => forms[at] != 0)
  expect order.map(at => forms[at..at + (forms[at..].find(0) else 0)].list()).is_sorted()
}

test "every word's suffix is in order up to its sentence's end, however ties are broken" (
  seed: u32,
) {
  var rng = random.new(seed)
  key_count = 2 + rng.below(300)
  forms = draw_forms(edit rng, rng.below(300), key_count)
  text = cells.of_forms(forms)
  of_forms = List.filled_by(key_count, key => u32(key))
  patience = [0, 1, 2, 8, 1000][rng.below(5)]
  keys = Keys { cells: text, of_forms }
  expect_sorted(forms, keys, sort(keys, key_count, patience))
}

test "a text of several chunks, with large buckets" {
  set_time_limit(120s)
  var rng = random.new(1)
  var forms = draw_forms(edit rng, chunk_size + 500, 9)
  forms[chunk_size - 20..chunk_size + 20].fill(1)
  text = cells.of_forms(forms)
  of_forms = List.filled_by(9, key => u32(key))
  keys = Keys { cells: text, of_forms }
  expect_sorted(forms, keys, sort(keys, 9))
}
