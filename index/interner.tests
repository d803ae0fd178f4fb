fn Interner.number_all(edit self, batch: [Text], max_number: u32) -> List<u32> {
  bounds = List.filled_by(batch.size + 1, n => Size(batch[..n].sum(text => text.size)))
  padded = batch.join("") + "?".repeat(texts.padding)
  var numbers = List.filled(batch.size, u32(0))
  strangers = @look_up(padded, bounds, max_number, edit numbers)
  expect numbers.all(number => number <= max_number)
  for each in @add(strangers, proof_only([])) { numbers[each.place] = each.number }
  numbers
}

test "it numbers texts as a Map would" (drawn: List<Text>, max_number: u32) {
  // The numbers make the table grow, and the repeat looks everything up again afterward.
  once = drawn + List.filled_by(100, n => "{n}") + List.filled_by(70, n => "\0".repeat(n))
  all = once + once
  var interner = Interner.new(), numbers = List<u32>(), model = Map<Text, u32>()
  for sentence in all.chunks(7) { numbers.append(interner.number_all(sentence, max_number)) }

  for i, text in all { expect numbers[i] == model.get_or_insert(text, numbers[i]) }
  expect model.values() == texts.of(model.keys()).1
  expect interner.number_all(all, max_number) == numbers
  expect texts.list_of(interner.finish()) == model.keys()
}

test "texts with the same hash stay apart, even if one starts the other" {
  var interner = Interner.new()
  for _ in 0..2 {
    for number, text in ["ab", "a", "", "abc", "b"] {
      expect interner.number(texts.image(text), u32.max_value()) == number
    }
  }
}

test "a text isn't taken for another with its hash, which differs only in its last byte" {
  start = "x".repeat(each(0..max_short_size))
  var interner = Interner.new()
  expect interner.number(texts.image("{start}a"), hash_of(texts.image("{start}b"))) == 0
  next = if start.size < 15 { u32(1) } else { 2 }
  for _ in 0..2 { expect interner.number_all(["{start}b"], 9) == [next] }
}

// Returns how many other slots are passed, on average, on the way to each of these texts' own.
fn mean_detour(all: [Text]) -> Int {
  var interner = Interner.new(), passed = 0
  for text in all {
    _ = interner.number(texts.image(text), hash_of(texts.image(text)))
  }

  slots = interner.slots
  for at, slot in slots {
    if slot.hash != 0 {
      passed += (at - home(slots, slot.hash)).floor_mod(slots.size)
    }
  }

  passed / all.size
}

test "long reference numbers don't crowd together" {
  expect mean_detour(List.filled_by(2000, n => n.zero_pad(30))) < 3
}

// Ids, links and stretched words are alike but for a few bytes, and the rest often repeats itself.
test "texts that differ in only a few bytes don't crowd together, wherever those are" {
  set_time_limit(120s)
  run = each("0", "-", "w", "\0", "ab", "ـ", "2027", "article/").repeat(max_short_size)
  for size in 3..=max_short_size by 4 {
    for at in 0..=size - 3 {
      before = run.first_bytes(at)
      after = run.last_bytes(size - 3 - at)
      family = List.filled_by(1000, n => "{before}{n.zero_pad(3)}{after}")
      expect mean_detour(family) < 3
    }
  }
}
