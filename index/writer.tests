import random

pub fn corpus_of(list: [Text]) -> Corpus {
  var writer = Writer()
  for sentence in list {
    writer.push(sentences.split(sentence), sentences.split(""), [])
  }

  take writer.finish().0
}

fn draw_text(edit rng: random.Rng) -> Text {
  List.filled_by(1 + rng.below(1 + rng.below(50)), _ => "{rng.below(1 + rng.below(99))}").join(" ")
}

test "the result is the same however the pairs fall into parts and batches" (
  seed: u32,
  part_size: u8,
) {
  var rng = random.new(seed), whole = Writer(), parted = Writer(part_size)
  for _ in 0..rng.below(20) {
    (first, second) = (draw_text(edit rng), draw_text(edit rng))
    (arabic, english) = (sentences.split(first), sentences.split(second))
    drawn = List.filled_by(rng.below(20), _ => {
      Link { arabic: rng.below(arabic.word_count), english: rng.below(english.word_count) }
    })

    whole.push(arabic, english, drawn)
    parted.push(arabic, english, drawn)
  }

  expect parted.finish() == whole.finish()
}
