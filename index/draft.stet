// Some sentences of one language that have been accepted, but whose words haven't been numbered.
import ./sentences { Sentence }
import ./texts

// A boundary's form is this and then the sentence's indent, so that no form is empty.
pub const boundary_mark = " "

// `text` is all of their forms, end to end. The lists have offsets in it.
pub type Draft {
  pub readonly text: List<u8> = [],
  boundaries: List<Size> = [],
  cuts: List<Size> = [],
  pub readonly form_count: Size = 0,
}

pub fn Draft.new() -> Draft { Draft {} }

pub inline fn Draft.push(edit self, sentence: Sentence) {
  @boundaries.push(@text.size)
  @text.extend(boundary_mark)
  for cut in sentence.cuts { @cuts.push(@text.size + cut) }
  @text.extend(sentence.text)
  @form_count += 1 + sentence.word_count
}

// Returns where each form starts, and then where the last ends. It pads the text, which then has to
// be cleared before any more is pushed.
pub simd fn Draft.close(edit self) -> List<Size> {
  claim result.size == @form_count + 1, @form_count == old @form_count

  boundaries = as_bits(@boundaries, @text.size)
  cuts = as_bits(@cuts, @text.size)
  var bounds = List.filled(@form_count + 1 + burst, Size(0)), count: Size = 0
  sentences.scan(@text, (at, word_starts, filled) => {
    var starts = word_starts | boundaries[at / 64] | (cuts[at / 64] & filled), done = count
    count += starts.count_ones()
    while starts != 0 {
      for edit bound in bounds[done..done + burst] {
        bound = at + starts.trailing_zeros()
        starts &= starts -% 1
      }

      done += burst
    }
  })

  // Otherwise every later link would be stored at the wrong word.
  if count != @form_count {
    panic("the words that were found aren't those that were counted")
  }

  bounds.truncate(count)
  bounds.push(@text.size)
  @text.grow_by(texts.padding, 0)
  bounds
}

// Writing a few bounds too many, which the next ones replace, costs less than a mispredicted loop.
const burst = 12

fn as_bits(offsets: [Size], size: Size) -> List<u64> {
  var bits = List.filled(size / 64 + 1, u64(0))
  for offset in offsets { bits[offset / 64] |= u64(1) << (offset % 64) }
  bits
}

// Empties it, but keeps its memory for the next sentences.
pub fn Draft.clear(edit self) {
  @text.clear()
  @boundaries.clear()
  @cuts.clear()
  @form_count = 0
}
