// Some sentences of one language that have been accepted, but whose words haven't been numbered.
import ./sentences { Sentence }
import ./texts

// A boundary's token is this and then the sentence's indent, so that no token is empty.
pub const boundary_mark = " "

// `text` is all of their tokens, end to end. `cuts` has offsets in it.
pub type Draft {
  pub readonly text: List<u8> = [],
  pub readonly boundaries: List<Boundary> = [],
  cuts: List<Size> = [],
  pub readonly token_count: Size = 0,
}

// Where a sentence starts in the text, and how many tokens come before it.
pub data Boundary { offset: Size, token: Size }

// Where sentence n starts, or where the last one ends.
pub spec fn Draft.boundary(self, n: Int) -> (Int, Int) {
  if @boundaries.get(n) is some(found) {
    (found.offset, found.token)
  } else {
    (@text.size, @token_count)
  }
}

// Whether the tokens from `first` up to `end` are one sentence, which has this text.
pub spec fn Draft.has(self, first: Int, end: Int, text: [u8]) -> Bool {
  any n in 0..@boundaries.size { @is_at(n, first, end, text) }
}

spec fn Draft.is_at(self, n: Int, first: Int, end: Int, text: [u8]) -> Bool {
  (start, first_token) = @boundary(n)
  (stop, end_token) = @boundary(n + 1)
  first_token == first
    and end_token == end
    and first < end
    and 0 <= start <= stop <= @text.size
    and @text[start..stop] == boundary_mark.bytes + text
}

pub fn Draft.new() -> Draft { Draft {} }

pub inline fn Draft.push(edit self, sentence: Sentence) {
  claim @token_count == old @token_count + 1 + sentence.word_count,
    @has(old @token_count, @token_count, sentence.text)
  claim every first: Size, end: Size, text: List<u8> {
    if (old self).has(first, end, text) { @has(first, end, text) }
  }

  @boundaries.push(Boundary { offset: @text.size, token: @token_count })
  @text.extend(boundary_mark)
  for cut in sentence.cuts { @cuts.push(@text.size + cut) }
  @text.extend(sentence.text)
  @token_count += 1 + sentence.word_count
}

// Returns where each token starts, and then where the last ends. It pads the text, which then has
// to be cleared before any more is pushed.
pub simd fn Draft.close(edit self) -> List<Size> {
  claim result.size == @token_count + 1, @token_count == old @token_count
  claim (old @text).is_prefix_of(@text)
  claim every n in 0..@boundaries.size + 1 {
    result.get((old self).boundary(n).1) == (old self).boundary(n).0
  }

  claim @boundaries == old @boundaries

  boundaries = as_bits(@boundaries.map(boundary => boundary.offset), @text.size)
  cuts = as_bits(@cuts, @text.size)
  var bounds = List.filled(@token_count + 1 + burst, Size(0)), count: Size = 0
  sentences.scan(@text, (at, word_starts, filled) => {
    var starts = word_starts | boundaries[at / 64] | (cuts[at / 64] & filled), done = count
    count += starts.count_ones()
    while starts != 0 {
      for edit bound in bounds[done..done + burst] {
        bound = at + starts.trailing_zeros()
        starts &= starts -% 1
      }

      done += burst
    }
  })

  bounds.truncate(count)
  bounds.push(@text.size)

  // Otherwise links would be stored at the wrong words, and words in the wrong sentences.
  if count != @token_count
      or @boundaries.any(boundary => bounds[boundary.token] != boundary.offset) {
    panic("the words that were found aren't those that were counted")
  }

  @text.grow_by(texts.padding, 0)
  bounds
}

// Writing a few bounds too many, which the next ones replace, costs less than a mispredicted loop.
const burst = 12

fn as_bits(offsets: [Size], size: Size) -> List<u64> {
  var bits = List.filled(size / 64 + 1, u64(0))
  for offset in offsets { bits[offset / 64] |= u64(1) << (offset % 64) }
  bits
}

// Empties it, but keeps its memory for the next sentences.
pub fn Draft.clear(edit self) {
  @text.clear()
  @boundaries.clear()
  @cuts.clear()
  @token_count = 0
}
