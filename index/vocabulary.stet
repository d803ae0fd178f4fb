// The tokens of one language, and their keys. A *token* is a word exactly as it was written, with
// the whitespace after it, so a sentence is just its tokens joined together.
//
// The keys' texts aren't kept, since any of a key's tokens gives it again. They're divided into
// *shards* by their hashes, so that each shard can be built on its own core and in its cache.
import parallel
import unicode
import xxh
import ./texts { Texts }
import ./words

const usual_shard_size = 1 << 14
const max_shards = 256
const vacant = u32.max_value()

// `token` is the first that has the key. A shard is a hash table of these, with some to spare.
type Slot { hash: u32 = 0, token: u32 = vacant }

// `keys` has the number of each token's key. Tokens' numbers have gaps, whose items mean nothing.
pub type Vocabulary {
  pub readonly tokens: Texts,
  pub readonly keys: List<u32>,
  pub readonly key_count: Size,
  shards: List<List<Slot>>,
}

// Token 0 gets key 0. The others' keys are numbered by how often they're in `sample`, which is a
// list of tokens, so that common keys have small numbers.
pub fn Vocabulary.new(
  take tokens: Texts,
  sample: [u32],
  shard_size: Size = usual_shard_size,
) -> Vocabulary {
  claim identical(result.tokens, old tokens)

  count = tokens.limit()
  shard_count = min(count / shard_size + 1, max_shards)
  var in_use = List<u32>(), next: Size = 0
  in_use.reserve(count)
  while next < count {
    in_use.push(u32(next))
    next = tokens.after(next)
  }

  shares = in_use.chunks(in_use.size / shard_count + 1).list()
  dealt = parallel.map(shares, share => deal(tokens, share, shard_count))
  var shards = List<List<Slot>>(), firsts = List.filled_by(count, token => u32(token))
  for (slots, repeats) in take parallel.filled_by(shard_count, shard => build_shard(dealt, shard)) {
    shards.push(slots)
    for repeat in repeats { firsts[repeat.token] = repeat.first }
  }

  key_count = number_keys(edit firsts, in_use, sample)
  Vocabulary { tokens, keys: firsts, key_count, shards }
}

// Some tokens that belong to one shard. `keys` has their keys, end to end.
type Hand { entries: List<Entry> = [], keys: List<u8> = [] }
type Entry { slot: Slot, key_end: Size }

fn deal(tokens: Texts, share: [u32], shard_count: Size) -> List<Hand> {
  var hands = List.filled(shard_count, Hand {}), key = List<u8>()
  for token in share {
    key.clear()
    words.write_key(unicode.trim(tokens.at(token)), edit key)
    (shard, hash) = locate(key, shard_count)
    edit hand = hands[shard]
    hand.keys.extend(key)
    hand.entries.push(Entry { slot: Slot { hash, token }, key_end: hand.keys.size })
  }

  hands
}

// Returns a key's shard, and its hash there.
inline fn locate(key: [u8], shard_count: Size) -> (Size, u32) {
  hash = xxh.xxh64(key)
  (scale(u32(hash >> 32), shard_count), u32.wrap(hash))
}

inline fn scale(hash: u32, size: Size) -> Size { Int((u64(hash) * u64(size)) >> 32) }

// A token with the same key as an earlier one.
type Repeat { token: u32, first: u32 }

fn build_shard(dealt: [List<Hand>], shard: Size) -> (List<Slot>, List<Repeat>) {
  count = dealt.sum(hands => hands[shard].entries.size)
  var slots = List.filled(2 * count + 1, Slot {}), repeats = List<Repeat>()

  // Until the table is made to measure, its slots have positions in these two lists for tokens.
  var keys = List<[u8]>(), firsts = List<Slot>()
  for hands in dealt {
    hand = hands[shard]
    var key_start = 0
    for entry in hand.entries {
      key = hand.keys[key_start..entry.key_end]
      key_start = entry.key_end
      at = probe(slots, entry.slot.hash, known => keys[known] == key)
      if slots[at].token == vacant {
        slots[at] = Slot { hash: entry.slot.hash, token: u32(keys.size) }
        keys.push(key)
        firsts.push(entry.slot)
      } else {
        repeats.push(Repeat { token: entry.slot.token, first: firsts[slots[at].token].token })
      }
    }
  }

  var fitted = List.filled(firsts.size * 4 / 3 + 1, Slot {})
  for slot in firsts { fitted[probe(fitted, slot.hash, _ => false)] = slot }
  (fitted, repeats)
}

// Returns the position of the slot with this hash whose token matches, or else of a vacant one.
inline fn probe(slots: [Slot], hash: u32, matches: fn(u32) -> Bool) -> Size {
  var at = scale(hash, slots.size)
  while slots[at].token != vacant and not (slots[at].hash == hash and matches(slots[at].token)) {
    at = if at + 1 == slots.size { 0 } else { at + 1 }
  }

  at
}

// `tokens` has the first token with each token's key, and is given that key's number instead.
// Returns the number of keys.
fn number_keys(edit tokens: [u32], in_use: [u32], sample: [u32]) -> Size {
  var uses = Map<u32, Int>()
  for token in sample { uses.increment(tokens[token]) }
  if not tokens.is_empty() { uses[0] = Int.max_value() }

  var numbers = List.filled(tokens.size, vacant), count = uses.size
  for rank, entry in uses.entry_list().sorted_by(entry => -entry.value) {
    numbers[entry.key] = u32(rank)
  }

  for number in in_use {
    edit token = tokens[number]
    if numbers[token] == vacant {
      numbers[token] = u32(count)
      count += 1
    }

    token = numbers[token]
  }

  count
}

// Returns the number of a word's key, or none if no token has that key.
pub fn Vocabulary.find_key(self, word: Str) -> u32? { @number_of(words.key(word)) }

pub fn Vocabulary.number_of(self, wanted: [u8]) -> u32? {
  (shard, hash) = locate(wanted, @shards.size)
  slots = @shards[shard]
  token = slots[
    probe(slots, hash, token => {
      @keys.prefetch(token)
      words.key(unicode.trim(@tokens.at(token))) == wanted
    })
  ].token

  if token == vacant { none } else { @keys[token] }
}

pub fn Vocabulary.size_in_bytes(self) -> Size {
  @tokens.size_in_bytes() + 4 * @keys.size + 8 * @shards.sum(slots => slots.size)
}
