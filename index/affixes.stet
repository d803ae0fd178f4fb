// What may be attached to a word in a wide search. It all goes by keys, so it ignores whatever they
// do, such as vowel marks, tatweel and the shape of an alef or an apostrophe.

const prefixes: List<Text> = ["و", "ف", "ب", "ل", "ك", "وب", "ول", "وك", "فب", "فل", "فك"]

// A word with the article may be shortened after these.
pub const shortening_prefixes = prefixes.filter(prefix => prefix.ends_with("ل"))

const opening_quotes: List<Text> = ["«", "\"", "“", "”", "("]
const possessives: List<Text> = ["'s", ".'s"]

// The key of a word with something attached. `prefix` has the letters of its prefix, if it has one.
pub data Affixed { key: List<u8>, prefix: Text = "" }

// Returns each way of putting a prefix on the Arabic word that has this key.
pub fn with_prefixes(key: [u8]) -> List<Affixed> {
  var all = List<Affixed>()
  for prefix in prefixes {
    all.push(Affixed { key: concat([prefix, key]), prefix })
    for quote in opening_quotes {
      all.push(Affixed { key: concat([prefix, quote, key]), prefix })
    }

    if shortening_prefixes.has(prefix) and shortened(key) is some(short) {
      all.push(Affixed { key: concat([prefix, short]), prefix })
    }
  }

  all
}

// Returns what's left of a word with the article when it comes directly after ل.
pub fn shortened(key: [u8]) -> [u8]? {
  if key.starts_with("الل") { return key["ال".size..] }
  if key.starts_with("ال") { key["ا".size..] } else { none }
}

// Returns each way of putting 's on the English word that has this key.
pub fn with_possessives(key: [u8]) -> List<Affixed> {
  possessives.map(ending => Affixed { key: concat([key, ending]) })
}

// Whether the English word that has this key is one of a prefix letter's words.
pub fn is_word_for(letter: Char, key: [u8]) -> Bool {
  words_for(letter).words().any(word => word == key)
}

table words_for(letter: Char) -> Str {
  'و'  => "and"
  'ف'  => "so"
  'ب'  => "in at with by"
  'ل'  => "to for of"
  'ك'  => "as like"
  else => panic("no prefix has another letter")
}
