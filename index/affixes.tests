import ./words

fn prefix_in(published: Str, word: Str) -> Text? {
  found = try with_prefixes(words.key(word)).first_where(found => found.key == words.key(published))
  found.prefix
}

test prefix_in {
  "ولبنان", "لبنان"     => "و"
  "فَبِلُبنان.", "لبنان"   => "فب"
  "لـ«حماس»", "حماس"    => "ل"
  "وكـ(حماس)", "حماس"   => "وك"
  "بـ5%", "5%"          => "ب"
  "للأمم", "الأمم"      => "ل"
  "لالأمم", "الأمم"     => "ل"
  "فللجنة", "اللجنة"    => "فل"
  "لألمانيا", "ألمانيا" => "ل"
}

test "nothing else is taken for a prefix" {
  (published, word) = each(
    ("لبنان", "لبنان"),
    ("لبنان", "ولبنان"),
    ("بولبنان", "لبنان"),
    ("وفلبنان", "لبنان"),
    ("بللبنان", "لبنان"),
    ("سلبنان", "لبنان"),
    ("و[حماس]", "حماس"),
    ("و(«حماس»)", "حماس"),
    ("ولأمم", "الأمم"),
    ("لأمم", "الأمم"),
    ("لـ«لأمم»", "الأمم"),
    ("لللجنة", "اللجنة"),
    ("لمم", "أمم"),
    ("و.", "."),
    ("لـ", "ـ"),
  )

  expect prefix_in(published, word) is none
}

// Otherwise an occurrence could have either of two prefixes.
test "no two ways of attaching give the same key, or the word's own" (rest: Text) {
  key = words.key(each("", "ا", "ال", "الل", "اللل", "ل", "و") + rest)
  keys = (with_prefixes(key) + with_possessives(key)).map(found => found.key) + [key]
  expect Set.of(keys).size == keys.size
}

test "'s may have a stop before it, and any apostrophe" {
  keys = with_possessives(words.key("U.S.")).map(found => found.key)
  expect keys.has(words.key(each("U.S.'s", "“u.s.’S”,", "U.S's")))
  expect not keys.has(words.key(each("U.S.", "U.S.s", "U.S..'s", "U.S,'s", "U.S.'d")))
}
