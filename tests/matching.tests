// Checks which published words a typed word finds.
import precedent { Builder }

fn finds(typed: Str, published: Str) -> Bool {
  var builder = Builder.new()
  builder.add(published, "", [])
  builder.finish().search(:arabic, typed).occurrences == 1
}

test "a name is found whatever its case, accents, vowel marks or form of alef" {
  (typed, published) = each(
    ("KILIÇDAROĞLU", "Kılıçdaroğlu"),
    ("Yildirim", "Yıldırım"),
    ("Walesa", "Wałęsa"),
    ("Store", "Støre"),
    ("أحمد", "\u{672}حمد"),
    ("شكرا", "شكرا\u{fe70}"),
  )

  expect finds(typed, published) and finds(published, typed)
}

test "a word is found with a dash after it, or a stop before it" {
  (typed, published) = each(
    ("زار لبنان", "قال الوزير -الذي زار لبنان- إن"),
    ("الذي زار", "قال الوزير -الذي زار لبنان- إن"),
    ("حماس", "-رئيس «حماس»-"),
    ("حماس", "ـرئيس «حماس»ـ"),
    ("وقال", "وصل ،وقال"),
    ("Lebanon", "in Lebanon— he said"),
    ("talks", "“…talks will resume”"),
  )

  expect finds(typed, published)
}
