// Checks spellings against texts that are built from the right answer.
import precedent { Builder, parse_links }
import unicode

// Returns how a translation that was published as this text is spelled, and so marked.
fn spelled(text: Str) -> Text {
  var builder = Builder.new()
  builder.add("نعم", text, parse_links("0-0 0-{unicode.words(text).size - 1}"))
  translation = builder.finish().search(:arabic, "نعم").translations[0]
  expect translation.examples[0].target.highlighted("<", ">").contains("<{translation.text}>")
  translation.text
}

test "a single quote is kept if its partner is inside" {
  expect spelled("‘Arab Spring’ protests,") == "‘Arab Spring’ protests"
  expect spelled("the 'safe zone'.") == "the 'safe zone'"
}
