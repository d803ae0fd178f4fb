import ./span { Span }

// A sentence exactly as it was added. `mark` has the bytes of the part that an example is about.
pub data Quote { text: Text, mark: Span? }

// Returns the sentence with `open` and `close` around its marked part. It escapes nothing, so
// build HTML from `text` and `mark` instead.
pub fn Quote.highlighted(self, open: Str = "[", close: Str = "]") -> Text {
  part = @mark else return @text
  "{@text[..part.start]}{open}{@text[part.start..part.end]}{close}{@text[part.end..]}"
}
