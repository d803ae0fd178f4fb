// Many short texts, end to end.
import ./packed { Packed }
import ./span { Span }

// A text can be read this many bytes at a time, since that many spare ones follow the last.
pub const padding = 32

// Text n is from bounds[n] to bounds[n + 1].
pub type Texts { pub readonly joined: Text, bounds: Packed }

// `joined` has to end with the padding.
pub fn Texts.new(take joined: List<u8>, bounds: [Size]) -> Texts {
  Texts {
    joined: joined.into_text() else panic("only text is stored"),
    bounds: Packed.of(bounds.size, bounds[bounds.size - 1], n => bounds[n]),
  }
}

pub fn Texts.count(self) -> Size { @bounds.size - 1 }

pub inline fn Texts.bytes_of(self, number: Size) -> Span {
  Span { start: @bounds.at(number), end: @bounds.at(number + 1) }
}

pub inline fn Texts.at(self, number: Size) -> Str {
  bytes = @bytes_of(number)
  @joined[bytes.start..bytes.end]
}

pub inline fn Texts.prefetch_bounds(self, number: Size) { @bounds.prefetch(number) }

pub fn Texts.size_in_bytes(self) -> Size { @joined.size + @bounds.size_in_bytes() }
