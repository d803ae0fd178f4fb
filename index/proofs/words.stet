// Shows that the shortcuts in words.stet agree with the long way round.
part of words

spec fn is_core_of(word: [u8], part: Span) -> Bool {
  if ends.all_between(word, 0, word.size, char => characters.role(char).can_trail) {
    return part.start == 0 and part.end == word.size
  }

  part.start < part.end
    and is_only_trimmed(word, part)
    and word.decode_char(part.start) is some((first, _))
    and not characters.role(first).can_lead
    and any at in part.start..part.end {
      word.decode_char(at) is some((last, size))
        and at + size == part.end
        and not characters.role(last).can_trail
    }
}

// Whether all that's outside this part of a text is punctuation.
spec fn is_only_trimmed(text: [u8], part: Span) -> Bool {
  part.start <= part.end
    and text.is_boundary(part.start)
    and text.is_boundary(part.end)
    and ends.all_between(text, 0, part.start, char => characters.role(char).can_lead)
    and ends.all_between(text, part.end, text.size, char => characters.role(char).can_trail)
}

// Whether a text is `size` plain bytes, then perhaps a comma or a stop, and then only spaces.
spec fn is_plain_up_to(text: [u8], size: Int) -> Bool {
  size > 0
    and characters.has_plain_bytes(text, size)
    and text[size - 1] != ' '
    and are_spaces_from(text, after_stop(text, size))
}

spec fn after_stop(text: [u8], at: Int) -> Int {
  if text.get(at) is some(',' | '.') { return at + 1 }
  if text.get(at) == 0xd8 and text.get(at + 1) == 0x8c { at + 2 } else { at }
}

spec fn are_spaces_from(text: [u8], start: Int) -> Bool {
  every at in max(start, 0)..text.size { text[at] == ' ' }
}

// The same in characters, for a text that has lost its last spaces.
spec fn is_plain_text(text: [u8], size: Int) -> Bool {
  0 < size <= text.size
    and text.is_boundary(size)
    and (every at in 0..size { text[at] != '.' })
    and ends.all_between(text, 0, size, characters.is_plain)
    and ends.all_between(
      text,
      size,
      text.size,
      char => characters.role(char).can_trail and not char.is_space(),
    )
    and text[size - 1] != ' '
}

proof fn plain_text_ends(text: Str, size: Int, end: Int) {
  require is_plain_up_to(text, size), text.is_boundary(end)
  require ends.all_between(text, end, text.size, char => char.is_space())
  require end == 0 or any at in 0..end {
    text.decode_char(at) is some((char, width)) and at + width == end and not char.is_space()
  }

  claim is_plain_text(text[..end], size)

  characters.plain_bytes_are_enough(text, size)
  ends.is_whole(text, size)
  stop = after_stop(text, size)
  prove stop == size
    or text.decode_char(size) is some((char, width))
      and char is ',' | '.' | '،'
      and size + width == stop
  prove every at in stop..text.size { text.decode_char(at) == (' ', 1) }
  ends.has_char_before(text, size)
  prove end == stop
}

proof fn plain_words_are_bare(
  text: Str,
  size: Int,
  first_end: Int,
  last_start: Int,
  first: Span,
  last: Span,
) {
  require is_plain_text(text, size), text.is_boundary(first_end), text.is_boundary(last_start)
  require last_start == 0 or any at in 0..last_start {
    text.decode_char(at) is some((char, width)) and at + width == last_start and char.is_space()
  }

  require is_core_of(text[..first_end], first), is_core_of(text[last_start..], last)

  claim first.start == 0, last_start + last.end == size

  ends.is_whole(text, 0)
  ends.same_in_part(text, 0, first_end)
  ends.same_in_part(text, last_start, text.size)
  ends.has_char_before(text, size)
}

proof fn trimming_keeps_core(word: Str, kept: Span, whole: Span, part: Span) {
  require any at in 0..word.size {
    word.decode_char(at) is some((char, _)) and characters.is_plain_letter(char)
  }

  require is_only_trimmed(word, kept)
  require is_core_of(word, whole), is_core_of(word[kept.start..kept.end], part)

  claim whole.start == kept.start + part.start, whole.end == kept.start + part.end
  claim any at in 0..kept.size() {
    word[kept.start..kept.end].decode_char(at) is some((char, _))
      and characters.is_plain_letter(char)
  }

  characters.plain_letters_never_trail()
  ends.same_in_part(word, kept.start, kept.end)
}
