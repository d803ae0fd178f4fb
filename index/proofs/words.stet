// Shows that the shortcuts in words.stet agree with the long way round.
part of words

spec fn is_core_of(word: [u8], part: Span) -> Bool {
  is_only_trimmed(word, part)
    and (char_scan.all_between(word, 0, word.size, characters.is_punctuation)
      or any first: Edge, last: Edge {
        are_edges_of(word, first, last) and is_trimmed_for(word, first, last, part)
      })
}

// Whether a word's first and last characters that aren't punctuation are of these kinds.
spec fn are_edges_of(word: [u8], first: Edge, last: Edge) -> Bool {
  (any at in 0..word.size {
    word.decode_char(at) is some((char, _))
      and not characters.is_punctuation(char)
      and char_scan.all_between(word, 0, at, characters.is_punctuation)
      and first == Edge.of(char)
  })
    and any at in 0..word.size {
      word.decode_char(at) is some((char, size))
        and not characters.is_punctuation(char)
        and char_scan.all_between(word, at + size, word.size, characters.is_punctuation)
        and last == Edge.of(char)
    }
}

// Whether this part leaves out all that can lead or trail at such edges, and no more.
spec fn is_trimmed_for(word: [u8], first: Edge, last: Edge, part: Span) -> Bool {
  part.start < part.end
    and char_scan.all_between(word, 0, part.start, char => can_lead(char, first))
    and char_scan.all_between(word, part.end, word.size, char => can_trail(char, last))
    and word.decode_char(part.start) is some((head, _))
    and not can_lead(head, first)
    and any at in part.start..part.end {
      word.decode_char(at) is some((tail, size))
        and at + size == part.end
        and not can_trail(tail, last)
    }
}

// Whether all that's outside this part of a text is punctuation.
spec fn is_only_trimmed(text: [u8], part: Span) -> Bool {
  part.start <= part.end
    and text.is_boundary(part.start)
    and text.is_boundary(part.end)
    and char_scan.all_between(text, 0, part.start, characters.is_punctuation)
    and char_scan.all_between(text, part.end, text.size, characters.is_punctuation)
}

// Whether a text is `size` plain bytes, then perhaps a comma or a stop, and then only spaces.
spec fn is_plain_up_to(text: [u8], size: Int) -> Bool {
  size > 0
    and characters.has_plain_bytes(text, size)
    and text[size - 1] != ' '
    and are_spaces_from(text, after_stop(text, size))
}

spec fn after_stop(text: [u8], at: Int) -> Int {
  if text.get(at) is some(',' | '.') { return at + 1 }
  if text.get(at) == 0xd8 and text.get(at + 1) == 0x8c { at + 2 } else { at }
}

spec fn are_spaces_from(text: [u8], start: Int) -> Bool {
  every at in max(start, 0)..text.size { text[at] == ' ' }
}

// The same in characters, for a text that has lost its last spaces.
spec fn is_plain_text(text: [u8], size: Int) -> Bool {
  0 < size <= text.size
    and text.is_boundary(size)
    and (every at in 0..size { text[at] != '.' })
    and char_scan.all_between(text, 0, size, characters.is_plain)
    and char_scan.all_between(
      text,
      size,
      text.size,
      char => characters.is_punctuation(char)
        and not characters.role(char).is_dash
        and not char.is_space(),
    )
    and text[size - 1] != ' '
}

proof fn plain_text_ends(text: Str, size: Int, end: Int) {
  require is_plain_up_to(text, size), text.is_boundary(end)
  require char_scan.all_between(text, end, text.size, char => char.is_space())
  require end == 0 or any at in 0..end {
    text.decode_char(at) is some((char, width)) and at + width == end and not char.is_space()
  }

  claim is_plain_text(text[..end], size)

  characters.plain_bytes_are_enough(text, size)
  char_scan.is_whole(text, size)
  stop = after_stop(text, size)
  prove stop == size
    or text.decode_char(size) is some((char, width))
      and char is ',' | '.' | '،'
      and size + width == stop
  prove every at in stop..text.size { text.decode_char(at) == (' ', 1) }
  char_scan.has_char_before(text, size)
  prove end == stop
}

proof fn plain_words_are_bare(
  text: Str,
  size: Int,
  first_end: Int,
  last_start: Int,
  first: Span,
  last: Span,
) {
  require is_plain_text(text, size), text.is_boundary(first_end), text.is_boundary(last_start)
  require last_start == 0 or any at in 0..last_start {
    text.decode_char(at) is some((char, width)) and at + width == last_start and char.is_space()
  }

  require is_core_of(text[..first_end], first), is_core_of(text[last_start..], last)

  claim first.start == 0, last_start + last.end == size

  char_scan.is_whole(text, 0)
  char_scan.same_in_part(text, 0, first_end)
  char_scan.same_in_part(text, last_start, text.size)
  char_scan.has_char_before(text, size)
}

proof fn trimming_keeps_core(word: Str, kept: Span, whole: Span, part: Span) {
  require any at in 0..word.size {
    word.decode_char(at) is some((char, _)) and characters.is_plain_letter(char)
  }

  require kept.covers(whole), word.is_boundary(kept.start), word.is_boundary(kept.end)
  require is_core_of(word, whole), is_core_of(word[kept.start..kept.end], part)

  claim whole.start == kept.start + part.start, whole.end == kept.start + part.end
  claim any at in 0..kept.size() {
    word[kept.start..kept.end].decode_char(at) is some((char, _))
      and characters.is_plain_letter(char)
  }

  characters.plain_letters_arent_punctuation()
  char_scan.same_in_part(word, kept.start, kept.end)
}
