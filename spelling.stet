// Spells out the letters whose capitals are several letters, such as ß, since extra/fuzzy only
// ignores case one letter at a time.

import unicode

// Returns the text with each such letter spelled out. The rest keeps its case and its size, which
// both affect a label's rank.
internal fn spell_out(text: Str) -> Text {
  if text.is_ascii() or not text.chars.any(needs_spelling) { return text }

  var spelled = ""
  for c in text.chars {
    if needs_spelling(c) { spelled.add(letters_of(c)) } else { spelled.push_char(c) }
  }

  spelled
}

// Takes rising offsets into `spell_out(text)`, and returns those of the characters they came from.
internal fn original_offsets(text: Str, spelled_offsets: [Size]) -> List<Size> {
  claim are_character_starts(result, text)

  var offsets = List<Size>(), spelled_size = 0, done = 0
  for (offset, c) in unicode.char_indices(text) {
    if done == spelled_offsets.size { break }

    spelled_size += if needs_spelling(c) { letters_of(c).size } else { c.utf8_size() }
    if spelled_offsets[done] < spelled_size { offsets.push(offset) }
    while done < spelled_offsets.size and spelled_offsets[done] < spelled_size { done += 1 }
  }

  offsets
}

// Whether each offset is where one of the text's characters starts, and is past the one before.
internal spec fn are_character_starts(offsets: [Size], text: Str) -> Bool {
  (every offset in offsets { offset < text.size and text.is_boundary(offset) })
    and every at in 1..offsets.size { offsets[at - 1] < offsets[at] }
}

// A letter whose capital only adds accents, such as ΐ, isn't here, since accents are ignored.
table needs_spelling(c: Char) -> Bool {
  'ß' or 'ẞ' or 'ŉ' or 'ẚ' or 'ﬀ'..='ﬆ' => true
  'և' or 'ﬓ'..='ﬗ'                      => true
  // These have an iota below, which is a letter in capitals. The last is that iota by itself.
  'ᾀ'..='ᾯ'                             => true
  'ᾲ'..='ᾴ' or 'ᾷ' or 'ᾼ'               => true
  'ῂ'..='ῄ' or 'ῇ' or 'ῌ'               => true
  'ῲ'..='ῴ' or 'ῷ' or 'ῼ'               => true
  '\u{345}'                             => true
  else                                  => false
}

fn letters_of(c: Char) -> Text {
  small = unicode.fold_full("{c}")
  if unicode.is_lower(c) { small } else { unicode.upper(small) }
}
