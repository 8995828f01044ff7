test "the table has just the letters whose capitals are several, and the separate iota" {
  var wrong = List<Char>()
  for code in 0..=0x10ffff {
    c = Char.of(u32(code)) else continue
    small = unicode.lower_char(c)
    has_several =
      unicode.is_lower(small) and unicode.upper("{small}").char_list().count(unicode.is_letter) > 1
    if needs_spelling(c) != (has_several or c == '\u{345}') { wrong.push(c) }
  }

  expect wrong == []
}
