fn picker_of(labels: [Text]) -> Picker { Picker.new(labels.map(label => (label, ""))) }
fn menu() -> Picker { picker_of(["Toggle profiler", "Save", "Open file"]) }
fn Picker.shown(self) -> List<Text> { @rows(0, @row_count()).map(row => row.label) }

test "rows keep their order until something is typed, and then the best comes first" {
  var picker = menu()
  expect picker.shown() == ["Toggle profiler", "Save", "Open file"]

  picker.set_text("file")
  expect picker.shown() == ["Open file", "Toggle profiler"]
  expect picker.rows(0, 1)[0].matched == [5, 6, 7, 8]
  expect picker.highlighted_entry() == 2

  picker.set_text("")
  expect picker.shown() == menu().shown()
}

test "the matched characters are the same whatever case or accents are typed" {
  var picker = picker_of(["Écrire"])
  picker.set_text(each("ecr", "ECR", "éCr", "E\u{301}cr"))
  expect picker.rows(0, 1)[0].matched == [0, 2, 3]
}

test "a label is found by its own text, in any case" {
  label: Text =
    each("Open file", "Écrire", "Οδός", "ΟΔΟΣ", "İzmir", "Сохранить", "保存", "!a ^b c$")
  var picker = picker_of(["-", label])
  picker.set_text(each(label, unicode.upper(label), unicode.lower(label)))
  expect picker.shown() == [label]
}

test "any kind of space separates the words of a search" {
  spaces = List
    .filled_by(0x3001, code => Char.of(u32(code)) else panic("a surrogate"))
    .filter(c => c.is_space())
  expect spaces.has('\u{a0}') and spaces.has('\u{3000}')

  space = each(spaces)
  var picker = menu()
  picker.set_text("file{space}open{space}")
  expect picker.shown() == ["Open file"]
  expect picker.rows(0, 1)[0].matched == [0, 1, 2, 3, 5, 6, 7, 8]

  picker.set_text("{space}")
  expect picker.shown() == menu().shown()
}

test "every word has to match, however many there are" {
  words = List.filled_by(each(1..=40), n => "{Char.of(u32(0x4e00 + n)) else panic("a surrogate")}")
  whole = words.join("")
  var picker = picker_of([words[..words.size - 1].join(""), whole, words[1..].join("")])
  picker.set_text(words.join(" "))
  expect picker.shown() == [whole]
  expect picker.rows(0, 1)[0].matched.size == words.size
}

test "all of a word has to match, up to the limit on a search" {
  var picker = picker_of(["a", "xab", "ab"])
  picker.set_text("a" + "\u{301}".repeat(each(7998, 7999, 8000, 9998)) + "b")
  expect picker.shown() == ["ab", "xab"]

  picker.set_text("a" + "\u{301}".repeat(each(9999, 50_000)) + "b")
  expect picker.shown().is_empty()
}

test "a word that's typed twice counts once" {
  var picker = picker_of(["xa b", "a xb", "xb a", "b xa"])
  picker.set_text("a b")
  once = picker.rows(0, 9)
  picker.set_text(each("a A a b", "a b b b"))
  expect picker.rows(0, 9) == once
}

test "the highlight wraps around, and stays on a row" {
  var picker = menu()
  picker.move_by(-1)
  expect picker.highlighted_row() == 2
  picker.move_by(1)
  expect picker.highlighted_row() == 0

  picker.move_to(1)
  picker.move_to(each(-1, 3))
  expect picker.rows(0, 9).map(row => row.is_highlighted) == [false, true, false]
}

test "only a change of text sends the highlight back to the top" {
  var picker = menu()
  picker.set_text("e")
  picker.move_by(1)
  picker.set_text("e")
  expect picker.highlighted_row() == 1
  picker.set_text("f")
  expect picker.highlighted_row() == 0
}

test "nothing is highlighted when nothing matches" {
  var picker = menu()
  picker.set_text("zzz")
  picker.move_by(each(-1, 1))
  expect picker.highlighted_entry() is none and picker.rows(each(0, 5), 9).is_empty()
}

test "deleting removes one whole character" {
  var picker = menu()
  picker.set_text("a" + each("b", "e\u{301}", "🇳🇴", "👩\u{200d}💻"))
  picker.delete_last()
  expect picker.text == "a"
}
