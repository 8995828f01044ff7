fn picker_of(labels: [Text]) -> Picker { Picker.new(labels.map(label => (label, ""))) }
fn menu() -> Picker { picker_of(["Toggle profiler", "Save", "Open file"]) }
fn Picker.shown(self) -> List<Text> { @rows(0, @row_count()).map(row => row.label) }

test "rows keep their order until something is typed, and then the best comes first" {
  var picker = menu()
  expect picker.shown() == ["Toggle profiler", "Save", "Open file"]

  picker.set_text("file")
  expect picker.shown() == ["Open file", "Toggle profiler"]
  expect picker.rows(0, 1)[0].matched == [5, 6, 7, 8]
  expect picker.highlighted_entry() == 2

  picker.set_text("")
  expect picker.shown() == menu().shown()
}

test "the highlight wraps around, and stays on a row" {
  var picker = menu()
  picker.move_by(-1)
  expect picker.highlighted_row() == 2
  picker.move_by(1)
  expect picker.highlighted_row() == 0

  picker.move_to(1)
  picker.move_to(each(-1, 3))
  expect picker.rows(0, 9).map(row => row.is_highlighted) == [false, true, false]
}

test "only a change of text sends the highlight back to the top" {
  var picker = menu()
  picker.set_text("e")
  picker.move_by(1)
  picker.set_text("e")
  expect picker.highlighted_row() == 1
  picker.set_text("f")
  expect picker.highlighted_row() == 0
}

test "nothing is highlighted when nothing matches" {
  var picker = menu()
  picker.set_text("zzz")
  picker.move_by(each(-1, 1))
  expect picker.highlighted_entry() is none and picker.rows(each(0, 5), 9).is_empty()
}

test "deleting removes one whole character" {
  var picker = menu()
  picker.set_text("a" + each("b", "e\u{301}", "🇳🇴", "👩\u{200d}💻"))
  picker.delete_last()
  expect picker.text == "a"
}
