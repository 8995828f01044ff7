// The model's apps are tiny, so it wouldn't notice a list or a text being cut short. extra/fuzzy
// also searches a list of 256 labels or more with other code than a short one.

import palette { Command, Context, Input, Item, Panel, Parameter, Registry, Selection, Session }

const count = 1000

fn files() -> List<Item> {
  List.filled_by(count, n => Item { kind: "file", id: "{n}", label: "File {n}" })
}

fn after(inputs: [Input], selection: Selection = Selection {}) -> Session<Int> {
  parameters: List<Parameter> = [
    Parameter { name: "Files", kind: :items("file"), from_selection: true },
    Parameter { name: "Note", kind: :text, from_selection: true },
  ]

  var registry = Registry<Int>.new()
  for action in 0..count {
    registry.add(Command { action, title: "Tag {action}", parameters })
  }

  window = Panel<Int> { id: "window", title: "Window", offers: List.filled_by(count, n => n) }
  var session = Session.open(registry, Context { focus_chain: [window], selection, items: files() })
  for input in inputs { expect session.handle(input) is none }
  session
}

test "a search lists each match once, however many there are" {
  typed: Text = each("Tag", "7")
  titles = List.filled_by(count, n => "Tag {n}")
  listed = after([:insert(typed)]).rows(0, count).map(row => row.label)
  expect listed.sorted() == titles.filter(title => title.contains(typed)).sorted()
}

test "the best matches come first, from anywhere in the list" {
  rows = after([:insert("99")]).view(3).rows
  expect rows.map(row => row.label) == ["Tag 99", "Tag 990", "Tag 991"]
}

test "clearing a search brings back every row, in order" {
  rows = after([:enter, :insert("7"), :backspace]).rows(0, count)
  expect rows.map(row => row.label) == files().map(file => file.label)
}

test "the last match can be shown and issued" {
  var session = after([:insert("tag"), :up], Selection { items: files(), text: "done" })
  shown = try session.view(7).rows.last()
  expect shown.is_highlighted and shown.index == 999 and shown.label == "Tag 999"

  issued = try session.handle(:enter)
  expect issued.action == 999 and issued.items("Files") == files()
}

test "every item can be marked" {
  var session = after([:enter], Selection { text: "done" })
  for _ in 0..count {
    for input in [Input.up, :toggle] { _ = session.handle(input) }
  }

  expect (try session.handle(:enter)).items("Files") == files().reversed()
}

test "a long text is issued whole, whether it was typed or selected" {
  note = "Once upon a time,\n".repeat(1000)
  var typed = after([:enter, :enter, :insert(note)])
  var selected = after([:enter], Selection { text: note })
  expect (try typed.handle(:enter)).text("Note") == note
  expect (try selected.handle(:enter)).text("Note") == note
}
