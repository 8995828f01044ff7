// The model's apps are tiny, so it wouldn't notice a list or a text being cut short. extra/fuzzy
// also searches a list of 256 labels or more with other code than a short one.

import palette { Item, Parameter }
import ./helpers { App, issue, press }
import ./office { command }

const count = 1000

fn files() -> List<Item> {
  List.filled_by(count, n => Item { kind: "file", id: "{n}", label: "File {n}" })
}

fn tagging() -> App {
  parameters: List<Parameter> = [
    Parameter { name: "Files", kind: :items("file"), from_selection: true },
    Parameter { name: "Note", kind: :text, from_selection: true },
  ]

  App { commands: List.filled_by(count, n => command("Tag {n}", parameters)), items: files() }
}

test "a search lists each match once, however many there are" {
  typed: Text = each("Tag", "7")
  titles = List.filled_by(count, n => "Tag {n}")
  listed = tagging().after([:insert(typed)]).rows(0, count).map(row => row.label)
  expect listed.sorted() == titles.filter(title => title.contains(typed)).sorted()
}

test "the best matches come first, from anywhere in the list" {
  rows = tagging().after([:insert("99")]).view(3).rows
  expect rows.map(row => row.label) == ["Tag 99", "Tag 990", "Tag 991"]
}

test "clearing a search brings back every row, in order" {
  rows = tagging().after([:enter, :insert("7"), :backspace]).rows(0, count)
  expect rows.map(row => row.label) == files().map(file => file.label)
}

test "the last match can be shown and issued" {
  app = App { ..tagging(), selected: files(), selected_text: "done" }
  session = app.after([:insert("tag"), :up])
  shown = try session.view(7).rows.last()
  expect shown.is_highlighted and shown.index == 999 and shown.label == "Tag 999"

  issued = issue(session, [:enter])
  expect issued.action == "Tag 999" and issued.items("Files") == files()
}

test "every item can be marked" {
  var session = App { ..tagging(), selected_text: "done" }.after([:enter])
  for _ in 0..count { press(edit session, [:up, :toggle]) }

  expect issue(session, [:enter]).items("Files") == files().reversed()
}

test "a long text is issued whole, whether it was typed or selected" {
  note = "Once upon a time,\n".repeat(1000)
  typed = tagging().after([:enter, :enter, :insert(note)])
  selected = App { ..tagging(), selected_text: note }.after([:enter])
  expect issue(typed, [:enter]).text("Note") == note
  expect issue(selected, [:enter]).text("Note") == note
}
