import ./arguments { Item }
import ./sample { after, art, docs, logo, notes, plan }
import ./selection { Selection }

test "a command goes to the focused panel, even if the focus then moves" {
  var context = sample.context()
  var session = Session.open(sample.registry(), context)
  context.focus_chain.reverse()
  var later = Session.open(sample.registry(), context)

  issued = try session.handle(:enter)
  expect issued.action == :close and issued.panel == "editor" and issued.values.is_empty()
  expect later.handle(:enter)?.panel == "window"
}

test "Enter takes the highlighted row after a search has reordered them" {
  var session = after([:insert("file"), :down, :enter, :insert("l")])
  expect lines(session.view(9).rows) == [">logo.png (art)", "plan.md (docs)"]

  for input in [Input.down, :enter, :insert(" To Do ")] { _ = session.handle(input) }
  issued = try session.handle(:enter)
  expect issued.action == :rename and issued.values == [:item(plan), :text(" To Do ")]
}

test "arguments are asked for one at a time" {
  var session = after([:insert("ind"), :enter, :down, :enter, :insert("4"), :enter, :insert("n")])
  issued = try session.handle(:enter)
  expect issued.values == [:choice("Spaces"), :integer(4), :yes_no(false)]
}

test "what the selection settles isn't asked for" {
  var session = after([:insert("rename"), :enter, :insert("todo.md")], Selection { items: [plan] })
  issued = try session.handle(:enter)
  expect issued.panel == "window" and issued.values == [:item(plan), :text("todo.md")]
}

test "a selected folder doesn't become the destination unasked" {
  var session = after([:insert("move"), :enter, :down], Selection { items: [notes, docs, logo] })
  expect (try session.handle(:enter)).values == [:items([notes, logo]), :item(art)]
}

test "a bad answer is refused until it's mended" {
  var session = after([:insert("ind"), :enter, :enter, :insert("44"), :enter, :enter])
  expect session.refusal == :needs_integer(1, 8)

  expect session.handle(:backspace) is none and session.refusal is none
  expect session.handle(:enter) is none
  expect (try session.handle(:enter)).integer("Width") == 4
}

test "a refusal is gone after the next input, even on the prompt that's returned to" {
  var session = after([:insert("ind"), :enter, :enter, :enter])
  expect session.view(9).refusal == :needs_integer(1, 8)

  _ = session.handle(
    each(Input.back, :backspace, :up, :down, :highlight(0), :toggle, :insert("4"), :set_text(""))
  )
  expect session.view(9).refusal is none
}

test "a command that no panel offers can't be issued" {
  expect after([:insert("print"), :enter]).refusal == :needs_row
}

test "nothing is issued after an invocation or Escape" {
  var session = after([])
  _ = session.handle(each(Input.enter, Input.escape))
  expect not session.is_open and session.handle(:enter) is none
}

fn lines(rows: [Row]) -> List<Text> {
  rows.map(row => "{if row.is_highlighted { ">" } else { "" }}{row.label} ({row.detail})")
}

test "each offered command is shown once, with who would handle it" {
  view = after([]).view(9)
  expect view.trail.is_empty() and view.parameter is none
  expect lines(view.rows)
    == [">Close (Editor)", "Rename file (Window)", "Move files (Window)", "Indent (Editor)"]
}

test "the page follows the highlight" {
  session = after([:up])
  view = session.view(3)
  expect lines(view.rows) == [">Indent (Editor)"]
  expect view.row_count == 4 and view.highlighted == 3 and view.rows[0].index == 3
  expect lines(session.rows(2, 9)) == ["Move files (Window)", ">Indent (Editor)"]
}

test "a window with no room for rows still shows the text" {
  view = after([:insert("file"), :down]).view(0)
  expect view.rows.is_empty() and view.text == "file" and view.highlighted == 1
}

test "a prompt shows what has been decided, and what's asked" {
  view = after([:insert("rename"), :enter, :insert("to")], Selection { items: [plan] }).view(9)
  expect view.trail == ["Rename file", "plan.md"] and view.parameter?.name == "Name"
  expect view.text == "to" and view.rows.is_empty() and view.highlighted is none
}

test "the trail has the arguments in order, whether they were typed or selected" {
  typed = after([:insert("ind"), :enter, :enter, :insert("4"), :enter])
  selected = after([:insert("ind"), :enter, :enter], Selection { text: "4" })
  expect each(typed, selected).view(9).trail == ["Indent", "Tabs", "4"]
}

test "if several items are selected, they're listed first" {
  view = after([:insert("rename"), :enter], Selection { items: [logo, plan] }).view(9)
  expect lines(view.rows) == [">logo.png (art)", "plan.md (docs)", "notes.md (docs)"]
}

test "stepping back restores each prompt's text and highlighted row" {
  var session = after([:insert("file"), :down])
  commands = session.view(9)
  expect lines(commands.rows) == ["Move files (Window)", ">Rename file (Window)"]

  for input in [Input.enter, :insert("md"), :down] { _ = session.handle(input) }
  files = session.view(9)
  expect files.text == "md" and files.highlighted == 1

  for input in [Input.enter, :backspace] { _ = session.handle(input) }
  expect session.view(9) == files

  _ = session.handle(:back)
  expect session.view(9) == commands
}

test "Backspace empties the text before it steps back" {
  view = after([:insert("ind"), :enter, :insert("t"), :backspace]).view(9)
  expect view.parameter?.name == "With" and view.text == ""
}

test "stepping back passes over what the selection settled" {
  view = after([:insert("ind"), :enter, :down, :enter, :backspace], Selection { text: "4" }).view(9)
  expect view.parameter?.name == "With" and view.trail == ["Indent"] and view.highlighted == 1
}

test "an answer that's changed after stepping back replaces the old one" {
  var session = after([
    :insert("ind"),
    :enter,
    :enter,
    :insert("4"),
    :enter,
    :backspace,
    :backspace,
    :insert("2"),
    :enter,
  ])
  expect (try session.handle(:enter)).values == [:choice("Tabs"), :integer(2), :yes_no(true)]
}

test "stepping back from the list of commands does nothing" {
  session = after([:down, each(Input.back, Input.backspace)])
  expect session.is_open and session.view(9) == after([:down]).view(9)
}

test "marked items are issued in the order they were marked, even if the search hides them" {
  var session = after([
    :insert("move"),
    :enter,
    :up,
    :toggle,
    :insert("notes"),
    :toggle,
    :insert("zzz"),
    :enter,
  ])
  expect (try session.handle(:enter)).items("Files") == [logo, notes]
}

test "unmarking an item leaves the others in the order they were marked" {
  var session = after([:insert("move"), :enter, :toggle, :down, :toggle, :down, :toggle])
  for input in [Input.highlight(0), :toggle, :enter] { _ = session.handle(input) }
  expect (try session.handle(:enter)).items("Files") == [plan, logo]
}

test "a file that the app lists under two names can't be issued twice" {
  var context = sample.context()
  context.items = [notes, Item { ..notes, label: "docs/notes.md", detail: "recent" }, plan, docs]
  var session = Session.open(sample.registry(), context)
  for input in [Input.insert("move"), :enter, :toggle, :down, :toggle, :enter] {
    _ = session.handle(input)
  }

  expect (try session.handle(:enter)).items("Files") == [notes, plan]
}

test "with nothing marked, Enter takes the highlighted item" {
  var session = after([:insert("move"), :enter, :toggle, :toggle, :down, :enter])
  expect (try session.handle(:enter)).items("Files") == [plan]
}

test "stepping back restores the marks" {
  view = after([:insert("move"), :enter, :toggle, :up, :toggle, :enter, :backspace]).view(9)
  expect view.rows.map(row => row.is_marked) == [true, false, true]
}

test "only a prompt for several items has marks" {
  expect not after([:toggle]).view(9).rows[0].is_marked
  expect not after([:insert("rename"), :enter, :toggle]).view(9).rows[0].is_marked
}
