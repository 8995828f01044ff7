// Picking a command, answering its prompts and stepping back, as an app sees them.

import palette { Input, Item, Panel, Parameter, Session }
import ./helpers { App, issue, line_of, lines, press }
import ./office { art, budget, command, docs, notes, plan, print }

const rename = command("Rename file", [
  Parameter { name: "File", kind: :item("file"), from_selection: true },
  Parameter { name: "Name", kind: :text },
])

const move = command("Move files", [
  Parameter { name: "Files", kind: :items("file"), from_selection: true },
  Parameter { name: "Into", kind: :item("folder") },
])

const indent = command("Indent", [
  Parameter { name: "With", kind: :choice(["Tabs", "Spaces"]) },
  Parameter { name: "Width", kind: :integer(1, 8), from_selection: true },
  Parameter { name: "Everywhere", kind: :yes_no },
])

// No panel offers Print, and Quit isn't registered.
const editor = App {
  commands: [command("Close", []), print, rename, move, indent],
  focus_chain: [
    Panel { id: "editor", title: "Editor", offers: ["Indent", "Close", "Quit"] },
    Panel { id: "split", title: "Split", offers: [] },
    Panel { id: "window", title: "Window", offers: ["Close", "Rename file", "Move files"] },
  ],
}

test "a command goes to the focused panel, even if the focus then moves" {
  var context = editor.context()
  var session = Session.open(editor.registry(), context)
  context.focus_chain.reverse()
  var later = Session.open(editor.registry(), context)

  issued = try session.handle(:enter)
  expect issued.action == "Close" and issued.panel == "editor" and issued.values.is_empty()
  expect later.handle(:enter)?.panel == "window"
}

test "Enter takes the highlighted row after a search has reordered them" {
  session = editor.after([:insert("file"), :down, :enter, :insert("md")])
  expect lines(session) == [">plan.md (docs)", "notes.md (docs)"]

  issued = issue(session, [:down, :enter, :insert(" To Do "), :enter])
  expect issued.action == "Rename file" and issued.values == [:item(notes), :text(" To Do ")]
}

test "arguments are asked for one at a time" {
  session = editor.after([:insert("ind"), :enter, :down, :enter])
  issued = issue(session, [:insert("4"), :enter, :insert("n"), :enter])
  expect issued.values == [:choice("Spaces"), :integer(4), :yes_no(false)]
}

test "what the selection settles isn't asked for" {
  app = App { ..editor, selected: [plan] }
  issued = issue(app.open(), [:insert("rename"), :enter, :insert("todo.md"), :enter])
  expect issued.panel == "window" and issued.values == [:item(plan), :text("todo.md")]
}

test "a selected folder doesn't become the destination unasked" {
  app = App { ..editor, selected: [notes, docs, budget] }
  session = app.after([:insert("move"), :enter, :down])
  expect issue(session, [:enter]).values == [:items([notes, budget]), :item(art)]
}

test "a bad answer is refused until it's mended" {
  var session = editor.after([:insert("ind"), :enter, :enter, :insert("44"), :enter, :enter])
  expect session.view(9).refusal == :needs_integer(1, 8)

  expect session.handle(:backspace) is none and session.view(9).refusal is none
  expect session.handle(:enter) is none
  expect issue(session, [:enter]).integer("Width") == 4
}

test "a refusal is gone after the next input, even on the prompt that's returned to" {
  var session = editor.after([:insert("ind"), :enter, :enter, :enter])
  expect session.view(9).refusal == :needs_integer(1, 8)

  _ = session.handle(
    each(Input.back, :backspace, :up, :down, :highlight(0), :toggle, :insert("4"), :set_text(""))
  )
  expect session.view(9).refusal is none
}

test "a command that no panel offers can't be issued" {
  expect editor.after([:insert("print"), :enter]).view(9).refusal == :needs_row
}

test "nothing is issued after an invocation or Escape" {
  var session = editor.open()
  _ = session.handle(each(Input.enter, Input.escape))
  expect not session.is_open and session.handle(:enter) is none
}

test "each offered command is shown once, with who would handle it" {
  session = editor.open()
  expect session.view(9).trail.is_empty() and session.view(9).parameter is none
  expect lines(session)
    == [">Close (Editor)", "Rename file (Window)", "Move files (Window)", "Indent (Editor)"]
}

test "the page follows the highlight" {
  session = editor.after([:up])
  view = session.view(3)
  expect lines(session, 3) == [">Indent (Editor)"]
  expect view.row_count == 4 and view.highlighted == 3 and view.rows[0].index == 3
  expect session.rows(2, 9).map(line_of) == ["Move files (Window)", ">Indent (Editor)"]
}

test "a window with no room for rows still shows the text" {
  view = editor.after([:insert("file"), :down]).view(0)
  expect view.rows.is_empty() and view.text == "file" and view.highlighted == 1
}

test "a prompt shows what has been decided, and what's asked" {
  app = App { ..editor, selected: [plan] }
  view = app.after([:insert("rename"), :enter, :insert("to")]).view(9)
  expect view.trail == ["Rename file", "plan.md"] and view.parameter?.name == "Name"
  expect view.text == "to" and view.rows.is_empty() and view.highlighted is none
}

test "the trail has the arguments in order, whether they were typed or selected" {
  typed = editor.after([:insert("ind"), :enter, :enter, :insert("4"), :enter])
  selected = App { ..editor, selected_text: "4" }.after([:insert("ind"), :enter, :enter])
  expect each(typed, selected).view(9).trail == ["Indent", "Tabs", "4"]
}

test "if several items are selected, they're listed first" {
  session = App { ..editor, selected: [budget, plan] }.after([:insert("rename"), :enter])
  expect lines(session) == [">budget.csv (accounts)", "plan.md (docs)", "notes.md (docs)"]
}

test "stepping back restores each prompt's text and highlighted row" {
  var session = editor.after([:insert("file"), :down])
  commands = session.view(9)
  expect lines(session) == ["Move files (Window)", ">Rename file (Window)"]

  press(edit session, [:enter, :insert("md"), :down])
  files = session.view(9)
  expect files.text == "md" and files.highlighted == 1

  press(edit session, [:enter, :backspace])
  expect session.view(9) == files

  _ = session.handle(:back)
  expect session.view(9) == commands
}

test "Backspace empties the text before it steps back" {
  view = editor.after([:insert("ind"), :enter, :insert("t"), :backspace]).view(9)
  expect view.parameter?.name == "With" and view.text == ""
}

test "stepping back passes over what the selection settled" {
  app = App { ..editor, selected_text: "4" }
  view = app.after([:insert("ind"), :enter, :down, :enter, :backspace]).view(9)
  expect view.parameter?.name == "With" and view.trail == ["Indent"] and view.highlighted == 1
}

test "an answer that's changed after stepping back replaces the old one" {
  session = editor.after([
    :insert("ind"),
    :enter,
    :enter,
    :insert("4"),
    :enter,
    :backspace,
    :backspace,
    :insert("2"),
    :enter,
  ])
  expect issue(session, [:enter]).values == [:choice("Tabs"), :integer(2), :yes_no(true)]
}

test "stepping back from the list of commands does nothing" {
  session = editor.after([:down, each(Input.back, Input.backspace)])
  expect session.is_open and session.view(9) == editor.after([:down]).view(9)
}

test "marked items are issued in the order they were marked, even if the search hides them" {
  session = editor.after([
    :insert("move"),
    :enter,
    :up,
    :toggle,
    :insert("notes"),
    :toggle,
    :insert("zzz"),
    :enter,
  ])
  expect issue(session, [:enter]).items("Files") == [budget, notes]
}

test "unmarking an item leaves the others in the order they were marked" {
  var session = editor.after([:insert("move"), :enter, :toggle, :down, :toggle, :down, :toggle])
  press(edit session, [:highlight(0), :toggle, :enter])
  expect issue(session, [:enter]).items("Files") == [plan, budget]
}

test "a file that the app lists under two names can't be issued twice" {
  again = Item { ..notes, label: "docs/notes.md", detail: "recent" }
  app = App { ..editor, items: [notes, again, plan, docs] }
  session = app.after([:insert("move"), :enter, :toggle, :down, :toggle, :enter])
  expect issue(session, [:enter]).items("Files") == [notes, plan]
}

test "with nothing marked, Enter takes the highlighted item" {
  session = editor.after([:insert("move"), :enter, :toggle, :toggle, :down, :enter])
  expect issue(session, [:enter]).items("Files") == [plan]
}

test "stepping back restores the marks" {
  view = editor.after([:insert("move"), :enter, :toggle, :up, :toggle, :enter, :backspace]).view(9)
  expect view.rows.map(row => row.is_marked) == [true, false, true]
}

test "only a prompt for several items has marks" {
  expect not editor.after([:toggle]).view(9).rows[0].is_marked
  expect not editor.after([:insert("rename"), :enter, :toggle]).view(9).rows[0].is_marked
}
