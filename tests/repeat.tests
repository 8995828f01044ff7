// Repeat, as an app sees it.

import palette { Input, Invocation, Item, Kind, Panel, Parameter, Value }
import ./helpers { App, expect_refused, issue, press }
import ./office { ann, bo, budget, command, notes, plan }

const nothing_to_repeat = "There's nothing to repeat"
const not_here = "The last command can't be repeated here"

const draft_values: List<Value> = [:item(notes), :integer(3), :choice("A5"), :text("Draft")]
const plan_values: List<Value> = [:item(plan), :integer(3), :choice("A5"), :text("Draft")]

const file = Parameter { name: "File", kind: :item("file"), from_selection: true }
const close = command("Close", [])

const print_file = command("Print", [
  file,
  Parameter { name: "Copies", kind: :integer(1, 99), suggestion: :value(:integer(1)) },
  Parameter { name: "Paper", kind: :choice(["A3", "A4", "A5"]), suggestion: :value(:choice("A4")) },
  Parameter { name: "Footer", kind: :text, is_optional: true },
])

const zip = command("Zip", [
  Parameter { name: "Files", kind: :items("file"), from_selection: true, is_optional: true },
])

const printing = App { commands: [close, print_file] }

fn the_draft() -> Invocation<Text> {
  at_paper = printing.after([:down, :enter, :enter, :insert("3"), :enter])
  issue(at_paper, [:down, :enter, :insert("Draft"), :enter])
}

fn after_the_draft() -> App { App { ..printing, last: the_draft() } }

// Opens the box, and returns what Repeat issues.
fn repeated(app: App) -> Invocation<Text> { issue(app.open(), [:repeat]) }

fn expect_not_here(app: App) {
  var session = app.open()
  expect_refused(edit session, :repeat, not_here)
}

test "Repeat issues the last invocation again, and closes the box" {
  session = after_the_draft().open()
  expect session.view(9).rows.map(row => row.label) == ["Close", "Print"]
  expect session.view(9).highlighted == 0

  issued = issue(session, [:repeat])
  expect issued.action == "Print" and issued.panel == "window" and issued.values == draft_values
}

test "Repeat takes the selected file, and can be repeated in turn" {
  issued = repeated(App { ..after_the_draft(), selected: [plan] })
  expect issued.values == plan_values
  expect repeated(App { ..printing, last: issued }).values == plan_values
}

test "Repeat works when the search lists nothing" {
  session = after_the_draft().after([:insert("zz")])
  expect session.view(9).row_count == 0
  expect issue(session, [:repeat]) == the_draft()
}

test "Repeat ignores suggestions, and leaves out what was left out" {
  last = issue(App { ..printing, selected: [notes] }.open(), [:down, :finish])
  expect last.values == [:item(notes), :integer(1), :choice("A4"), :left_out]

  suggested: List<(Text, Value)> = [("Copies", :integer(4)), ("Footer", :text("Final"))]
  expect repeated(App { ..printing, last, suggested }) == last
}

test "Repeat is refused with no last invocation" {
  var session = printing.after([:down])
  expect_refused(edit session, :repeat, nothing_to_repeat)
  expect session.view(9).highlighted == 1

  press(edit session, [:up])
  expect session.view(9).refusal is none

  last = issue(session, [:enter])
  expect last.action == "Close"
  expect issue(App { ..printing, last }.open(), [:down, :repeat]).action == "Close"
}

test "Repeat is refused at a prompt, and works after stepping back" {
  var session = App { ..after_the_draft(), selected: [plan] }.after([:down, :enter])
  expect_refused(edit session, :repeat, nothing_to_repeat)
  view = session.view(9)
  expect view.parameter?.name == "Copies" and view.text == "1" and view.is_untouched
  expect issue(session, [:insert("7"), :back, :repeat]).values == plan_values
}

test "Repeat takes selected text only if it's valid" {
  line = Parameter { name: "Line", kind: :integer(1, 500), from_selection: true }
  var app = App { commands: [close, print_file, command("Go to line", [line])] }
  app.last = issue(app.open(), [:up, :enter, :insert("40"), :enter])
  expect repeated(App { ..app, selected_text: "12" }).integer("Line") == 12
  expect repeated(App { ..app, selected_text: "abc" }).integer("Line") == 40
}

test "Repeat doesn't guess among several selected files" {
  expect_not_here(App { ..after_the_draft(), selected: [plan, notes] })
}

fn after_reverting_notes() -> App {
  app = App { commands: [command("Revert", [file])] }
  App { ..app, last: issue(App { ..app, selected: [notes] }.open(), [:enter]) }
}

test "Repeat doesn't revert last time's file while other files are selected" {
  app = after_reverting_notes()
  expect_not_here(App { ..app, selected: each([plan, budget], [notes, plan]) })
  expect repeated(App { ..app, selected: [plan, plan] }).item("File") == plan
  expect repeated(App { ..app, selected: [ann, bo] }).item("File") == notes
}

test "Repeat says whether there's nothing to repeat, or it can't be repeated here" {
  app = after_reverting_notes()
  expect_not_here(App { ..app, focus_chain: [] })
  expect_not_here(App { ..app, items: [plan, budget] })

  var session = App { ..app, last: none }.open()
  expect_refused(edit session, :repeat, nothing_to_repeat)

  session = App { ..app, selected: each(List<Item>(), [plan, budget]) }.after([:enter])
  expect_refused(edit session, :repeat, nothing_to_repeat)
}

test "several selected files stop Repeat even if the file was left out, but only if it takes them" {
  optional = Parameter { ..file, is_optional: true }
  var app = App { commands: [command("Revert", [optional])] }
  app.last = issue(app.open(), [:finish])
  app.selected = [plan, budget]
  expect_not_here(app)

  app.commands = [command("Revert", [Parameter { ..optional, from_selection: false }])]
  expect repeated(app).is_left_out("File")
}

test "Repeat issues nothing once the box is closed" {
  var session = after_the_draft().open()
  _ = session.handle(each(Input.escape, :enter, :repeat))
  expect session.handle(:repeat) is none
}

test "Repeat goes to the panel that would handle the command now" {
  viewer = Panel<Text> { id: "viewer", title: "Viewer", offers: ["Print"] }
  focus_chain = [viewer] + printing.context().focus_chain
  issued = repeated(App { ..after_the_draft(), focus_chain })
  expect issued.panel == "viewer" and issued.values == draft_values
  expect repeated(App { ..printing, last: issued }).panel == "window"
}

test "Repeat is refused if the command isn't offered, or isn't registered" {
  app = after_the_draft()
  dialog = Panel<Text> { id: "dialog", title: "Dialog", offers: ["Close"] }
  expect_not_here(App { ..app, focus_chain: [dialog] })
  expect_not_here(App { ..app, focus_chain: [] })
  expect_not_here(App { ..app, commands: [close], focus_chain: app.context().focus_chain })
}

test "Repeat is refused if its file is gone, unless the selection settles another" {
  app = App { ..after_the_draft(), items: [plan, Item { ..notes, kind: "folder" }] }
  expect_not_here(app)
  expect repeated(App { ..app, selected: [plan] }).values == plan_values
}

const renamed = Item { ..notes, label: "todo.md" }

test "a repeated file is as it's listed now" {
  app = after_the_draft()
  now = each(App { ..app, items: [renamed, notes] }, App { ..app, selected: [renamed] })
  expect repeated(now).item("File") == renamed
}

test "a repeated file that doesn't take the selection is as it's selected now" {
  var app = App { commands: [command("Revert", [Parameter { ..file, from_selection: false }])] }
  app.last = issue(app.open(), [:enter, :enter])
  expect repeated(App { ..app, selected: [plan, renamed] }).item("File") == renamed
}

test "Repeat keeps all of several items, in order, or else is refused" {
  var app = App { commands: [zip] }
  app.last = issue(app.open(), [:enter, :down, :toggle, :up, :toggle, :enter])
  expect repeated(App { ..app, items: [renamed, notes, plan] }).items("Files") == [plan, renamed]
  expect_not_here(App { ..app, items: [plan, Item { ..notes, kind: "folder" }] })
}

test "the selection settles an argument that was left out last time" {
  app = App { commands: [zip] }
  last = issue(app.open(), [:finish])
  expect last.is_left_out("Files")
  expect repeated(App { ..app, last, selected: [plan] }).items("Files") == [plan]
}

test "a refused Repeat leaves the text, the highlight and the marks" {
  app = App { ..after_the_draft(), commands: [zip, close, print_file] }
  var session = app.after([:enter, :toggle, :insert("md"), :down])
  expect_refused(edit session, :repeat, nothing_to_repeat)
  expect issue(session, [:enter]).items("Files") == [notes]
}

// The draft was printed, and then Print was registered anew with these parameters.
fn with_print_of(parameters: [Parameter]) -> App {
  App { ..after_the_draft(), commands: [command("Print", parameters)] }
}

test "arguments are matched by name if the command's parameters have changed" {
  parameters = the_draft().parameters
  expect repeated(with_print_of(parameters.reversed())).values == draft_values.reversed()

  header = Parameter {
    name: "Header",
    kind: :text,
    is_optional: true,
    suggestion: :value(:text("Top")),
  }

  expect repeated(with_print_of([header] + parameters)).values == [Value.left_out] + draft_values
  expect_not_here(with_print_of([Parameter { ..header, is_optional: false }] + parameters))
  expect_not_here(with_print_of(parameters[..3]))
}

test "Repeat is refused if an argument is no longer valid, even an optional one" {
  changes: List<(Size, Kind)> = [
    (0, :items("file")),
    (1, :integer(1, 2)),
    (2, :choice(["A4"])),
    (3, :yes_no),
  ]
  for (at, kind) in changes {
    var parameters = copy print_file.parameters
    parameters[at].kind = kind
    expect_not_here(with_print_of(parameters))
  }
}
