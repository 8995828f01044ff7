// Repeat, as an app sees it.

import palette {
  Command, Context, Input, Invocation, Item, Kind, Panel, Parameter, Registry, Selection, Session,
  Suggested, Value, View,
}
import ./helpers { press }
import ./office { ann, bo, budget, command, notes, plan }

const draft_values: List<Value> = [:item(notes), :integer(3), :choice("A5"), :text("Draft")]
const plan_values: List<Value> = [:item(plan), :integer(3), :choice("A5"), :text("Draft")]

fn close_and_print() -> List<Command<Text>> {
  [
    command("Close", []),
    command("Print", [
      Parameter { name: "File", kind: :item("file"), from_selection: true },
      Parameter { name: "Copies", kind: :integer(1, 99), suggestion: :value(:integer(1)) },
      Parameter {
        name: "Paper",
        kind: :choice(["A3", "A4", "A5"]),
        suggestion: :value(:choice("A4")),
      },
      Parameter { name: "Footer", kind: :text, is_optional: true },
    ]),
  ]
}

fn window(selected: [Item] = [], text: Str = "") -> Context<Text> {
  offers: List<Text> = ["Close", "Print", "Go to line", "Zip", "Revert"]
  Context {
    focus_chain: [Panel { id: "window", title: "Window", offers }],
    selection: Selection { items: selected, text },
    items: [notes, plan],
  }
}

fn open(
  last: Invocation<Text>?,
  context: Context<Text> = window(),
  commands: List<Command<Text>> = close_and_print(),
) -> Session<Text> {
  var registry = Registry<Text>.new()
  for it in commands { registry.add(it) }
  Session.open(registry, context, last)
}

// Returns what the last of these inputs issues.
fn issue(take session: Session<Text>, inputs: [Input]) -> Invocation<Text> {
  press(edit session, inputs[..inputs.size - 1])
  issued = session.handle(inputs[inputs.size - 1]) else panic("nothing was issued")
  expect not session.is_open
  issued
}

fn the_draft() -> Invocation<Text> {
  issue(open(none), [
    :down,
    :enter,
    :enter,
    :insert("3"),
    :enter,
    :down,
    :enter,
    :insert("Draft"),
    :enter,
  ])
}

const nothing_to_repeat = "There's nothing to repeat"
const not_here = "The last command can't be repeated here"

// Presses Repeat, which must change nothing but the refusal.
fn refused(take session: Session<Text>, reason: Str = not_here) -> Session<Text> {
  before = session.view(9)
  press(edit session, [:repeat])
  after = session.view(9)
  expect session.is_open and after == View { ..before, refusal: after.refusal }
  expect after.refusal.map(it => "{it}") == reason
  session
}

test "Repeat issues the last invocation again, and closes the box" {
  session = open(the_draft())
  expect session.view(9).rows.map(row => row.label) == ["Close", "Print"]
  expect session.view(9).highlighted == 0

  issued = issue(session, [:repeat])
  expect issued.action == "Print" and issued.panel == "window" and issued.values == draft_values
}

test "Repeat takes the selected file, and can be repeated in turn" {
  issued = issue(open(the_draft(), window([plan])), [:repeat])
  expect issued.values == plan_values
  expect issue(open(issued), [:repeat]).values == plan_values
}

test "Repeat works when the search lists nothing" {
  var session = open(the_draft())
  press(edit session, [:insert("zz")])
  expect session.view(9).row_count == 0
  expect issue(session, [:repeat]) == the_draft()
}

test "Repeat ignores suggestions, and leaves out what was left out" {
  last = issue(open(none, window([notes])), [:down, :finish])
  expect last.values == [:item(notes), :integer(1), :choice("A4"), :left_out]

  suggestions: List<Suggested<Text>> = [
    Suggested { action: "Print", parameter: "Copies", value: :integer(4) },
    Suggested { action: "Print", parameter: "Footer", value: :text("Final") },
  ]

  expect issue(open(last, Context { ..window(), suggestions }), [:repeat]) == last
}

test "Repeat is refused with no last invocation" {
  var session = open(none)
  press(edit session, [:down])
  session = refused(session, nothing_to_repeat)
  expect session.view(9).highlighted == 1

  press(edit session, [:up])
  expect session.view(9).refusal is none

  last = issue(session, [:enter])
  expect last.action == "Close"
  expect issue(open(last), [:down, :repeat]).action == "Close"
}

test "Repeat is refused at a prompt, and works after stepping back" {
  var session = open(the_draft(), window([plan]))
  press(edit session, [:down, :enter])
  session = refused(session, nothing_to_repeat)
  view = session.view(9)
  expect view.parameter?.name == "Copies" and view.text == "1" and view.is_untouched
  expect issue(session, [:insert("7"), :back, :repeat]).values == plan_values
}

test "Repeat takes selected text only if it's valid" {
  line = Parameter { name: "Line", kind: :integer(1, 500), from_selection: true }
  commands = close_and_print() + [command("Go to line", [line])]
  last = issue(open(none, window(), commands), [:up, :enter, :insert("40"), :enter])
  expect issue(open(last, window(text: "12"), commands), [:repeat]).integer("Line") == 12
  expect issue(open(last, window(text: "abc"), commands), [:repeat]).integer("Line") == 40
}

test "Repeat doesn't guess among several selected files" {
  _ = refused(open(the_draft(), window([plan, notes])))
}

fn revert() -> List<Command<Text>> {
  [command("Revert", [Parameter { name: "File", kind: :item("file"), from_selection: true }])]
}

fn three_files(selected: [Item] = []) -> Context<Text> {
  Context { ..window(selected), items: [notes, plan, budget] }
}

fn after_reverting_notes(context: Context<Text>) -> Session<Text> {
  open(issue(open(none, three_files([notes]), revert()), [:enter]), context, revert())
}

test "Repeat doesn't revert last time's file while other files are selected" {
  _ = refused(after_reverting_notes(three_files(each([plan, budget], [notes, plan]))))
  expect issue(after_reverting_notes(three_files([plan, plan])), [:repeat]).item("File") == plan
  expect issue(after_reverting_notes(three_files([ann, bo])), [:repeat]).item("File") == notes
}

test "Repeat says whether there's nothing to repeat, or it can't be repeated here" {
  _ = refused(after_reverting_notes(Context { ..three_files(), focus_chain: [] }))
  _ = refused(after_reverting_notes(Context { ..three_files(), items: [plan, budget] }))
  _ = refused(open(none, three_files(), revert()), nothing_to_repeat)

  var session = after_reverting_notes(three_files(each(List<Item>(), [plan, budget])))
  press(edit session, [:enter])
  _ = refused(session, nothing_to_repeat)
}

test "several selected files stop Repeat even if the file was left out, but only if it takes them" {
  file = Parameter { name: "File", kind: :item("file"), from_selection: true, is_optional: true }
  optional = [command("Revert", [file])]
  last = issue(open(none, three_files(), optional), [:finish])
  _ = refused(open(last, three_files([plan, budget]), optional))

  asked = [command("Revert", [Parameter { ..file, from_selection: false }])]
  expect issue(open(last, three_files([plan, budget]), asked), [:repeat]).is_left_out("File")
}

test "Repeat issues nothing once the box is closed" {
  var session = open(the_draft())
  _ = session.handle(each(Input.escape, :enter, :repeat))
  expect session.handle(:repeat) is none
}

test "Repeat goes to the panel that would handle the command now" {
  viewer = Panel<Text> { id: "viewer", title: "Viewer", offers: ["Print"] }
  in_viewer = Context { ..window(), focus_chain: [viewer] + window().focus_chain }
  issued = issue(open(the_draft(), in_viewer), [:repeat])
  expect issued.panel == "viewer" and issued.values == draft_values
  expect issue(open(issued), [:repeat]).panel == "window"
}

test "Repeat is refused if the command isn't offered, or isn't registered" {
  dialog = Panel<Text> { id: "dialog", title: "Dialog", offers: ["Close"] }
  _ = refused(open(the_draft(), Context { ..window(), focus_chain: [dialog] }))
  _ = refused(open(the_draft(), Context { ..window(), focus_chain: [] }))
  _ = refused(open(the_draft(), window(), [command("Close", [])]))
}

test "Repeat is refused if its file is gone, unless the selection settles another" {
  items: List<Item> = [plan, Item { ..notes, kind: "folder" }]
  _ = refused(open(the_draft(), Context { ..window(), items }))
  expect issue(open(the_draft(), Context { ..window([plan]), items }), [:repeat]).values
    == plan_values
}

test "a repeated file is as it's listed now" {
  renamed = Item { ..notes, label: "todo.md" }
  context = each(Context { ..window(), items: [renamed, notes] }, window([renamed]))
  expect issue(open(the_draft(), context), [:repeat]).item("File") == renamed
}

test "a repeated file that doesn't take the selection is as it's selected now" {
  commands = [command("Revert", [Parameter { name: "File", kind: :item("file") }])]
  last = issue(open(none, window(), commands), [:enter, :enter])
  renamed = Item { ..notes, label: "todo.md" }
  expect issue(open(last, window([plan, renamed]), commands), [:repeat]).item("File") == renamed
}

fn zip() -> List<Command<Text>> {
  files = Parameter { name: "Files", kind: :items("file"), from_selection: true, is_optional: true }
  [command("Zip", [files])]
}

test "Repeat keeps all of several items, in order, or else is refused" {
  last = issue(open(none, window(), zip()), [:enter, :down, :toggle, :up, :toggle, :enter])
  renamed = Item { ..notes, label: "todo.md" }
  context = Context { ..window(), items: [renamed, notes, plan] }
  expect issue(open(last, context, zip()), [:repeat]).items("Files") == [plan, renamed]
  _ = refused(
    open(last, Context { ..window(), items: [plan, Item { ..notes, kind: "folder" }] }, zip())
  )
}

test "the selection settles an argument that was left out last time" {
  last = issue(open(none, window(), zip()), [:finish])
  expect last.is_left_out("Files")
  expect issue(open(last, window([plan]), zip()), [:repeat]).items("Files") == [plan]
}

test "a refused Repeat leaves the text, the highlight and the marks" {
  var session = open(the_draft(), window(), zip() + close_and_print())
  press(edit session, [:enter, :toggle, :insert("md"), :down])
  expect issue(refused(session, nothing_to_repeat), [:enter]).items("Files") == [notes]
}

// Opens the box with the draft, in an app whose Print now has these parameters.
fn with_print_of(parameters: [Parameter]) -> Session<Text> {
  open(the_draft(), window(), [command("Print", parameters)])
}

test "arguments are matched by name if the command's parameters have changed" {
  parameters = the_draft().parameters
  expect issue(with_print_of(parameters.reversed()), [:repeat]).values == draft_values.reversed()

  header = Parameter {
    name: "Header",
    kind: :text,
    is_optional: true,
    suggestion: :value(:text("Top")),
  }

  expect issue(with_print_of([header] + parameters), [:repeat]).values
    == [Value.left_out] + draft_values
  _ = refused(with_print_of([Parameter { ..header, is_optional: false }] + parameters))
  _ = refused(with_print_of(parameters[..3]))
}

test "Repeat is refused if an argument is no longer valid, even an optional one" {
  changes: List<(Size, Kind)> = [
    (0, :items("file")),
    (1, :integer(1, 2)),
    (2, :choice(["A4"])),
    (3, :yes_no),
  ]
  for (at, kind) in changes {
    var parameters = copy the_draft().parameters
    parameters[at].kind = kind
    _ = refused(with_print_of(parameters))
  }
}
