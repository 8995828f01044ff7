// What a prompt opens with, as an app sees it.

import palette { Input, Item, Kind, Parameter, Session, Value }
import ./helpers { App, expect_refused, issue, lines, press }
import ./office { accept_anything, ann, bo, command, cy, dee, new_ticket, notes, plan, print }

const printing = App { commands: [print] }

const rename = command("Rename", [
  Parameter { name: "File", kind: :item("file"), from_selection: true },
  Parameter { name: "Name", kind: :text, suggestion: :argument("File") },
])

// Returns the text, and whether it's untouched.
fn field(session: Session<Text>) -> (Text, Bool) {
  view = session.view(9)
  (view.text, view.is_untouched)
}

test "a name opens as the file's, and Backspace edits it" {
  session = App { commands: [rename], selected: [notes] }.after([:enter])
  expect field(session) == ("notes.md", true)
  expect issue(session, [:backspace, :backspace, :insert("txt"), :enter]).values
    == [:item(notes), :text("notes.txt")]
}

test "going forward again works the suggestion out afresh" {
  var session = App { commands: [rename] }.after([:enter, :enter, :insert("x")])
  expect field(session) == ("x", false)

  press(edit session, [:back, :down, :enter])
  expect field(session) == ("plan.md", true)
}

test "stepping back shows a text as it was left, untouched or not" {
  var session = printing.after([:enter, :insert("1"), :insert("2")])
  expect field(session) == ("12", false)

  press(edit session, [:enter, :back])
  expect field(session) == ("12", false)
  expect field(printing.after([:enter, :enter, :back])) == ("1", true)
  expect field(printing.after([:enter, :insert("1"), :enter, :back])) == ("1", false)
}

test "a text stays untouched until it's edited" {
  idle = each(Input.set_text("1"), :insert(""), :up, :down, :highlight(0), :toggle, :skip)
  expect field(printing.after([:enter, idle])) == ("1", true)
  expect field(printing.after([:enter, idle, :insert("3")])) == ("3", false)
  expect field(printing.after([:enter, :set_text("2"), :set_text("1")])) == ("1", false)
  expect field(printing.after([:enter, :backspace])) == ("", false)
}

test "the app's first valid suggestion outranks the registered one" {
  bad: (Text, Value) = ("Copies", each(Value.integer(100), :text("4"), :number(4.0), :left_out))
  expect field(App { ..printing, suggested: [bad, ("Other", :integer(4))] }.after([:enter]))
    == ("1", true)

  suggested: List<(Text, Value)> = [bad, ("Copies", :integer(4)), ("Copies", :integer(5))]
  expect field(App { ..printing, suggested }.after([:enter])) == ("4", true)
}

test "an empty suggestion is ignored, even where the empty text is valid" {
  kind = Kind.checked_text(accept_anything)
  empty = command("Save", [Parameter { name: "Note", kind, suggestion: :value(:text("")) }])
  expect field(App { commands: [empty] }.after([:enter])) == ("", false)

  done = command("Save", [Parameter { name: "Note", kind, suggestion: :value(:text("done")) }])
  expect field(App { commands: [done], suggested: [("Note", :text(""))] }.after([:enter]))
    == ("done", true)
}

// Returns a session at a prompt of this kind, which suggests an optional text that had this reply.
fn copying(kind: Kind, text: Str, reply: Input) -> Session<Text> {
  first = Parameter { name: "First", kind: :text, is_optional: true }
  second = Parameter { name: "Second", kind, suggestion: :argument("First") }
  App { commands: [command("Copy", [first, second])] }.after([:enter, :insert(text), reply])
}

test "an earlier argument is suggested if it's there, and valid at this prompt" {
  expect field(copying(:text, "(none)", :enter)) == ("(none)", true)
  expect field(copying(:text, "(none)", :skip)) == ("", false)
  expect field(copying(:integer(1, 9), "007", :enter)) == ("7", true)
  expect field(copying(:integer(1, 9), each("10", "x"), :enter)) == ("", false)
}

test "a suggested number is issued exactly, unless it couldn't be typed" (drawn: F64) {
  any_number = Parameter { name: "X", kind: :number(-F64.infinity(), F64.infinity()) }
  move = command("Move", [any_number])
  for x in [drawn, -0.0, 0.1 + 0.2, 5e-324, F64.max_value(), F64.infinity(), 0.0 / 0.0] {
    session = App { commands: [move], suggested: [("X", :number(x))] }.after([:enter])
    if x.is_finite() {
      expect field(session) == ("{x}", true)
      expect issue(session, [:enter]).values is [:number(given)] and given.bits() == x.bits()
    } else {
      expect field(session) == ("", false)
    }
  }
}

test "what the selection settles outranks a suggestion" {
  suggested: List<(Text, Value)> = [("File", :item(plan))]
  expect App { commands: [rename], selected: [notes], suggested }.after([:enter]).view(9).trail
    == ["Rename", "notes.md"]
}

test "a list opens in its usual order, with the suggested row highlighted" {
  var session = App { commands: [new_ticket] }.after([:enter, :insert("Jam"), :enter])
  expect lines(session) == ["Urgent", "High", ">Normal", "Low"] and field(session) == ("", false)

  press(edit session, [:up, :enter, :back])
  expect lines(session) == ["Urgent", ">High", "Normal", "Low"]
}

const to_assignee: List<Input> = [:enter, :insert("Jam"), :enter, :enter]

test "a suggested item stands for the listed one of its kind and id" {
  robert = Item { ..bo, label: "Robert", detail: "away" }
  session =
    App { commands: [new_ticket], suggested: [("Assignee", :item(robert))] }.after(to_assignee)
  expect lines(session) == ["Ann", ">Bo", "Cy"]
  expect issue(session, [:enter, :skip, :skip]).values[2] == :item(bo)
}

test "an item that isn't listed gives way to the registered suggestion" {
  user = Parameter { name: "User", kind: :item("user"), suggestion: :value(:item(cy)) }
  bad: (Text, Value) = ("User", each(Value.item(dee), :item(plan), :items([bo]), :text("Bo")))
  session = App { commands: [command("Greet", [user])], suggested: [bad] }.after([:enter])
  expect lines(session) == ["Ann", "Bo", ">Cy"]
}

test "several items open marked, in the order suggested, without strangers or repeats" {
  watchers = Value.items([Item { ..cy, label: "Cyril" }, dee, plan, ann, cy])
  suggested: List<(Text, Value)> = [("Assignee", :item(dee)), ("Watchers", watchers)]
  session = App { commands: [new_ticket], suggested }.after(to_assignee + [Input.skip, :skip])
  expect lines(session) == [">*Ann", "Bo", "*Cy"]
  expect issue(session, [:enter]).values[4] == :items([cy, ann])
  expect issue(session, [:toggle, :enter]).values[4] == :items([cy])
  expect issue(session, [:skip]).values[4] == :left_out
}

test "several items of which none is listed give way to the registered suggestion" {
  users = Parameter { name: "Users", kind: :items("user"), suggestion: :value(:items([bo])) }
  bad: (Text, Value) = ("Users", each(Value.items([]), :items([dee, notes]), :item(cy)))
  session = App { commands: [command("Tell", [users])], suggested: [bad] }.after([:enter])
  expect lines(session) == [">Ann", "*Bo", "Cy"]
}

test "stepping back doesn't mark again what was unmarked" {
  users = Parameter { name: "Users", kind: :items("user"), suggestion: :value(:items([ann, bo])) }
  tell = command("Tell", [users, Parameter { name: "Note", kind: :text }])
  expect lines(App { commands: [tell] }.after([:enter, :toggle, :up, :enter, :back]))
    == ["Ann", "*Bo", ">Cy"]
}

const overwrite = Parameter { name: "Overwrite", kind: :yes_no, suggestion: :value(:yes_no(false)) }

test "a stray key doesn't turn a suggested No into Yes" {
  cases: List<(List<Input>, Bool)> = [
    ([:insert(" ")], false),
    ([:insert("n"), :backspace], false),
    ([:insert("y"), :set_text(" ")], false),
    ([:up, :insert(" ")], true),
    ([:insert("y")], true),
  ]

  (inputs, is_yes) = each(cases)
  session = App { commands: [command("Export", [overwrite])] }.after([:enter])
  expect issue(session, inputs + [Input.enter]).values == [:yes_no(is_yes)]
}

test "spaces of any kind leave the highlight, and clearing a search goes back to the suggestion" {
  space: Text = each(" ", "\t", "\u{a0}", "\u{3000}")
  var session = App { commands: [new_ticket] }.after([:enter, :insert("Jam"), :enter, :down])
  press(edit session, [:insert(space), :insert(space), :backspace])
  expect lines(session) == ["Urgent", "High", "Normal", ">Low"]

  press(edit session, [:insert("g"), :down, :enter, :back, :backspace])
  expect lines(session) == ["Urgent", "High", ">Normal", "Low"]
}

test "a zero-width space is searched for, and deleting it goes back to the suggestion" {
  var session = App { commands: [command("Export", [overwrite])] }.after([:enter])
  press(edit session, [:insert("\u{200b}")])
  expect lines(session).is_empty()
  expect_refused(edit session, :enter, "There's nothing to pick")
  expect issue(session, [:backspace, :enter]).values == [:yes_no(false)]
}

test "a suggested option that's listed twice highlights the first" {
  kind = Kind.choice(["A3", "A4", "A4"])
  paper = Parameter { name: "Paper", kind, suggestion: :value(:choice("A4")) }
  session = App { commands: [command("Print", [paper])] }.after([:enter])
  expect lines(session) == ["A3", ">A4", "A4"]
}
