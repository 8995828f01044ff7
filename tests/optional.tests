// Arguments that may be left out, as an app sees them.

import palette { Input, Parameter, Session }
import ./helpers { App, expect_refused, issue, lines, press }
import ./office { accept_anything, ann, bo, budget, command, new_ticket, notes, plan }

fn at_assignee() -> Session<Text> {
  App { commands: [new_ticket] }.after([:enter, :insert("Jam"), :enter, :enter])
}

test "Skip is refused among the commands and at a required prompt, and changes nothing" {
  inputs: List<Input> = [:enter, :insert("Jam"), :enter, :down]
  var session = App { commands: [new_ticket] }.after(inputs[..each(0..=4)])
  expect_refused(edit session, :skip, "This can't be left out")
}

test "an optional prompt still refuses a bad answer, and stepping back shows what was skipped" {
  var session = at_assignee()
  press(edit session, [:insert("zz"), :enter])
  expect session.view(9).refusal == :needs_row

  press(edit session, [:skip, :insert(each("0", " ")), :enter])
  expect session.view(9).refusal == :needs_integer(1, 365)

  press(edit session, [:backspace, :enter])
  expect session.view(9).parameter?.name == "Watchers"
  expect session.view(9).trail == ["New ticket", "Jam", "Normal", "(none)", "(none)"]

  press(edit session, [:back, :back])
  view = session.view(9)
  expect view.parameter?.name == "Assignee" and view.text == "zz" and view.row_count == 0
}

test "Skip leaves an argument out, whatever is highlighted, typed or marked" {
  values = issue(at_assignee(), [:down, :skip, :insert("7"), :skip, :toggle, :skip]).values
  expect values[2..] == [:left_out, :left_out, :left_out]
}

test "Enter at an optional list takes the highlighted row" {
  values = issue(at_assignee(), [:enter, :insert("7"), :enter, :down, :enter]).values
  expect values[2..] == [:item(ann), :integer(7), :items([bo])]
}

test "a left-out argument is told from every text" {
  note = Parameter { name: "Note", kind: :checked_text(accept_anything), is_optional: true }
  app = App { commands: [command("Save", [note])] }
  expect issue(app.open(), [:enter, :enter]).is_left_out("Note")

  text: Text = each(" ", "(none)")
  saved = issue(app.open(), [:enter, :insert(text), :enter])
  expect not saved.is_left_out("Note") and saved.text("Note") == text
}

test "the selection settles an optional argument" {
  user = Parameter { name: "User", kind: :item("user"), from_selection: true, is_optional: true }
  app = App { commands: [command("Greet", [user])], selected: [bo] }
  expect issue(app.open(), [:enter]).values == [:item(bo)]
}

test "a prompt with no items is still asked, and only Skip gets past it" {
  is_optional = each(false, true)
  owner = Parameter { name: "Owner", kind: :item("user"), is_optional }
  var session = App { commands: [command("Assign", [owner])], items: [notes, plan, budget] }.open()
  expect lines(session) == [">Assign (Window)"]

  press(edit session, [:enter])
  expect session.view(9).parameter?.name == "Owner" and lines(session).is_empty()
  expect_refused(edit session, :enter, "There's nothing to pick")
  expect_refused(edit session, :finish, "There's nothing to pick")
  if is_optional { expect issue(session, [:skip]).is_left_out("Owner") }
}
