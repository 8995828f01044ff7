// Finish, as an app sees it.

import palette { Input, Item, Parameter, Value }
import ./helpers { App, issue, press }
import ./office { ann, command, cy, dee, new_ticket, notes, plan, print }

test "Finish takes what's typed, and then each suggestion" {
  app = App { commands: [print] }
  expect issue(app.open(), [:finish]).values == [:integer(1), :number(0.5)]
  expect issue(app.after([:enter]), [:set_text("1"), :insert("3"), :finish]).values
    == [:integer(3), :number(0.5)]
}

test "Finish takes the app's suggestion if it's valid" {
  cases: List<(Value, Int)> = [(:integer(4), 4), (:integer(100), 1), (:text("4"), 1)]
  for (value, copies) in cases {
    session = App { commands: [print], suggested: [("Copies", value)] }.open()
    expect issue(session, [:finish]).values == [:integer(copies), :number(0.5)]
  }
}

test "Finish stops at a required prompt, and leaves out the optional ones" {
  var session = App { commands: [new_ticket] }.after([:skip])
  expect session.view(9).refusal == :not_optional

  press(edit session, [:finish])
  expect session.view(9).parameter?.name == "Title" and session.view(9).refusal is none

  press(edit session, [:skip])
  expect session.view(9).refusal == :not_optional

  press(edit session, [:finish])
  expect session.view(9).refusal == :needs_text
  expect issue(session, [:insert("Jam"), :finish]).values
    == [:text("Jam"), :choice("Normal"), :left_out, :left_out, :left_out]
}

test "Finish issues only the suggested items that are listed" {
  watchers = Value.items([Item { ..cy, label: "Cyril" }, dee, ann, cy])
  suggested: List<(Text, Value)> = [("Assignee", :item(dee)), ("Watchers", watchers)]
  session = App { commands: [new_ticket], suggested }.open()
  expect issue(session, [:enter, :insert("Jam"), :finish]).values
    == [:text("Jam"), :choice("Normal"), :left_out, :left_out, :items([cy, ann])]
}

test "a refused Finish goes no further, even from an optional prompt with a suggestion" {
  inputs: List<Input> = [:enter, :insert("Jam"), :enter, :enter, :skip, :insert("0"), :finish]
  view = App { commands: [new_ticket], suggested: [("Days", :integer(7))] }.after(inputs).view(9)
  expect view.parameter?.name == "Days" and view.refusal == :needs_integer(1, 365)
}

test "Finish takes the highlighted row of an optional list that it's pressed at" {
  session = App { commands: [new_ticket] }.after([:enter, :insert("Jam"), :enter, :enter])
  expect issue(session, [:finish]).values[2..] == [:item(ann), :left_out, :left_out]
}

const exporting = command("Export", [
  Parameter { name: "Format", kind: :choice(["PDF", "HTML"]), suggestion: :value(:choice("HTML")) },
  Parameter { name: "Note", kind: :text, is_optional: true },
  Parameter { name: "Overwrite", kind: :yes_no },
])

test "stepping back visits each prompt that Finish passed" {
  var session = App { commands: [exporting] }.after([:finish])
  expect session.view(9).parameter?.name == "Overwrite"
  expect session.view(9).trail == ["Export", "HTML", "(none)"]

  press(edit session, [:backspace])
  expect session.view(9).parameter?.name == "Note" and session.view(9).text == ""

  press(edit session, [:backspace])
  expect session.view(9).parameter?.name == "Format" and session.view(9).highlighted == 1

  press(edit session, [:up, :finish])
  expect session.view(9).parameter?.name == "Overwrite"
  expect issue(session, [:enter]).values == [:choice("PDF"), :left_out, :yes_no(true)]
}

test "Finish takes a first row only if it's suggested" {
  session = App { commands: [exporting], suggested: [("Overwrite", :yes_no(true))] }.open()
  expect issue(session, [:finish]).values == [:choice("HTML"), :left_out, :yes_no(true)]
}

test "a passed prompt is shown as it would have opened" {
  app = App { commands: [exporting], suggested: [("Note", :text("Draft"))] }
  expect app.after([:finish, :back]).view(9) == app.after([:enter, :enter]).view(9)
}

test "Finish suggests an argument that it has just supplied" {
  square = command("Resize", [
    Parameter { name: "Width", kind: :integer(1, 99), suggestion: :value(:integer(8)) },
    Parameter { name: "Height", kind: :number(1.0, 99.0), suggestion: :argument("Width") },
  ])

  expect issue(App { commands: [square] }.open(), [:finish]).values == [:integer(8), :number(8.0)]
}

test "the depth counts the prompts that Finish passed, and not what the selection settled" {
  zip = command("Zip", [
    Parameter { name: "Files", kind: :items("file"), from_selection: true },
    Parameter { name: "Name", kind: :text, suggestion: :argument("Files") },
    Parameter { name: "Note", kind: :text, is_optional: true },
    Parameter { name: "To", kind: :text },
  ])

  var session = App { commands: [zip], selected: [plan, notes] }.after([:enter])
  view = session.view(9)
  expect view.parameter?.name == "Name" and view.text == "plan.md, notes.md" and view.is_untouched
  expect session.depth() == 1

  press(edit session, [:finish])
  expect session.view(9).parameter?.name == "To" and session.depth() == 3

  press(edit session, [:back, :back, :back])
  expect session.view(9).parameter is none and session.depth() == 0
}
