// Finish, as an app sees it.

import palette { Command, Input, Item, Parameter, Value }
import ./office { after, ann, command, cy, dee, issued, new_ticket, press, print }

test "Finish takes what's typed, and then each suggestion" {
  expect issued(after(print(), []), [:finish]) == [:integer(1), :number(0.5)]
  expect issued(after(print(), [:enter]), [:set_text("1"), :insert("3"), :finish])
    == [:integer(3), :number(0.5)]
}

test "Finish takes the app's suggestion if it's valid" {
  cases: List<(Value, Int)> = [(:integer(4), 4), (:integer(100), 1), (:text("4"), 1)]
  for (value, copies) in cases {
    session = after(print(), [], suggested: [("Copies", value)])
    expect issued(session, [:finish]) == [:integer(copies), :number(0.5)]
  }
}

test "Finish stops at a required prompt, and leaves out the optional ones" {
  var session = after(new_ticket(), [:skip])
  expect session.view(9).refusal == :not_optional

  press(edit session, [:finish])
  expect session.view(9).parameter?.name == "Title" and session.view(9).refusal is none

  press(edit session, [:skip])
  expect session.view(9).refusal == :not_optional

  press(edit session, [:finish])
  expect session.view(9).refusal == :needs_text
  expect issued(session, [:insert("Jam"), :finish])
    == [:text("Jam"), :choice("Normal"), :left_out, :left_out, :left_out]
}

test "Finish issues only the suggested items that are listed" {
  watchers = Value.items([Item { ..cy, label: "Cyril" }, dee, ann, cy])
  session = after(new_ticket(), [], suggested: [("Assignee", :item(dee)), ("Watchers", watchers)])
  expect issued(session, [:enter, :insert("Jam"), :finish])
    == [:text("Jam"), :choice("Normal"), :left_out, :left_out, :items([cy, ann])]
}

test "a refused Finish goes no further, even from an optional prompt with a suggestion" {
  inputs: List<Input> = [:enter, :insert("Jam"), :enter, :enter, :skip, :insert("0"), :finish]
  view = after(new_ticket(), inputs, suggested: [("Days", :integer(7))]).view(9)
  expect view.parameter?.name == "Days" and view.refusal == :needs_integer(1, 365)
}

test "Finish takes the highlighted row of an optional list that it's pressed at" {
  session = after(new_ticket(), [:enter, :insert("Jam"), :enter, :enter])
  expect issued(session, [:finish])[2..] == [:item(ann), :left_out, :left_out]
}

fn exporting() -> Command<Text> {
  command("Export", [
    Parameter {
      name: "Format",
      kind: :choice(["PDF", "HTML"]),
      suggestion: :value(:choice("HTML")),
    },
    Parameter { name: "Note", kind: :text, is_optional: true },
    Parameter { name: "Overwrite", kind: :yes_no },
  ])
}

test "stepping back visits each prompt that Finish passed" {
  var session = after(exporting(), [:finish])
  expect session.view(9).parameter?.name == "Overwrite"
  expect session.view(9).trail == ["Export", "HTML", "(none)"]

  press(edit session, [:backspace])
  expect session.view(9).parameter?.name == "Note" and session.view(9).text == ""

  press(edit session, [:backspace])
  expect session.view(9).parameter?.name == "Format" and session.view(9).highlighted == 1

  press(edit session, [:up, :finish])
  expect session.view(9).parameter?.name == "Overwrite"
  expect issued(session, [:enter]) == [:choice("PDF"), :left_out, :yes_no(true)]
}

test "Finish takes a first row only if it's suggested" {
  session = after(exporting(), [], suggested: [("Overwrite", :yes_no(true))])
  expect issued(session, [:finish]) == [:choice("HTML"), :left_out, :yes_no(true)]
}

test "a passed prompt is shown as it would have opened" {
  suggested: List<(Text, Value)> = [("Note", :text("Draft"))]
  expect after(exporting(), [:finish, :back], suggested: suggested).view(9)
    == after(exporting(), [:enter, :enter], suggested: suggested).view(9)
}

test "Finish suggests an argument that it has just supplied" {
  square = command("Resize", [
    Parameter { name: "Width", kind: :integer(1, 99), suggestion: :value(:integer(8)) },
    Parameter { name: "Height", kind: :number(1.0, 99.0), suggestion: :argument("Width") },
  ])

  expect issued(after(square, []), [:finish]) == [:integer(8), :number(8.0)]
}
