// A small office app, which the tests of optional arguments, suggestions and Finish share.

import palette {
  Command, Context, Input, Item, Panel, Parameter, Registry, Session, Suggested, Value,
}

pub const ann = Item { kind: "user", id: "1", label: "Ann" }
pub const bo = Item { kind: "user", id: "2", label: "Bo" }
pub const cy = Item { kind: "user", id: "3", label: "Cy" }
pub const dee = Item { kind: "user", id: "4", label: "Dee" }  // She isn't listed.
pub const notes = Item { kind: "file", id: "1", label: "notes.md" }
pub const plan = Item { kind: "file", id: "2", label: "plan.md" }
pub const budget = Item { kind: "file", id: "3", label: "budget.csv" }

pub fn command(title: Str, parameters: [Parameter]) -> Command<Text> {
  Command { action: title, title, parameters }
}

pub fn new_ticket() -> Command<Text> {
  command("New ticket", [
    Parameter { name: "Title", kind: :text },
    Parameter {
      name: "Priority",
      kind: :choice(["Urgent", "High", "Normal", "Low"]),
      suggestion: :value(:choice("Normal")),
    },
    Parameter { name: "Assignee", kind: :item("user"), is_optional: true },
    Parameter { name: "Days", kind: :integer(1, 365), is_optional: true },
    Parameter { name: "Watchers", kind: :items("user"), is_optional: true },
  ])
}

pub fn rename() -> Command<Text> {
  command("Rename", [
    Parameter { name: "File", kind: :item("file"), from_selection: true },
    Parameter { name: "Name", kind: :text, suggestion: :argument("File") },
  ])
}

pub fn print() -> Command<Text> {
  command("Print", [
    Parameter { name: "Copies", kind: :integer(1, 99), suggestion: :value(:integer(1)) },
    Parameter { name: "Scale", kind: :number(0.0, 9.0), suggestion: :value(:number(0.5)) },
  ])
}

// Opens the box with the command highlighted, and gives it inputs that mustn't issue anything.
pub fn after(
  command: Command<Text>,
  inputs: [Input],
  selected: [Item] = [],
  suggested: [(Text, Value)] = [],
) -> Session<Text> {
  var registry = Registry<Text>.new()
  registry.add(command)

  var session = Session.open(registry, Context<Text> {
    focus_chain: [Panel { id: "window", title: "Window", offers: [command.action] }],
    selection: palette.Selection { items: selected },
    items: [notes, plan, ann, bo, cy],
    suggestions: suggested.map(((parameter, value)) => Suggested {
      action: command.action,
      parameter,
      value,
    }),
  })

  press(edit session, inputs)
  session
}

pub fn press(edit session: Session<Text>, inputs: [Input]) {
  for input in inputs { expect session.handle(input) is none }
}

// Returns the arguments that the last of these inputs issues.
pub fn issued(take session: Session<Text>, inputs: [Input]) -> List<Value> {
  press(edit session, inputs[..inputs.size - 1])
  (session.handle(inputs[inputs.size - 1]) else panic("nothing was issued")).values
}
