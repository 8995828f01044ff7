// A small office app, which the tests of optional arguments, suggestions and Finish share.

import palette { Command, Context, Input, Item, Panel, Parameter, Registry, Session, Value }

pub const ann = Item { kind: "user", id: "1", label: "Ann" }
pub const bo = Item { kind: "user", id: "2", label: "Bo" }
pub const cy = Item { kind: "user", id: "3", label: "Cy" }

pub fn command(title: Str, parameters: [Parameter]) -> Command<Text> {
  Command { action: title, title, parameters }
}

pub fn new_ticket() -> Command<Text> {
  command("New ticket", [
    Parameter { name: "Title", kind: :text },
    Parameter { name: "Priority", kind: :choice(["Urgent", "High", "Normal", "Low"]) },
    Parameter { name: "Assignee", kind: :item("user"), is_optional: true },
    Parameter { name: "Days", kind: :integer(1, 365), is_optional: true },
    Parameter { name: "Watchers", kind: :items("user"), is_optional: true },
  ])
}

// Opens the box with the command highlighted, and gives it inputs that mustn't issue anything.
pub fn after(command: Command<Text>, inputs: [Input], selected: [Item] = []) -> Session<Text> {
  var registry = Registry<Text>.new()
  registry.add(command)

  var session = Session.open(registry, Context<Text> {
    focus_chain: [Panel { id: "window", title: "Window", offers: [command.action] }],
    selection: palette.Selection { items: selected },
    items: [ann, bo, cy],
  })

  press(edit session, inputs)
  session
}

pub fn press(edit session: Session<Text>, inputs: [Input]) {
  for input in inputs { expect session.handle(input) is none }
}

// Returns the arguments that the last of these inputs issues.
pub fn issued(take session: Session<Text>, inputs: [Input]) -> List<Value> {
  press(edit session, inputs[..inputs.size - 1])
  (session.handle(inputs[inputs.size - 1]) else panic("nothing was issued")).values
}
