// The sample app: the items, checks and commands that more than one file of tests uses.

import palette { Command, Item, Parameter }

pub const notes = Item { kind: "file", id: "1", label: "notes.md", detail: "docs" }
pub const plan = Item { kind: "file", id: "2", label: "plan.md", detail: "docs" }
pub const budget = Item { kind: "file", id: "3", label: "budget.csv", detail: "accounts" }
pub const docs = Item { kind: "folder", id: "1", label: "docs" }
pub const art = Item { kind: "folder", id: "2", label: "art" }
pub const ann = Item { kind: "user", id: "1", label: "Ann" }
pub const bo = Item { kind: "user", id: "2", label: "Bo" }
pub const cy = Item { kind: "user", id: "3", label: "Cy" }
pub const dee = Item { kind: "user", id: "4", label: "Dee" }  // She isn't listed.

// What an App lists, unless a test says otherwise.
pub const items: List<Item> = [notes, docs, plan, budget, art, ann, bo, cy]

pub fn accept_anything(_text: Str) -> Text? { none }

pub fn complain_of_slash(text: Str) -> Text? {
  if text.has('/') { "No slashes" } else { none }
}

// Its title is also its action.
pub fn command(title: Str, parameters: [Parameter]) -> Command<Text> {
  Command { action: title, title, parameters }
}

pub const new_ticket = command("New ticket", [
  Parameter { name: "Title", kind: :text },
  Parameter {
    name: "Priority",
    kind: :choice(["Urgent", "High", "Normal", "Low"]),
    suggestion: :value(:choice("Normal")),
  },
  Parameter { name: "Assignee", kind: :item("user"), is_optional: true },
  Parameter { name: "Days", kind: :integer(1, 365), is_optional: true },
  Parameter { name: "Watchers", kind: :items("user"), is_optional: true },
])

pub const print = command("Print", [
  Parameter { name: "Copies", kind: :integer(1, 99), suggestion: :value(:integer(1)) },
  Parameter { name: "Scale", kind: :number(0.0, 9.0), suggestion: :value(:number(0.5)) },
])
