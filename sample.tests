// A small editor that the tests share.

import ./arguments { Item }
import ./commands { Command, Parameter, Registry }
import ./focus { Panel }
import ./prompt { Context }
import ./selection { Selection }
import ./session { Input, Session }

pub type Action = close | rename | move | indent | print | unregistered

pub const notes = Item { kind: "file", id: "1", label: "notes.md", detail: "docs" }
pub const plan = Item { kind: "file", id: "2", label: "plan.md", detail: "docs" }
pub const logo = Item { kind: "file", id: "3", label: "logo.png", detail: "art" }
pub const docs = Item { kind: "folder", id: "1", label: "docs" }
pub const art = Item { kind: "folder", id: "2", label: "art" }

pub fn registry() -> Registry<Action> {
  var all = Registry<Action>.new()
  all.add(Command { action: :close, title: "Close" })
  all.add(Command { action: :print, title: "Print" })
  all.add(Command {
    action: :rename,
    title: "Rename file",
    parameters: [
      Parameter { name: "File", kind: :item("file"), from_selection: true },
      Parameter { name: "Name", kind: :text },
    ],
  })

  all.add(Command {
    action: :move,
    title: "Move files",
    parameters: [
      Parameter { name: "Files", kind: :items("file"), from_selection: true },
      Parameter { name: "Into", kind: :item("folder") },
    ],
  })

  all.add(Command {
    action: :indent,
    title: "Indent",
    parameters: [
      Parameter { name: "With", kind: :choice(["Tabs", "Spaces"]) },
      Parameter { name: "Width", kind: :integer(1, 8), from_selection: true },
      Parameter { name: "Everywhere", kind: :yes_no },
    ],
  })

  all
}

pub fn context(selection: Selection = Selection {}) -> Context<Action> {
  Context {
    focus_chain: [
      Panel { id: "editor", title: "Editor", offers: [:indent, :close, :unregistered] },
      Panel { id: "split", title: "Split", offers: [] },
      Panel { id: "window", title: "Window", offers: [:close, :rename, :move] },
    ],
    selection,
    items: [notes, docs, plan, logo, art],
  }
}

// Opens the box, and gives it inputs that mustn't issue anything.
pub fn after(inputs: [Input], selection: Selection = Selection {}) -> Session<Action> {
  var session = Session.open(registry(), context(selection))
  for input in inputs { expect session.handle(input) is none }
  session
}
