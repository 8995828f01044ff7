// A pretend editor: its commands, its panels, and what it does with an invocation.

import palette {
  Command, Context, Invocation, Item, Panel, Parameter, Registry, Selection, Suggested,
}

pub type Action = find | go_to_line | rename | delete | print

pub fn registry() -> Registry<Action> {
  phrase = Parameter { name: "Phrase", kind: :text }
  line = Parameter { name: "Line", kind: :integer(1, 500) }
  file = Parameter { name: "File", kind: :item("file"), from_selection: true }
  files = Parameter { name: "Files", kind: :items("file"), from_selection: true }
  new_name = Parameter {
    name: "New name",
    kind: :checked_text(complain_of_name),
    suggestion: :argument("File"),
  }

  copies = Parameter { name: "Copies", kind: :integer(1, 99), suggestion: :value(:integer(1)) }
  paper = Parameter {
    name: "Paper",
    kind: :choice(["A3", "A4", "A5"]),
    suggestion: :value(:choice("A4")),
  }

  footer = Parameter { name: "Footer", kind: :text, is_optional: true }

  var commands = Registry<Action>.new()
  commands.add(Command { action: :find, title: "Find", parameters: [phrase] })
  commands.add(Command { action: :go_to_line, title: "Go to line", parameters: [line] })
  commands.add(Command { action: :rename, title: "Rename file", parameters: [file, new_name] })
  commands.add(Command { action: :delete, title: "Delete files", parameters: [files] })
  commands.add(Command { action: :print, title: "Print", parameters: [copies, paper, footer] })
  commands
}

fn complain_of_name(name: Str) -> Text? {
  if name.is_blank() or name.has('/') { "Type a name with no slash in it" } else { none }
}

pub data Editor {
  files: List<Item> = [
    Item { kind: "file", id: "1", label: "notes.md" },
    Item { kind: "file", id: "2", label: "plan.md" },
    Item { kind: "file", id: "3", label: "budget.csv" },
  ],
  selected: Size? = none,  // A file in the sidebar, or none while the text has the focus.
  line: Int = 1,
  status: Text = "",
}

// Moves from the text to each file in turn, and then back to the text.
pub fn Editor.move_focus(edit self) {
  next = if @selected is some(at) { at + 1 } else { 0 }
  @selected = if next < @files.size { next } else { none }
}

pub fn Editor.context(self) -> Context<Action> {
  text = Panel<Action> { id: "text", title: "Text", offers: [:find, :go_to_line] }
  sidebar = Panel<Action> { id: "sidebar", title: "Sidebar", offers: [:find] }
  window = Panel<Action> {
    id: "window",
    title: "Window",
    offers: [:find, :rename, :delete, :print],
  }

  suggestions: List<Suggested<Action>> = [
    Suggested { action: :go_to_line, parameter: "Line", value: :integer(@line) },
  ]

  at = @selected else return Context { focus_chain: [text, window], items: @files, suggestions }
  Context {
    focus_chain: [sidebar, window],
    selection: Selection { items: [@files[at]] },
    items: @files,
    suggestions,
  }
}

pub fn Editor.run(edit self, issued: Invocation<Action>) {
  outcome = match issued.action {
    :find => "looked for {issued.text("Phrase")}"
    :go_to_line => @go_to_line(issued.integer("Line"))
    :rename => @rename(issued.item("File"), issued.text("New name"))
    :delete => @delete(issued.items("Files"))
    :print => describe_printing(issued)
  }

  @status = "The {issued.panel} {outcome}."
}

fn Editor.go_to_line(edit self, line: Int) -> Text {
  @line = line
  "went to line {line}"
}

fn describe_printing(issued: Invocation<Action>) -> Text {
  copies = issued.integer("Copies").with_noun("copy", "copies")
  footer = if issued.is_left_out("Footer") { "no footer" } else { issued.text("Footer") }
  "printed {copies} on {issued.choice("Paper")}, with {footer}"
}

fn Editor.rename(edit self, target: Item, name: Str) -> Text {
  for edit file in @files {
    if file.id == target.id { file.label = name }
  }

  "renamed {target.label} to {name}"
}

fn Editor.delete(edit self, targets: [Item]) -> Text {
  @files.retain(file => not targets.has(file))
  @selected = none
  "deleted {targets.size.with_noun("file", "files")}"
}
