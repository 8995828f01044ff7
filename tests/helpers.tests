// How a test drives a session. It describes an App, opens the box with `open` or `after`, and goes
// on with `press`, `issue` or `expect_refused`. The things to put in an App are in office.tests.

import palette {
  Command, Context, Input, Invocation, Item, Panel, Registry, Row, Selection, Session, Suggested,
  Value, View,
}
import ./office

// How things stand when the box opens.
pub data App {
  commands: List<Command<Text>>,
  focus_chain: List<Panel<Text>>? = none,  // With none, one window offers every command.
  items: List<Item> = office.items,
  selected: List<Item> = [],
  selected_text: Text = "",
  suggested: List<(Text, Value)> = [],  // By the name of a parameter, for every command.
  last: Invocation<Text>? = none,
}

pub fn App.registry(self) -> Registry<Text> {
  var registry = Registry<Text>.new()
  for command in @commands { registry.add(command) }
  registry
}

pub fn App.context(self) -> Context<Text> {
  actions = @commands.map(command => command.action)
  Context {
    focus_chain: @focus_chain else [Panel { id: "window", title: "Window", offers: actions }],
    selection: Selection { items: @selected, text: @selected_text },
    items: @items,
    suggestions: actions.flat_map(action => {
      @suggested.map(((parameter, value)) => Suggested<Text> { action, parameter, value })
    }),
  }
}

pub fn App.open(self) -> Session<Text> { Session.open(@registry(), @context(), @last) }

// Opens the box, and gives it inputs that mustn't issue anything.
pub fn App.after(self, inputs: [Input]) -> Session<Text> {
  var session = @open()
  press(edit session, inputs)
  session
}

// Gives it inputs that mustn't issue anything.
pub fn press(edit session: Session<Text>, inputs: [Input]) {
  for input in inputs { expect session.handle(input) is none }
}

// Returns what the last of these inputs issues. The caller's session stays as it was.
pub fn issue(take session: Session<Text>, inputs: [Input]) -> Invocation<Text> {
  press(edit session, inputs[..inputs.size - 1])
  issued = session.handle(inputs[inputs.size - 1]) else panic("nothing was issued")
  expect not session.is_open
  issued
}

// Gives it an input that must be refused in these words, and change nothing else.
pub fn expect_refused(edit session: Session<Text>, input: Input, reason: Str) {
  before = session.view(9)
  press(edit session, [input])
  after = session.view(9)
  expect session.is_open and after == View { ..before, refusal: after.refusal }
  expect after.refusal.map(it => "{it}") == reason
}

// Returns the rows on the highlight's page, each as `line_of` writes it.
pub fn lines(session: Session<Text>, page_size: Size = 9) -> List<Text> {
  session.view(page_size).rows.map(line_of)
}

// Writes a row as in ">*notes.md (docs)", where > is the highlight and * is a mark.
pub fn line_of(row: Row) -> Text {
  highlight = if row.is_highlighted { ">" } else { "" }
  mark = if row.is_marked { "*" } else { "" }
  detail = if row.detail.is_empty() { "" } else { " ({row.detail})" }
  "{highlight}{mark}{row.label}{detail}"
}
