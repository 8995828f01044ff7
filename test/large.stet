// Runs a session in a very large app, and prints how long each step takes. It fails if one hangs.

import palette {
  Command, Context, Input, Item, Panel, Parameter, Registry, Selection, Session, Suggested,
}

const command_count = 10_000
const panel_count = 50
const file_count = 500_000

// Some ten times the slowest step, so that it catches a wrong algorithm and not a slow machine.
const step_limit = 5s

fn large_registry() -> Registry<Int> {
  var registry = Registry<Int>.new()
  for action in 0..command_count {
    files = Parameter { name: "Files", kind: :items("file"), from_selection: true }
    note = Parameter { name: "Note", kind: :text }
    registry.add(Command { action, title: "Command {action}", parameters: [files, note] })
  }

  registry
}

fn large_context() -> Context<Int> {
  share = command_count / panel_count
  Context {
    focus_chain: List.filled_by(panel_count, depth => Panel<Int> {
      id: "{depth}",
      title: "Panel {depth}",
      offers: List.filled_by(share, at => depth * share + at),
    }),
    items: List.filled_by(file_count, n => Item {
      kind: "file",
      id: "{n}",
      label: "src/file_{n}.txt",
    }),
  }
}

fn timed(name: Str, step: fn()) {
  start = Clock.monotonic()
  step()
  elapsed = Clock.monotonic() - start
  Console.print("{name}: {elapsed.ms()} ms")
  if elapsed > step_limit { panic("a step took too long") }
}

fn send(edit session: Session<Int>, name: Str, input: Input) {
  timed(name, () => {
    if session.handle(input) is not none { panic("a command was issued early") }
    _ = session.view(20)
  })
}

fn expect_issued(edit session: Session<Int>, action: Int, panel: Str, files: [Item]) {
  issued = session.handle(:enter) else panic("nothing was issued")
  if issued.action != action or issued.panel != panel or issued.items("Files") != files {
    panic("the invocation is wrong")
  }
}

fn expect_rows(session: Session<Int>, count: Size) {
  if session.view(0).row_count != count { panic("the number of rows is wrong") }
}

// Opens the box in one panel that lists a file for each label, with its one command highlighted.
fn open_with_files(registry: Registry<Int>, labels: [Text]) -> Session<Int> {
  items = List.filled_by(labels.size, n => Item { kind: "file", id: "{n}", label: labels[n] })
  panel = Panel<Int> { id: "window", title: "Window", offers: [0] }
  Session.open(registry, Context { focus_chain: [panel], items })
}

// Whatever is pasted, and whatever the labels' alphabet, a search stays quick and finds the rows
// that a short text with the same meaning does.
fn paste_into_search(registry: Registry<Int>, folder: Str) {
  labels = List.filled_by(100_000, n => "{folder}/{n}.txt")
  var session = open_with_files(registry, labels)
  _ = session.handle(:enter)

  pastes: List<(Text, Text, Text)> = [
    ("a column that matches", "0\n1\n".repeat(250_000), "0 1"),
    ("numbers", List.filled_by(150_000, n => "{n}").join("\n"), "?"),
    ("prose", "once upon a time ".repeat(60_000), "?"),
    ("one word", "t".repeat(1_000_000), "?"),
    ("spaces", " ".repeat(1_000_000), ""),
  ]

  for (name, pasted, short) in pastes {
    _ = session.handle(:set_text(short))
    expected = session.rows(0, labels.size)
    send(edit session, "paste {name} among {folder}/", :set_text(pasted))
    if session.rows(0, labels.size) != expected { panic("the rows are wrong") }
  }
}

// Returns the quickest of several pastes of this text, each of which has to list nothing.
fn time_to_rule_out(edit session: Session<Int>, text: Str) -> Duration {
  var quickest = step_limit
  for _ in 0..5 {
    _ = session.handle(:set_text(""))
    start = Clock.monotonic()
    _ = session.handle(:set_text(text))
    expect_rows(session, 0)
    quickest = min(quickest, Clock.monotonic() - start)
  }

  quickest
}

// A paste within the limit on a search takes about as long as its first few words, if those match
// nothing. Searching for all of it at once takes some 30 times as long, which is still within the
// limit on a step.
fn paste_many_words(registry: Registry<Int>) {
  var session = open_with_files(registry, List.filled_by(100_000, n => "папка/file_{n}.txt"))
  _ = session.handle(:enter)

  numbers = List.filled_by(2400, n => "{1000 + n}")
  few = time_to_rule_out(edit session, numbers[..8].join(" "))
  many = time_to_rule_out(edit session, numbers.join(" "))
  Console.print("paste 2400 numbers: {many.ms()} ms, and the first 8: {few.ms()} ms")
  if many > few * 5 { panic("a paste wasn't ruled out by its first words") }
}

// However long a label is, and whatever it's made of, it's quick to list and to search for, even
// with all of it pasted.
fn search_for_long_labels(registry: Registry<Int>) {
  // Each has the longest of the sizes below at which its own paste finds it. That takes every word
  // to match the label's start, and the different ones to be within the limit on a search.
  shapes: List<(Text, Text, Size)> = [
    ("one word", "abcdefghij", 0),
    ("Russian", "папка", 0),
    ("ligatures", "\u{fb03}", 0),
    ("accents", "e\u{301}", 0),
    ("prose", "once upon a time ", 5_000_000),
    ("numbers", List.filled_by(150_000, n => "{n} ").join(""), 4000),
  ]

  // The shorter ones are first, so that a search of it all fails before it uses up the memory.
  for size in [4000, 1_000_000, 5_000_000] {
    for (name, piece, longest_found) in shapes {
      label = piece.repeat(size.ceil_div(piece.char_count())).first_chars(size)
      var session = open_with_files(registry, [label])
      send(edit session, "list a label of {name}, {size} long", :enter)
      send(edit session, "paste all of it", :set_text(label))
      expect_rows(session, if size <= longest_found { 1 } else { 0 })
      send(edit session, "paste its start", :set_text(label.first_chars(1000)))
      expect_rows(session, 1)
      send(edit session, "pick it", :enter)
      if session.view(0).trail[1] != label { panic("the trail is wrong") }
    }
  }
}

// The slowest searches that the limit allows have a label that matches every word in many ways.
fn search_at_the_limit(registry: Registry<Int>) {
  searches: List<(Text, Text, List<Text>)> = [
    ("numbers", "0123456789".repeat(100), List.filled_by(2500, n => "{1000 + n}")),
    ("short runs", "ß".repeat(1000), List.filled_by(140, n => "s".repeat(1 + n))),
    ("long runs", "ß".repeat(1000), List.filled_by(10, n => "s".repeat(1000 - n))),
  ]

  for (name, label, words) in searches {
    var session = open_with_files(registry, [label])
    _ = session.handle(:enter)
    send(edit session, "paste {name} up to the limit", :set_text(words.join(" ")))
    expect_rows(session, 1)
  }
}

// Every label has the typed words, so none can be ruled out by its length, and only the last is
// exact.
fn type_a_whole_label(registry: Registry<Int>, name: Str) {
  labels = List.filled_by(100_000, _ => copy name) + ["{name} "]
  var session = open_with_files(registry, labels)
  _ = session.handle(:enter)
  send(edit session, "type all of {name} among its namesakes", :insert("{name} "))
  expect_rows(session, labels.size)
  if session.rows(0, 1)[0].label != "{name} " { panic("the first row is wrong") }
}

// Every file is suggested, twice over and in reverse, beside as many that aren't listed.
fn suggest_every_file(registry: Registry<Int>, context: Context<Int>) {
  files = context.items.reversed()
  strangers = files.map(file => Item { ..file, id: "gone {file.id}" })
  suggestions: List<Suggested<Int>> = [
    Suggested { action: 0, parameter: "Files", value: :items(files + strangers + files) },
  ]

  var session = Session.open(registry, Context { ..context, suggestions })
  send(edit session, "finish past every file", :finish)
  send(edit session, "step back to the marks", :back)
  timed("draw every marked row", () => {
    if not session.rows(0, file_count).all(row => row.is_marked) { panic("a mark is missing") }
  })

  send(edit session, "hide most of the marks", :insert("7"))
  send(edit session, "be refused", :enter)
  if session.view(0).refusal != :hidden_suggestion { panic("the refusal is wrong") }

  send(edit session, "clear the search", :backspace)
  send(edit session, "unmark the first file", :toggle)
  send(edit session, "accept the rest", :enter)
  send(edit session, "type a note on those", :insert("done"))
  expect_issued(edit session, 0, "0", files[..file_count - 1])
}

// Every file was issued last time, in reverse. Now all are listed, or all but the last one issued.
fn repeat_with_every_file(registry: Registry<Int>, context: Context<Int>) {
  selection = Selection { items: context.items.reversed() }
  var session = Session.open(registry, Context { ..context, selection })
  _ = session.handle(:enter)
  _ = session.handle(:insert("done"))
  last = session.handle(:enter) else panic("nothing was issued")

  session = Session.open(registry, context, last)
  timed("repeat with every file", () => {
    if session.handle(:repeat) != last { panic("the invocation is wrong") }
  })

  session = Session.open(registry, Context { ..context, items: context.items[1..] }, last)
  send(edit session, "repeat with one file gone", :repeat)
}

// Opening stays quick however the offers are spread over the panels, and if none is registered.
fn open_with_many_commands() {
  count = 150_000
  actions = List.filled_by(count, n => "editor.action.{n}")
  var registry = Registry<Text>.new()
  for action in actions { registry.add(Command { action, title: action }) }

  chains: List<(Text, List<List<Text>>, Size)> = [
    ("a panel for each", actions.map(action => [action]), count),
    ("one panel for all", [actions], count),
    ("panels that offer nothing", List.filled_by(count, _ => List<Text>()), 0),
    ("other offers", [actions.map(action => action.upper_ascii())], 0),
  ]

  for (name, offers, row_count) in chains {
    focus_chain = offers.map(offered => Panel<Text> { id: "", title: "", offers: offered })
    timed("open {count} commands with {name}", () => {
      session = Session.open(registry, Context { focus_chain })
      if session.view(0).row_count != row_count { panic("the number of rows is wrong") }
    })
  }
}

fn main() {
  registry = large_registry()
  context = large_context()
  timed("open", () => { _ = Session.open(registry, context) })

  var session = Session.open(registry, context)
  expect_rows(session, command_count)
  send(edit session, "search commands", :insert("9999"))
  send(edit session, "list files", :enter)
  send(edit session, "match every file", :insert("f"))
  expect_rows(session, file_count)
  send(edit session, "move", :up)
  send(edit session, "paste a megabyte", :insert("once upon a time ".repeat(60_000)))
  send(edit session, "match one file", :set_text("123456"))
  send(edit session, "pick it", :enter)
  send(edit session, "step back", :backspace)
  send(edit session, "pick it again", :enter)
  send(edit session, "type a note", :insert("done"))
  expect_issued(edit session, 9999, "49", [context.items[123_456]])

  session =
    Session.open(registry, Context { ..context, selection: Selection { items: context.items } })
  send(edit session, "fill in every file", :enter)
  send(edit session, "type a note on them", :insert("done"))
  expect_issued(edit session, 0, "0", context.items)

  suggest_every_file(registry, context)
  repeat_with_every_file(registry, context)
  paste_into_search(registry, "src")
  paste_into_search(registry, "папка")
  paste_many_words(registry)
  search_for_long_labels(registry)
  search_at_the_limit(registry)
  type_a_whole_label(registry, "Read me.txt")
  type_a_whole_label(registry, "Прочти меня.txt")
  open_with_many_commands()
}
