import random

const ctrl_p = "\u{10}"
const ctrl_n = "\u{e}"
const ctrl_f = "\u{6}"
const ctrl_r = "\u{12}"
const backspace = "\u{7f}"
const escape = "\u{1b}"
const down = "\u{1b}[B"

fn App.frame(edit self, edit screen: ui.Session) -> tui.Frame {
  screen.render((edit provider) => with ui.View = edit provider { @view() })
}

fn screen_after(keys: Str) -> Text {
  var app = App { commands: editor.registry() }, screen = ui.Session.new((60, 20))
  screen.send_keys(keys)
  app.frame(edit screen).text()
}

test "Find goes to whichever panel has the focus" {
  expect screen_after("{ctrl_p}find\rotter\r").contains("The text looked for otter.")
  expect screen_after("\t{ctrl_p}find\rotter\r").contains("The sidebar looked for otter.")
}

test "the selected file is the one that's renamed" {
  expect screen_after("\t\t{ctrl_p}ren\rtodo.md\r")
    .contains("The window renamed plan.md to todo.md.")
}

test "Tab marks files to delete" {
  screen = screen_after("{ctrl_p}del\r\tbud\t\r")
  expect screen.contains("deleted 2 files") and screen.contains("plan.md")
}

test "a bad line number is explained, and Backspace returns to the search" {
  expect screen_after("{ctrl_p}go\r0\r").contains("Type a whole number from 1 to 500")
  expect screen_after("{ctrl_p}go\r0\r{backspace}{backspace}") == screen_after("{ctrl_p}go")
}

test "a new name starts as the old one" {
  expect screen_after("\t{ctrl_p}ren\r").contains("New name: notes.md▏")
  expect screen_after("\t{ctrl_p}ren\r{backspace}{backspace}txt\r")
    .contains("renamed notes.md to notes.txt")
}

test "a name with a slash, or of only a space, is refused and stays as it was typed" {
  name: Text = each("a/b", " ")
  screen = screen_after("\t{ctrl_p}ren\r{name}\r")
  expect screen.contains("Type a name with no slash in it") and screen.contains("New name: {name}▏")
  expect screen.contains("│notes.md") and not screen.contains("renamed")
}

test "Escape closes the box, so that a later Enter deletes nothing" {
  var app = App { commands: editor.registry() }, screen = ui.Session.new((60, 20))
  screen.send_keys("\t{ctrl_p}del")
  expect app.frame(edit screen).text().contains("Delete files")

  for key in [escape, "\r"] {
    screen.send_keys(key)
    expect app.frame(edit screen).text() == screen_after("\t")
  }
}

test "the current line is suggested" {
  expect screen_after("{ctrl_p}go\r42\r{ctrl_p}go\r").contains("Line: 42▏")
}

test "Ctrl-F finishes a command, and Ctrl-N leaves an argument out" {
  expect screen_after("{ctrl_p}print{ctrl_f}").contains("printed 1 copy on A4, with no footer")
  expect screen_after("{ctrl_p}print\r{ctrl_n}").contains("This can't be left out")

  at_footer = "{ctrl_p}print\r3\r\rDraft"
  expect screen_after(at_footer).contains("Ctrl-N leave out")
  expect screen_after("{at_footer}\r").contains("printed 3 copies on A4, with Draft")
  expect screen_after("{at_footer}{ctrl_n}").contains("printed 3 copies on A4, with no footer")
}

test "Ctrl-R repeats the last command, wherever the focus is now" {
  expect screen_after(ctrl_p).contains("Ctrl-R repeat")
  expect screen_after("{ctrl_p}{ctrl_r}").contains("There's nothing to repeat")
  expect screen_after("{ctrl_p}find\rotter\r\t{ctrl_p}{ctrl_r}")
    .contains("The sidebar looked for otter.")
}

test "Ctrl-R deletes the file that's selected now, and never one that's gone" {
  deleted_notes = "\t{ctrl_p}del\r"
  expect screen_after("{deleted_notes}{ctrl_p}{ctrl_r}")
    .contains("The last command can't be repeated here")

  screen = screen_after("{deleted_notes}\t{ctrl_p}{ctrl_r}")
  expect not screen.contains("plan.md") and screen.contains("budget.csv")
}

test "a short terminal shows the search, the highlighted command and a refusal" {
  (first_rows, rows) = each((14, 14), (8, 8), (17, 17), (24, 8))
  var app = App { commands: editor.registry() }, screen = ui.Session.new((80, first_rows))
  screen.send_keys("\t{ctrl_p}{down}{down}")
  _ = app.frame(edit screen)
  screen.resize((80, rows))
  before = app.frame(edit screen)
  screen.send_keys(ctrl_r)
  after = app.frame(edit screen)

  for frame in [before, after] {
    expect frame.text().contains("Search:") and ui.highlighted_text(frame).contains("Delete files")
  }

  expect after.text().contains("There's nothing to repeat")
}

// Returns the screen's words in order, without the borders, so that a wrapped line reads as one.
fn words_on(frame: tui.Frame) -> Text { frame.text().replace("│", " ").words().list().join(" ") }

test "in 8 rows or more, the box shows where I type, the highlight and any refusal" (seed: u64) {
  keys: List<Text> = [
    ctrl_p,
    ctrl_p,
    ctrl_n,
    ctrl_f,
    ctrl_r,
    down,
    down,
    backspace,
    "\r",
    "\t",
    "e",
  ]
  var rng = random.new(seed)
  var app = App { commands: editor.registry() }, screen = ui.Session.new((80, 24))
  for _ in 0..40 {
    match rng.below(10) {
      0..=2 => screen.resize((20 + rng.below(70), 8 + rng.below(16)))
      3 => screen.send_event(:paste("line\n".repeat(rng.below(9))))
      else => screen.send_keys(keys[rng.below(keys.size)])
    }

    frame = app.frame(edit screen)
    view = app.box?.view(1) else continue
    expect frame.text().contains("│{view.parameter?.name else "Search"}: ")
    if view.refusal is some(refusal) { expect words_on(frame).contains("{refusal}") }

    // A file may have been given a name that's too wide, or has a line break.
    if view.rows is [row] {
      expect ui.highlighted_text(frame).contains(row.label.first_chars(4).replace("\n", "?"))
    }
  }
}
