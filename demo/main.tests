const ctrl_p = "\u{10}"
const backspace = "\u{7f}"

fn screen_after(keys: Str) -> Text {
  var app = App { commands: editor.registry() }, screen = ui.Session.new((60, 20))
  screen.send_keys(keys)
  screen.render((edit provider) => with ui.View = edit provider { app.view() }).text()
}

test "Find goes to whichever panel has the focus" {
  expect screen_after("{ctrl_p}find\rotter\r").contains("The text looked for otter.")
  expect screen_after("\t{ctrl_p}find\rotter\r").contains("The sidebar looked for otter.")
}

test "the selected file is the one that's renamed" {
  expect screen_after("\t\t{ctrl_p}ren\rtodo.md\r")
    .contains("The window renamed plan.md to todo.md.")
}

test "Tab marks files to delete" {
  screen = screen_after("{ctrl_p}del\r\tbud\t\r")
  expect screen.contains("deleted 2 files") and screen.contains("plan.md")
}

test "a bad line number is explained, and Backspace returns to the search" {
  expect screen_after("{ctrl_p}go\r0\r").contains("Type a whole number from 1 to 500")
  expect screen_after("{ctrl_p}go\r0\r{backspace}{backspace}") == screen_after("{ctrl_p}go")
}
