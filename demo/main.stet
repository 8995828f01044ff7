// The palette in a terminal. This file turns keys into Inputs, and draws each View.

import palette { Input, Invocation, Registry, Row, Session, View }
import screen_io
import terminal
import unicode
import extra/term_ui as ui
import extra/tui { Run, Style }
import unicode/wrapping
import ./editor { Action, Editor }

const max_page_size = 8

// The box's two borders, the line that's typed on, and the keys below it.
const fixed_rows = 4

type App {
  commands: Registry<Action>,
  editor: Editor = Editor {},
  box: Session<Action>? = none,
  last: Invocation<Action>? = none,
}

fn input_for(event: tui.Event) -> Input? {
  match event {
    :key(:char(c), :plain | :shift) => :insert("{c}")
    :paste(text) => :insert(text)
    :key(:backspace, _) => :backspace
    :key(:up, _) => :up
    :key(:down, _) => :down
    :key(:tab, _) => :toggle
    :key(:enter, _) => :enter
    :key(:char('n'), :ctrl) => :skip
    :key(:char('f'), :ctrl) => :finish
    :key(:char('r'), :ctrl) => :repeat
    :key(:escape, _) => :escape
    else => none
  }
}

// Returns whether the box took the key.
fn App.send_to_box(edit self, event: tui.Event) -> Bool {
  edit session = @box else return false
  input = input_for(event) else return false
  if session.handle(input) is some(issued) {
    @editor.run(issued)
    @last = issued
  }

  if not session.is_open { @box = none }
  true
}

fn App.view(edit self) {
  ui.intercept_keys(event => @send_to_box(event))
  if @box is some(session) {
    ui.with_size((columns, rows) => draw_editor_and_box(@editor, session, columns, rows))
    return
  }

  draw_editor(@editor)
  if ui.is_pressed(:char('p'), mods: :ctrl, help: "commands") {
    @box = Session.open(@commands, @editor.context(), @last)
  }

  if ui.is_pressed(:tab, help: "move focus") { @editor.move_focus() }
  if ui.is_pressed(:char('q'), mods: :ctrl, help: "quit") { ui.quit() }
  ui.key_help()
}

fn draw_editor(state: Editor) {
  ui.panel("Sidebar", () => {
    for at, file in state.files {
      ui.label(file.label, Style { reverse: state.selected == at })
    }
  })

  ui.panel("Text", () => ui.label("Once upon a time", Style { reverse: state.selected is none }))
  ui.label(state.status)
}

// The box gets its room first, since Enter acts on what's in it, and the editor gets what's left.
fn draw_editor_and_box(state: Editor, session: Session<Action>, columns: Size, rows: Size) {
  refusal = refusal_lines(session.view(0), columns - 2)

  // A line is kept for a refusal, so that the page doesn't shift when one appears.
  page_size = (rows - fixed_rows - max(refusal.size, 1)).clamp(1, max_page_size)
  view = session.view(page_size)
  editor_rows = max(rows - fixed_rows - view.rows.size - refusal.size, 0)
  ui.column(height: :at_most(editor_rows), () => draw_editor(state))
  draw_box(view, refusal)
}

fn refusal_lines(view: View, columns: Int) -> List<Text> {
  refusal = view.refusal else return []
  wrapping.at_spaces("{refusal}", F64(columns), word => F64(unicode.display_width(word)))
}

fn draw_box(view: View, refusal: [Text]) {
  title = if view.trail.is_empty() { "Commands" } else { view.trail.join(" › ") }
  ui.panel(title, () => {
    ui.styled_text(
      [
        Run { text: "{view.parameter?.name else "Search"}: " },
        Run { text: view.text, style: Style { reverse: view.is_untouched } },
        Run { text: "▏" },
      ],
      wraps: false,
    )

    for row in view.rows { ui.styled_text(runs_of(row), wraps: false) }
    for line in refusal { ui.label(line, Style { bold: true }) }
  })

  skip = if view.parameter?.is_optional == true { "  Ctrl-N leave out" } else { "" }
  repeat = if view.parameter is none { "  Ctrl-R repeat" } else { "" }
  ui.label("Ctrl-F finish{skip}{repeat}", Style { dim: true })
}

fn runs_of(row: Row) -> List<Run> {
  var runs: List<Run> = [Run { text: if row.is_marked { "✓ " } else { "  " } }]
  for (offset, c) in unicode.char_indices(row.label) {
    style = Style { reverse: row.is_highlighted, underline: row.matched.has(offset) }
    runs.push(Run { text: "{c}", style })
  }

  runs + [Run { text: "  {row.detail}", style: Style { dim: true } }]
}

fn main() {
  var app = App { commands: editor.registry() }
  _ = terminal.full_screen(2s, screen => with screen_io.ScreenIo = screen.io() {
    ui.run(edit app, (edit current, edit provider) => with ui.View = edit provider {
      current.view()
    })
  })
}
