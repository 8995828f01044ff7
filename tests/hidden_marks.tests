// Suggested marks that a search hides, as an app sees them.

import palette { Input, Item, Parameter, Session }
import random
import ./helpers { App, expect_refused, issue, press }
import ./office { budget, command, notes, plan }

const mark_or_clear = "Mark a row, or clear the search"

const archive = command("Archive", [
  Parameter { name: "Files", kind: :items("file") },
  Parameter { name: "Note", kind: :text },
])

// Returns a session at Archive's prompt for files, just opened.
fn archiving(files: [Item] = [notes]) -> Session<Text> {
  App { commands: [archive], suggested: [("Files", :items(files))] }.after([:enter])
}

// Presses Enter, and returns the files in the trail.
fn taken(edit session: Session<Text>) -> Text? {
  press(edit session, [:enter])
  session.view(9).trail.get(1)
}

test "a hidden suggestion isn't taken until a row is marked, which stepping back remembers" {
  var session = archiving()
  press(edit session, [:insert("budget")])
  expect_refused(edit session, :enter, mark_or_clear)
  expect_refused(edit session, :finish, mark_or_clear)
  expect session.view(9).text == "budget"

  press(edit session, [:toggle])
  expect taken(edit session) == "notes.md, budget.csv"
  expect session.view(9).parameter?.name == "Note"

  press(edit session, [:back])
  expect taken(edit session) == "notes.md, budget.csv"
}

test "a suggestion is taken while the search shows it" {
  var session = archiving()
  press(edit session, [:insert("md")])
  expect session.view(9).rows.map(row => row.label).sorted() == ["notes.md", "plan.md"]
  expect taken(edit session) == "notes.md"

  press(edit session, [:back, :set_text("zz")])
  expect session.view(9).row_count == 0
  expect_refused(edit session, :enter, mark_or_clear)

  press(edit session, [:set_text("")])
  expect taken(edit session) == "notes.md"
}

test "one hidden suggestion of several is enough, and a toggle with no row marks nothing" {
  var session = archiving([notes, budget])
  press(edit session, each([Input.insert("md")], [Input.insert("zz"), :toggle]))
  expect_refused(edit session, :enter, mark_or_clear)
}

test "marks that were toggled count while hidden, even if they end as they were suggested" {
  var session = archiving()
  press(edit session, [:toggle, :toggle, :insert("budget")])
  expect taken(edit session) == "notes.md"

  // Going forward again opens the prompt afresh.
  press(edit session, [:back, :back, :enter, :insert("budget")])
  expect_refused(edit session, :enter, mark_or_clear)
}

fn random_input(edit rng: random.Rng) -> Input {
  texts: List<Text> = ["", " ", "md", "n", "plan", "budget", "zz"]
  text = texts[rng.below(texts.size)]
  inputs: List<Input> = [
    :insert(text),
    :set_text(text),
    :set_text(text),
    :down,
    :toggle,
    :enter,
    :enter,
    :finish,
  ]
  inputs[rng.below(inputs.size)]
}

test "until I toggle a row, only files that are listed are taken" (seed: u64) {
  var rng = random.new(seed), has_toggled = false
  suggested = [notes, plan, budget].filter(_ => rng.below(2) == 0)
  var session = archiving(suggested)
  for _ in 0..30 {
    input = random_input(edit rng)
    rows = session.view(9).rows
    if input is :toggle and not rows.is_empty() { has_toggled = true }

    press(edit session, [input])
    if session.view(9).parameter?.name == "Files" { continue }

    files = issue(session, [:insert("Old"), :enter]).values[0]
    expect files is :items(items)
      and (has_toggled or items.all(item => rows.any(row => row.label == item.label)))
    press(edit session, [:back])
  }
}
