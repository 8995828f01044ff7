# palette
This Stet package runs a command palette: the searchable box in an editor or admin tool where people type an action's name. It finds the innermost focused panel that offers each command, fills in the arguments that the selection settles, and asks for the rest one at a time. It draws nothing and reads no keys. You pass it inputs, and get back the rows to show and finally one complete invocation.

## Running a session
Add the package with `stet add PATH_TO_THIS_FOLDER local/palette`. Register your commands once, and open a session each time the box opens. Save this as example.stet in your project, and run it with `stet run example.stet`.

```stet
import local/palette { Command, Context, Input, Item, Panel, Parameter, Registry, Selection, Session }

type Action = rename | close

fn main() {
  file = Parameter { name: "File", kind: :item("file"), from_selection: true }
  name = Parameter { name: "New name", kind: :text, suggestion: :argument("File") }

  var registry = Registry<Action>.new()
  registry.add(Command { action: :rename, title: "Rename file", parameters: [file, name] })
  registry.add(Command { action: :close, title: "Close" })

  var session = Session.open(registry, Context<Action> {
    focus_chain: [  // The focused panel comes first, and then its ancestors.
      Panel { id: "editor", title: "Editor", offers: [:close] },
      Panel { id: "window", title: "Window", offers: [:close, :rename] },
    ],
    selection: Selection { items: [Item { kind: "file", id: "7", label: "notes.md" }] },
  })

  for row in session.view(10).rows { Console.print("{row.label} ({row.detail})") }

  for input in [Input.insert("ren"), :enter, :insert("todo.md"), :enter] {
    issued = session.handle(input) else continue
    match issued.action {
      :rename => Console.print("{issued.panel}: {issued.item("File").label} -> {issued.text("New name")}")
      :close => Console.print("{issued.panel}: closed")
    }
  }
}
```
```
Rename file (Window)
Close (Editor)
window: notes.md -> todo.md
```

A session keeps the context that it was opened with. If a panel or an item goes away meanwhile, drop the session, or ignore an invocation that names it.

To try the box in a terminal, build the demo with `stet build demo/main.stet -o tmp/demo`, run tmp/demo, and press Ctrl-P. Ctrl-F is Finish, Ctrl-N is Skip, and Ctrl-R is Repeat.

## Arguments
| Kind | The person | Read it with | With `from_selection`, it's settled by |
|-|-|-|-|
| `:text` | types at least one character | `text(name)` | selected text |
| `:checked_text(f)` | types a text for which your `f` returns no complaint | `text(name)` | selected text that's valid |
| `:integer(low, high)` | types a whole number, from low to high | `integer(name)` | the same |
| `:number(low, high)` | types a number, from low to high | `number(name)` | the same |
| `:yes_no` | picks Yes or No | `yes_no(name)` | (not allowed) |
| `:choice(options)` | picks an option | `choice(name)` | (not allowed) |
| `:item(kind)` | picks an item | `item(name)` | the only selected item of that kind |
| `:items(kind)` | marks some items, or picks one | `items(name)` | all selected items of that kind |

An item prompt lists the selected items of its kind, and then those in the Context's `items`.

An `is_optional` argument is left out by Skip, or by Enter at a typed prompt with no text. The trail then shows "(none)", and its value is `:left_out`. Reading an argument by the wrong name or type panics, so ask `is_left_out(name)` first, or use `get(name)`, which returns an optional `Value`.

`Registry.add` fails with `BadCommand` for a repeated action or parameter name, an empty range or choice, or a suggestion that can't work. It also refuses a `from_selection` that no selection could fill, or that takes the same selection as an earlier parameter.

## Inputs
`session.handle(input)` returns the invocation once there is one. Hide the box when `session.is_open` is false.

| Input | What it does |
|-|-|
| `:insert(text)`, `:set_text(text)` | Adds to the text, or replaces it. Inserting replaces an untouched suggestion too |
| `:backspace` | Deletes the last character, or steps back if there's no text |
| `:back` | Steps back to the previous prompt, just as it was left |
| `:up`, `:down`, `:highlight(index)` | Moves the highlight. Up and Down wrap around |
| `:toggle` | Marks or unmarks the highlighted row of an `:items` prompt |
| `:enter` | Accepts a valid answer, and is otherwise refused |
| `:skip` | Leaves an optional argument out, whatever is typed or marked. Elsewhere it's refused |
| `:finish` | Acts as Enter, and then accepts each later prompt's suggestion, or else leaves it out if it's optional. It stops at the first prompt with neither |
| `:repeat` | Among the commands, issues the last invocation again. Elsewhere it's refused |
| `:escape` | Closes the session |

`session.depth()` returns how many prompts there are to step back through, so it's 0 among the commands. It counts the prompts that were skipped or that Finish passed, but not the arguments that the selection settled.

If your own text field does the editing, send `:set_text` when it changes, and `:backspace` only when it was already empty. If the person types over an untouched suggestion, send that as `:insert`, since setting a text to what it already is changes nothing.

## Drawing
`session.view(page_size)` returns what to draw:
- `trail` has the command's title and its arguments so far, and `parameter` is the one that's being asked for.
- `text` is what has been typed. If `is_untouched` is true, it's a suggestion that typing would replace, so draw it selected.
- `rows` is the page that has the highlight, `row_count` counts the rows on all pages, and `highlighted` is the highlighted row's index.
- `refusal` says why the last input was refused, and prints as a sentence. It lasts until the next input.

A row has an `index`, a `label`, a `detail`, `is_highlighted` and `is_marked`. Its `matched` has the byte offsets in the label of the characters that matched, in order. A command's detail is the title of the panel that would handle it. A list that does its own scrolling can call `session.rows(first, count)`.

## Searching
A search reads only labels, and ignores case and accents, so "STRASSE" finds "Straße". A label is listed if it has the letters of each typed word in order, and the words may come in any order. Labels that are exactly the text come first, then those that differ from it only in case or spacing, and then the rest, with the best first in each group. A blank text lists every row in the order it was given.

Only the first 1,000 code points of a label are searched, though it's shown and issued whole. A search lists nothing if its different words total more than 10,000 code points.

## Suggestions and Repeat
```stet
import local/palette { Command, Context, Panel, Parameter, Registry, Session, Suggested }

type Action = print | close

fn main() {
  copies = Parameter { name: "Copies", kind: :integer(1, 99), suggestion: :value(:integer(1)) }
  footer = Parameter { name: "Footer", kind: :text, is_optional: true }

  var registry = Registry<Action>.new()
  registry.add(Command { action: :print, title: "Print", parameters: [copies, footer] })

  focus_chain: List<Panel<Action>> = [Panel { id: "window", title: "Window", offers: [:print] }]
  var session = Session.open(registry, Context<Action> {
    focus_chain,
    suggestions: [Suggested { action: :print, parameter: "Copies", value: :integer(4) }],
  })

  last = session.handle(:finish)

  session = Session.open(registry, Context<Action> { focus_chain }, last)
  issued = session.handle(:repeat) else return
  text = if issued.is_left_out("Footer") { "no footer" } else { issued.text("Footer") }
  Console.print("{issued.integer("Copies")} copies again, with {text}")
}
```
```
4 copies again, with no footer
```

A parameter's `suggestion` is `:value(v)` or, if its answer is typed, `:argument(name)`, which is the trail's text for that earlier argument. The Context's `suggestions` outrank those, and the selection outranks both. A suggestion that's empty or invalid at its prompt is ignored, as if it were never given. A suggested item stands for the listed one of its kind and id, and unlisted ones are dropped.

A suggestion doesn't skip its prompt. A typed prompt opens with it as an untouched text, a list with its row highlighted, and an `:items` prompt with its items marked. Until the person toggles a row, Enter and Finish are refused while the search hides a suggested mark.

For Repeat, pass the last invocation that was issued to the next `Session.open`. Repeat takes from the selection whatever that settles now, keeps the other arguments, and ignores suggestions. It goes to the nearest willing panel in this opening's chain, and its items have the labels that they're listed with now. It's refused if there's no last invocation, or if:
- a parameter takes one item from the selection, and several of its kind are selected
- no panel in the chain offers the command now, or it isn't registered
- an item that it would keep is neither selected nor in the Context's `items`
- the command's parameters have changed, so that last time's arguments no longer fit them

## What's proved
These are proved for any commands, context and inputs. The claims start in proved.stet and session.stet.
- A command is never issued with a missing or wrongly typed argument, or with an item that you didn't list or select.
- It goes to the nearest panel that offered it when the box opened. A session issues at most one, and none after Escape.
- What's issued is what the person picked, typed, marked or accepted, or what their selection settled. One item is never guessed from among several.
- Stepping back restores a prompt's text, rows, highlight and marks exactly.
- A prompt opens with every row and the winning suggestion, and each row shows what picking it would give.
- Each input does what the table under [Inputs](#inputs) says, and Repeat issues or is refused as described above.

The proofs use Int as the type of actions, and the demo's function as the check for a `:checked_text`. They don't rule out a panic.

## What's only tested
- Searching is only tested: which rows a text lists, their order and which characters are `matched`. So it's proved that Enter takes the highlighted row, but not that a search finds the row you wanted.
- Writing a value as text is only tested, in the trail and in a suggested text.
- So are how much Backspace deletes, which refusal Enter, Skip or Finish gives, the order of suggested marks, which label a repeated item gets if it's listed twice, which commands `Registry.add` refuses, and the demo. That a last invocation changes nothing that's shown is only tested too.

The tests compare 8,000 random sessions with a plain model, which takes its scores from extra/fuzzy as the package does. They also search for every character that has a case. test/large.stet runs 10,000 commands and 500,000 items, where opening the item prompt takes about 0.3 s, a keystroke up to 30 ms, and Finish or Repeat with every item under a second.

Run it all with `stet prove --thorough` and `stet test --thorough --scripts`. A new test takes its helpers from tests/helpers.tests, and its sample data from tests/office.tests.

## Known limits
- The demo drops separately written accents from its rows, hides the end of a long text, and takes Escape and Enter that arrive together as Enter.
- Among 100,000 items, 1,000 suggestions of items that are no longer listed take seconds. So does pasting one of many long labels that are alike, such as log lines.
- The slowest search that we could contrive takes about half a second for each matching label of 1,000 characters. Toggling takes time in proportion to the number of marks.
- With the last mark taken off, Enter takes the highlighted row, which may be the one that was just unmarked.
- Finish at an optional yes or no takes the highlighted answer. Finish also accepts a suggestion where something was selected but didn't settle the argument.
- Repeat mixes new and old arguments without showing them, and no command can opt out of it.
- Straight and curly apostrophes don't find each other. Nor does "..." find "…", "oeuvre" find "Œuvre", or "pdf" find "ＰＤＦ". A pasted zero-width space can hide a match, and so can a half-typed Korean syllable, as in "한ㄱ" for "한글".
