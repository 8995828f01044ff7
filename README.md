# palette
A command palette for editors and admin tools, as a Stet package. You register commands with typed arguments, and open a session with the chain of focused panels and whatever is selected. The session finds the innermost panel that offers each command, fills the arguments that the selection settles, and prompts for the rest. It draws nothing and reads no keys: you pass it inputs, and get back the rows to show and finally one complete invocation.

Add it with `stet add PATH_TO_THIS_FOLDER local/palette`. It searches with Stet's extra/fuzzy.

```stet
import local/palette { Command, Context, Input, Item, Panel, Parameter, Registry, Selection, Session }

type Action = rename | close

fn main() {
  file = Parameter { name: "File", kind: :item("file"), from_selection: true }
  name = Parameter { name: "New name", kind: :text, suggestion: :argument("File") }

  var registry = Registry<Action>.new()
  registry.add(Command { action: :rename, title: "Rename file", parameters: [file, name] })
  registry.add(Command { action: :close, title: "Close" })

  var session = Session.open(registry, Context<Action> {
    focus_chain: [  // The focused panel comes first, and then its ancestors.
      Panel { id: "editor", title: "Editor", offers: [:close] },
      Panel { id: "window", title: "Window", offers: [:close, :rename] },
    ],
    selection: Selection { items: [Item { kind: "file", id: "7", label: "notes.md" }] },
  })

  for row in session.view(10).rows { Console.print("{row.label} ({row.detail})") }

  for input in [Input.insert("ren"), :enter, :insert("todo.md"), :enter] {
    issued = session.handle(input) else continue
    match issued.action {
      :rename => Console.print("{issued.panel}: {issued.item("File").label} -> {issued.text("New name")}")
      :close => Console.print("{issued.panel}: closed")
    }
  }
}
```
```
Rename file (Window)
Close (Editor)
window: notes.md -> todo.md
```

demo/ has the box in a terminal, with real keys and drawing. Build it with `stet build demo/main.stet -o tmp/demo`, run tmp/demo, and press Ctrl-P. Its Print command has suggestions and an optional argument. Ctrl-F is Finish, Ctrl-N is Skip, and Ctrl-R is Repeat. In a terminal of 8 rows or more, the open box shows the line that you type on, the highlighted row and any refusal, and the editor behind it gives way. A refusal wraps, and all of it fits in 20 columns.

## Arguments
| Kind | The person | Read it with | With `from_selection`, it's settled by |
|-|-|-|-|
| `:text` | types at least one character | `text(name)` | selected text |
| `:checked_text(f)` | types a text for which your `f` returns no complaint | `text(name)` | selected text that's valid |
| `:integer(low, high)` | types a whole number, from low to high | `integer(name)` | the same |
| `:number(low, high)` | types a number, from low to high | `number(name)` | the same |
| `:yes_no` | picks Yes or No | `yes_no(name)` | (not allowed) |
| `:choice(options)` | picks an option | `choice(name)` | (not allowed) |
| `:item(kind)` | picks an item | `item(name)` | the only selected item of that kind |
| `:items(kind)` | marks some items, or picks one | `items(name)` | all selected items of that kind |

An item prompt lists the selected items of its kind, and then those in the Context's `items`. Reading an argument by the wrong name or type panics. If you don't know them, `get(name)` returns an optional `Value`. `Registry.add` fails with `BadCommand` for a repeated action or parameter name, an empty range or choice, a `from_selection` that can't work, as when two parameters would take the same selection, or a suggestion that can't.

## Suggestions and optional arguments
```stet
import local/palette { Command, Context, Panel, Parameter, Registry, Session, Suggested }

type Action = print | close

fn main() {
  copies = Parameter { name: "Copies", kind: :integer(1, 99), suggestion: :value(:integer(1)) }
  footer = Parameter { name: "Footer", kind: :text, is_optional: true }

  var registry = Registry<Action>.new()
  registry.add(Command { action: :print, title: "Print", parameters: [copies, footer] })

  var session = Session.open(registry, Context<Action> {
    focus_chain: [Panel { id: "window", title: "Window", offers: [:print] }],
    suggestions: [Suggested { action: :print, parameter: "Copies", value: :integer(4) }],
  })

  issued = session.handle(:finish) else return
  text = if issued.is_left_out("Footer") { "no footer" } else { issued.text("Footer") }
  Console.print("{issued.integer("Copies")} copies, {text}")
}
```
```
4 copies, no footer
```

A parameter's `suggestion` is `:value(v)` or, if its answer is typed, `:argument(name)`, which is the trail's text for that earlier argument. A left-out argument suggests nothing. `Registry.add` refuses a value that doesn't fit, a name that isn't an earlier parameter's, and `:argument` on a parameter that's picked.

The Context's `suggestions` outrank the registered ones. A suggestion that's empty, or isn't a valid answer at its prompt, is ignored as if never given. A suggested item stands for the listed one of its kind and id, and of several, unlisted ones and repeats are dropped. A suggestion doesn't skip its prompt, and what the selection settles still wins.

| Prompt | It opens with |
|-|-|
| A typed one | the suggestion as its text, written as the trail would show it. The view's `is_untouched` is true, so draw it selected |
| A list | its usual rows, and the suggested one highlighted |
| `:items` | the suggested items marked in that order, and the first row highlighted |

Inserting replaces an untouched text, and Backspace deletes just its last character. After either, or being set to something else, it's ordinary text.

Until a row has been marked or unmarked at an `:items` prompt, Enter and Finish are refused with "Mark a row, or clear the search" whenever a suggested mark doesn't match the search. After that, every mark counts, listed or not. Stepping back to the prompt remembers which it is.

An `is_optional` argument is left out by `:skip`, or by Enter at a typed prompt with no text. The trail shows "(none)", and its value is `:left_out`. Ask `is_left_out(name)` first, since reading a left-out argument as a text or any other type panics.

## Repeating the last command
```stet
import local/palette { Command, Context, Item, Panel, Parameter, Registry, Selection, Session }

type Action = print | close

fn with_selected(name: Str) -> Context<Action> {
  Context {
    focus_chain: [Panel { id: "window", title: "Window", offers: [:print] }],
    selection: Selection { items: [Item { kind: "file", id: name, label: name }] },
  }
}

fn main() {
  file = Parameter { name: "File", kind: :item("file"), from_selection: true }
  copies = Parameter { name: "Copies", kind: :integer(1, 99) }

  var registry = Registry<Action>.new()
  registry.add(Command { action: :print, title: "Print", parameters: [file, copies] })

  var session = Session.open(registry, with_selected("notes.md"))
  _ = session.handle(:enter)
  _ = session.handle(:insert("3"))
  last = session.handle(:enter)

  session = Session.open(registry, with_selected("plan.md"), last)
  issued = session.handle(:repeat) else return
  Console.print("{issued.integer("Copies")} copies of {issued.item("File").label}")
}
```
```
3 copies of plan.md
```

Keep the last invocation that was issued, by Repeat or otherwise, and pass it to the next `Session.open`. That changes no row, prompt or suggestion. Among the commands, whatever is typed or highlighted, `:repeat` issues it again and closes the box. An argument that the selection settles now is taken from the selection. The rest are as they were, including those that were left out, and suggestions play no part.

Like any command, it goes to the nearest willing panel in this opening's chain, which may not be last time's. Its items have the labels and details that they're listed with now.

Repeat never asks anything, and a refusal changes nothing else. It's refused with "There's nothing to repeat" if there's no last invocation, or an argument is being asked for. Otherwise it's refused with "The last command can't be repeated here" if:
- a parameter takes one item from the selection, and several different ones of its kind are selected, whatever that argument was last time
- no panel in the chain offers the command now, or it isn't registered
- an argument that it would keep holds an item that's neither selected nor in the Context's `items`
- the command's parameters have changed, so that last time's arguments no longer fit them

## Inputs
`session.handle(input)` returns the invocation once there is one. Hide the box when `session.is_open` is false.

| Input | What it does |
|-|-|
| `:insert(text)`, `:set_text(text)` | Adds to the text, or replaces it. Inserting replaces an untouched text too |
| `:backspace` | Deletes the last character, or steps back if there's no text |
| `:back` | Steps back, whatever has been typed |
| `:up`, `:down`, `:highlight(index)` | Moves the highlight |
| `:toggle` | Marks or unmarks the highlighted row of an `:items` prompt |
| `:enter` | Accepts the answer, or else sets the view's `refusal` |
| `:skip` | Leaves an optional argument out, whatever is typed or marked. Elsewhere it's refused |
| `:finish` | Acts as Enter, and then accepts each later prompt's suggestion, or else leaves it out if it's optional. It stops at the first with neither, or issues the command |
| `:repeat` | Among the commands, issues the last invocation again, with what's selected now. Elsewhere it's refused |
| `:escape` | Closes the session |

Stepping back visits each prompt that was skipped or that Finish passed. Going forward again works out suggestions afresh.

If your own text field does the editing, send `:set_text` when it changes, and `:backspace` only when it was already empty. If the person types over an untouched text, send that as `:insert`, since setting a text to what it already is leaves it untouched.

## Searching
Commands, choices and items are all searched by their labels, ignoring case and accents. A letter whose capital is several letters counts as those letters, so "STRASSE" finds "Straße", and "fi" finds the ligature ﬁ.

Labels that are exactly the text are listed first. Next come those with just its words, in its order, that differ only in case or spacing. There ß counts as ss, but an accent is a difference. Then come the other matches, and each group has its best first. Word order counts only for a whole label: "convert spaces to tabs" puts that title above "Convert tabs to spaces", but "convert spaces" doesn't.

A text is blank if it's empty or only spaces, of any kind, and then every row is listed in its usual order. A change from one blank text to another leaves the highlight where it is, and one from a search to a blank text highlights the row that the prompt opened with. Any other change highlights the first row.

Only the first 1,000 characters of a label are searched, counting Unicode code points in the label as you gave it. A word past that isn't found, even if the whole label is pasted. The row, the trail and the invocation still have the whole label, and the typed text is never cut.

A search lists nothing if its different words, spelled out and in small letters, total more than 10,000 code points. The text stays as it was typed.

## Drawing
`session.view(page_size)` returns the `trail` of what's been decided, the `parameter` that's being asked for, the `text` and whether it `is_untouched`, the page of `rows` that has the highlight, the whole `row_count`, the `highlighted` index, and any `refusal`, which prints as a sentence. A row has an `index`, a `label`, a `detail`, the byte offsets that `matched`, `is_highlighted` and `is_marked`. A command's detail is the title of the panel that would handle it. A list that does its own scrolling can call `session.rows(first, count)`.

A session keeps the context that it was opened with. If a panel or an item goes away meanwhile, drop the session, or ignore an invocation that names it.

## What's proved
These rules are proved for any commands, context, last invocation and inputs, apart from the gaps that follow them. The claims start in proved.stet and session.stet.

**What's issued**
- No argument is missing, unless it's optional and was left out. Each has its parameter's type, and is within its range, options or check.
- Every item is one that the context listed or selected, and no argument holds the same item twice.
- Reading an argument by name gives that parameter's value.
- A command goes to the nearest panel that offered it when the box opened.
- Enter, Skip and Finish issue the command that was picked. Each argument is what was highlighted, marked or typed at its prompt, or what the selection settled. An untouched text gives exactly the suggested value. An answer that was stepped back over doesn't count.
- An optional prompt leaves its argument out just on Skip, on Enter with no text if it's a typed prompt, or when Finish does one of those.
- The selection settles an argument just when the table under [Arguments](#arguments) says so. That argument is never asked for, and one item is never guessed from among several.
- A session issues at most one command, only at Enter, Skip, Finish or Repeat, and never after Escape.

**What's shown**
- A prompt opens with a row for every offered command, option or item. It has the app's first valid suggestion, or else the registered one if that's valid, and is otherwise blank.
- Each row has the label and detail of what picking it would give. Its `matched` offsets rise, and each is the start of a character in its label.
- The view has the page with the highlighted row, unless the page size is 0. Its `parameter` is the one that the answer will go to.
- The trail has the command's title, and then an entry for each argument so far, in order.

**What inputs do**
- Only typing changes an open prompt's text. Inserting replaces an untouched text and adds to any other, and Backspace shortens it.
- Only `:toggle` changes an open prompt's marks. It changes the highlighted row's, and only in an `:items` prompt.
- `:highlight` goes to the row that it names, and Up and Down move by one and wrap around. Setting the text to what it already is leaves the rows and the highlight alone, and so does a change from one blank text to another. Clearing a search lists every row, and highlights the one that the prompt opened with. Any other change highlights the first row.
- At a list that has just opened, typing something and deleting it again never changes what Enter takes. Nor does typing only spaces.
- Until a row is toggled, suggested marks aren't a valid answer while any of them has no row.
- Enter accepts every valid answer, and Skip is accepted just at an optional prompt. Otherwise they set a refusal, which lasts until the next input.
- Finish first acts as Enter. Then it accepts each later prompt's suggestion, or else skips the prompt if it's optional. It stops, with no refusal, at the first where it can do neither.
- Repeat issues the last command again, and changes only the arguments that the selection settles. The other arguments keep their items, by kind and id, in the same order.
- Repeat gives a parameter that takes the selection every selected item of its kind. So it never issues a single item there while several are selected.
- Repeat is refused just in the cases under [Repeating the last command](#repeating-the-last-command), with the refusal given there, and then nothing else in the view changes.
- Stepping back to a prompt, from however far, shows its text, rows, highlight and marks exactly as they were, untouched or not. One that Finish passed is as it opened.

**What the proofs leave out**
- Searching is only tested: which rows a text lists, their order, and which characters are `matched`. The proofs say that Enter takes the highlighted row, but not that a search finds the row you wanted.
- Writing a value as text is only tested. So it isn't proved that a suggested text shows the value that Enter will give, or that the trail shows the texts, numbers and marked items that will be issued. An `:argument` suggestion is read from the trail's text, so it has the same gap.
- They don't rule out a panic. The row indexes that come from extra/fuzzy are checked at run time, and so are the name and type that you read an argument by.
- They're checked with Int as the type of actions, and with the demo's function as the check for a `:checked_text`.

## What's only tested
- By examples, and against a plain model on 8,000 random sessions: searching, the text of the trail and of a suggestion, how much Backspace deletes, which refusal Enter, Skip or Finish gives, the order of suggested marks, which label a repeated item gets if it's listed twice, and that a last invocation changes nothing that's shown. The model takes its scores and offsets from extra/fuzzy, and its text is ASCII apart from ß and ẞ.
- On every character that has a case: that a label is found as written, in capitals and in small letters, and is first when typed as written. On random labels: that those typed whole come first, that one with a ß or the like matches, ranks and ties as if it were spelled out, and that nothing past the first 1,000 characters counts.
- On random keys and terminal sizes: that the demo's box shows the line that you type on, the highlighted row and any refusal.
- By examples alone: other Unicode in a search, Unicode under Backspace, searches of many words and their limit, lists of 1,000 rows and more, and which commands `Registry.add` refuses. Its check of a range is also tested on random bounds.

test/large.stet runs 10,000 commands, 50 panels and 500,000 items. Opening the box there takes about 40 ms, opening the item prompt 250 ms, and a keystroke up to 30 ms. Finish takes 0.7 s to pass that prompt with every item suggested, and Repeat takes 0.5 s to issue them all again. It also opens 150,000 commands, types a label that 100,000 items share, pastes megabytes into a search and searches for labels of five million characters, and fails if any step takes 5 s.

A search takes time for each different word, and for each label that matches them all. At the limit of 10,000 code points, the slowest search of one label that we could contrive takes a third of a second with drawing, so a page of 20 such labels takes 6 s. 2,500 numbers take 1 s among 10,000 short labels that each match them all. Toggling takes time in proportion to the number of marks, so marking 200,000 items one by one takes 1.5 s.

## Known limits
- The demo drops separately written accents from its rows, hides the end of a long text, and takes Escape and Enter that arrive together as Enter.
- Among 100,000 items, 1,000 suggestions of items that are no longer listed take seconds. So does pasting one of many long labels that are alike, such as log lines.
- With the last mark taken off, Enter takes the highlighted row, which may be the one that was just unmarked.
- Finish at an optional yes or no takes the highlighted answer. Finish also accepts a suggestion where something was selected but didn't settle the argument.
- Repeat mixes new and old arguments without showing them, and no command can opt out of it.
- Straight and curly apostrophes don't find each other. Nor does "..." find "…", "oeuvre" find "Œuvre", or "pdf" find "ＰＤＦ". A pasted zero-width space can hide a match, and so can a half-typed Korean syllable, as in "한ㄱ" for "한글".
