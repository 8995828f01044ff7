# Notes

## Open questions
None.

## Rules that must always hold
1. A command is never issued with a missing or wrongly typed argument. A required argument is never left out, and no suggestion or Repeat gets an invalid value or an unlisted item into a command.
2. A command goes to the panel that had focus when the box opened, or its nearest willing ancestor.
3. Stepping back restores a prompt exactly, and never puts a suggestion over what I typed, highlighted or marked.
4. One opening of the box issues at most one command, and none after Escape.
5. What's issued is what I chose: the rows that I picked, the text that I typed, the suggestions that I accepted, the invocation that I repeated and what I had selected.
6. I'm not asked for what my selection settles, and the box never guesses among several selected things. So Repeat never issues a single item for a parameter that takes the selection, while several of its kind are selected.
7. Typing a label of up to 1,000 characters finds it, whether I type it as written, in capitals or in small letters. When my text isn't blank, and is exactly a listed label of under 1,000 code points, the first row has that label.
8. Searching never alters what's shown or issued: labels stay as they were given, and my text stays as I typed it.
9. No one label, however long, lets a search freeze the app or use up its memory.
10. Finish does just what Enter would, followed by Enter at each suggestion and Skip at each other optional prompt. It never picks a later row that nobody suggested.
11. Repeat never asks me anything. Either it issues the command and changes no argument but those that my selection settles, or it's refused and leaves my text, highlight and marks as they were.
12. At a list that has just opened, typing something and deleting it again never changes what Enter takes.

## Other rules
**Commands and arguments**
- A command that no panel in the chain offers isn't listed, and an offer of an unregistered action is ignored. A panel can't veto a command for its ancestors, so a modal dialog leaves them out of the chain.
- A command stays listed even if there are no items for one of its prompts. One with nothing left to ask is issued at once, with no confirmation.
- Arguments are asked for in the order of their parameters. The selection settles an optional one as it does any other.
- A text argument is kept as it was typed, even if it's only spaces, and spaces around a number are ignored. An empty text leaves out an optional argument even if its check would accept it.
- Items with the same kind and id count as one, and the first is kept.

**Keys**
- Backspace deletes a whole character as a person sees it, such as a flag. Highlighting a row that doesn't exist does nothing.
- Marks survive a change of search, and marked items are issued in the order they were marked.
- Stepping back forgets the prompt that it leaves, so going forward works out suggestions afresh. From the list of commands it does nothing.
- The demo's box shows the line that I type on, the highlighted row and all of any refusal in a terminal of at least 8 rows and 20 columns.

**Searching**
- A text is blank if it's empty or has only Unicode's White_Space characters, which also separate a search's words. A zero-width space isn't one of those. A word that's typed twice counts once.
- A change from one blank text to another leaves the highlight where it is. Clearing a search highlights the row that the prompt first opened with, even after I've stepped back to it. Any other change highlights the first row.
- Within each of README.md's three groups, a tie goes to the label with fewer bytes in UTF-8, and then to the earlier one.
- To be in the second group, a label has to have my words in my order, with my accents, breaks and repeats, so "set up" isn't "setup". An accent is the same there whether it's joined to its letter or written separately.
- A letter whose capital is several letters counts as those letters, in a label and in the typed text. A label ranks and ties as if it were spelled out in the same case, with ß as ss and ẞ as SS, and a ß is matched if either of its letters is.
- The Greek iota below counts as ι even when it's written separately (U+0345). A letter whose capital only adds accents, such as ΐ, is left as it is.
- A label's 1,000 code points are counted as it was given, and the rest plays no part in ranking or ties. A search's 10,000 are counted spelled out and in small letters, without the spaces. The typed text is never cut.

**Suggestions**
- If the app gives several for one parameter, the first valid one counts. One for a command or a parameter that doesn't exist is ignored.
- A suggestion has to be of the parameter's own type, so a whole number doesn't suit a number, or one item a prompt for several. A registered one has to be valid as it stands, so an infinite number, an empty list or a list that repeats an item is refused. Whether an item is listed is only known at its prompt.
- A suggested value is shown as the trail would show it. An earlier argument's text is first read as if it were typed at the prompt, so "007" opens a prompt for a whole number with "7". A left-out argument suggests nothing.
- A suggested text is untouched until it's changed or something is inserted, even the same text. Inserting nothing leaves it untouched, and Backspace deletes just its last character.
- If a choice has the same option twice, a suggestion highlights the first. Suggested items are marked in the order given, without repeats, and the first row is highlighted.
- Toggling a row off and on again takes the suggested marks over, but a toggle with no rows listed doesn't. A suggested mark isn't hidden just because it's on another page.

**Repeat**
- A last invocation changes no row, prompt or suggestion, and Repeat works whatever is typed or highlighted among the commands.
- Repeat takes an argument from the selection even if it was left out last time, or last time's is no longer valid. Otherwise an argument that was left out stays so.
- If a command has been registered anew with other parameters, Repeat matches arguments by name. A new parameter counts as left out last time, and Repeat is refused if one of last time's is gone.
- With no last invocation, or while an argument is being asked for, the refusal is "There's nothing to repeat". Otherwise it's "The last command can't be repeated here".
