# Notes

## Open questions
None.

## Rules that must always hold
1. A command is never issued with a missing or wrongly typed argument.
2. A command goes to the panel that had focus when the box opened, or its nearest willing ancestor.
3. Stepping back restores that prompt's text and highlighted row exactly.
4. One opening of the box issues at most one command, and none after Escape.
5. What's issued is what I chose: the rows that I picked, the text that I typed and what I had selected.
6. I'm not asked for what my selection settles, and the box never guesses among several selected things.
7. Typing a label of up to 1,000 characters finds it, whether I type it as written, in capitals or in small letters.
8. Searching never alters what's shown or issued: labels stay as they were given, and my text stays as I typed it.
9. No one label, however long, lets a search freeze the app or use up its memory. A huge paste of different words that all match is still slow, as README.md says.

## Other rules
- A session never looks at the app again after the box opens, even if a panel closes or an item is deleted.
- A panel is willing if it offered the command when the box opened. It can't veto a command for its ancestors, so a modal dialog leaves them out of the chain.
- The selection settles an argument only if the parameter is marked `from_selection` and the selection leaves no choice.
- A command that no panel in the chain offers isn't listed. An offer of an action that isn't registered is ignored.
- With nothing typed, rows keep the order they were given in. Otherwise every match is listed, with the best first, and a tie goes to the shorter label and then to the earlier one. The search reads labels only, and ignores case and accents.
- A letter whose capital is several letters counts as those letters, in a label and in the typed text, so a typed ß lists any label with two s's. A label ranks and ties as if it were spelled out in the same case, with ß as ss and ẞ as SS.
- The Greek iota below counts as ι even when it's written separately (U+0345), since its capital is a letter. A letter whose capital only adds accents, such as ΐ, is left as it is.
- Only the first 1,000 code points of a label, as it was given, are searched. The rest plays no part in matching, ranking, ties or `matched`. The typed text is never cut.
- A row's `matched` offsets are into its label as given. Each is the start of a character, and they rise. A ß is matched if either of its letters is.
- Any kind of space separates the words of a search. A label has to match them all, in any order, and a word that's typed twice counts once.
- The highlight returns to the first row when the text changes, but not when it's set to what it already was.
- Up and Down wrap around. Highlighting a row that doesn't exist does nothing.
- Arguments are asked for in the order of their parameters. None is optional or has a default.
- A command with nothing left to ask is issued at once, with no confirmation.
- A text argument is kept as it was typed, even if it's only spaces. Spaces around a number are ignored.
- A command stays listed even if there are no items for one of its prompts. Enter is refused there.
- Items with the same kind and id count as one, and the first is kept.
- Marks survive a change of search, and marked items are issued in the order they were marked. The highlighted row counts only if nothing is marked.
- Backspace deletes a whole character as a person sees it, such as a flag.
- Stepping back skips arguments that the selection settled, and forgets the prompt that it leaves. From the list of commands it does nothing.
- A refusal is shown until the next input.
