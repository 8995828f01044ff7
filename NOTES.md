# Notes

## Open questions
None.

## Rules that must always hold
1. A command is never issued with a missing or wrongly typed argument. A required argument is never left out, and no suggestion or Repeat gets an invalid value or an unlisted item into a command.
2. A command goes to the panel that had focus when the box opened, or its nearest willing ancestor.
3. Stepping back restores a prompt exactly, and never puts a suggestion over what I typed, highlighted or marked.
4. One opening of the box issues at most one command, and none after Escape.
5. What's issued is what I chose: the rows that I picked, the text that I typed, the suggestions that I accepted, the invocation that I repeated and what I had selected.
6. I'm not asked for what my selection settles, and the box never guesses among several selected things.
7. Typing a label of up to 1,000 characters finds it, whether I type it as written, in capitals or in small letters.
8. Searching never alters what's shown or issued: labels stay as they were given, and my text stays as I typed it.
9. No one label, however long, lets a search freeze the app or use up its memory.
10. Finish does just what Enter would, followed by Enter at each suggestion and Skip at each other optional prompt. It never picks a later row that nobody suggested.
11. Repeat never asks me anything. It either issues the command or is refused.
12. Repeat changes no argument but those that my selection settles.
13. A refused Repeat leaves my text, highlight and marks as they were.
14. When my text isn't blank, and is exactly a listed label of under 1,000 code points, the first row has that label.
15. Repeat never issues a single item for a parameter that takes the selection, while several of its kind are selected.
16. At a list that has just opened, typing something and deleting it again never changes what Enter takes.

## Other rules
- A session never looks at the app again after the box opens, even if a panel closes or an item is deleted.
- A panel is willing if it offered the command when the box opened. It can't veto a command for its ancestors, so a modal dialog leaves them out of the chain.
- The selection settles an argument only if the parameter is marked `from_selection` and the selection leaves no choice.
- A command that no panel in the chain offers isn't listed. An offer of an action that isn't registered is ignored.
- A text is blank if it's empty or has only Unicode's White_Space characters. A zero-width space isn't one of those.
- With a blank text, rows keep the order they were given in. Otherwise every match is listed. Within each of README.md's three groups the best is first, and a tie goes to the label with fewer bytes in UTF-8, and then to the earlier one. The search reads labels only.
- To have just my words, a label has to break them where I did and repeat those that I repeated, so "set up" isn't "setup". An accent is the same whether it's joined to its letter or written separately, though only one of those is exactly my text.
- A letter whose capital is several letters counts as those letters, in a label and in the typed text, so a typed ß lists any label with two s's. A label ranks and ties as if it were spelled out in the same case, with ß as ss and ẞ as SS.
- The Greek iota below counts as ι even when it's written separately (U+0345), since its capital is a letter. A letter whose capital only adds accents, such as ΐ, is left as it is.
- Only the first 1,000 code points of a label, as it was given, are searched. The rest plays no part in matching, ranking, ties or `matched`. The typed text is never cut.
- A search lists nothing if its different words, spelled out and in small letters, total more than 10,000 code points. The spaces between them don't count.
- A row's `matched` offsets are into its label as given. Each is the start of a character, and they rise. A ß is matched if either of its letters is.
- Any kind of space separates the words of a search. To be listed, a label has to match them all, in any order, and a word that's typed twice counts once.
- Clearing a search at a prompt that I've stepped back to highlights the row that it first opened with, and not the one that I left it on.
- Up and Down wrap around. Highlighting a row that doesn't exist does nothing.
- Arguments are asked for in the order of their parameters.
- Skip leaves out an optional argument, whatever is typed or marked. So does Enter at an optional typed prompt with no text, even if its check would accept that. A text of spaces isn't "no text".
- The selection settles an optional argument as it does any other, and outranks every suggestion.
- The app's suggestion outranks the registered one. If the app gives several for one parameter, the first valid one counts. One for a command or a parameter that doesn't exist is ignored.
- A suggestion that's empty or invalid at its prompt is ignored as if never given. It has to be of the parameter's own type, so a whole number doesn't suit a number, or one item a prompt for several.
- A registered value has to be a valid argument as it stands, so an infinite number, an empty list or a list that repeats an item is refused. Whether an item is listed is only known at its prompt.
- An earlier argument's text is read as if it were typed at the prompt, and shown as the trail would then show it. So the text "007" opens a prompt for a whole number with "7".
- A suggested text is untouched until something is inserted, even the same text, or it's changed. Inserting nothing leaves it untouched. A prompt with no suggested text is never untouched.
- If a choice has the same option twice, a suggestion highlights the first.
- A command with nothing left to ask is issued at once, with no confirmation.
- A text argument is kept as it was typed, even if it's only spaces. Spaces around a number are ignored.
- A command stays listed even if there are no items for one of its prompts. Enter is refused there.
- Items with the same kind and id count as one, and the first is kept.
- Marks survive a change of search, and marked items are issued in the order they were marked. The highlighted row counts only if nothing is marked.
- Toggling a row off and on again counts as having marked one, but a toggle with no rows listed doesn't. A suggested mark that matches the search counts even if it's on another page.
- Backspace deletes a whole character as a person sees it, such as a flag.
- Stepping back visits each prompt that was skipped or that Finish passed, but not the arguments that the selection settled. It forgets the prompt that it leaves, so going forward works out suggestions afresh. From the list of commands it does nothing.
- Repeat takes an argument from the selection even if it was left out last time, or last time's is no longer valid. With no item of its kind selected, or a selected text that doesn't fit, it keeps last time's.
- A repeated item is the same item by kind and id, with the label and detail that it's listed with now.
- If a command has been registered anew with other parameters, Repeat matches arguments by name. A new parameter counts as left out last time, and Repeat is refused if one of last time's is gone.
- A refusal is shown until the next input.
