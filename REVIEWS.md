# Reviews

## 2027-01-08, at a22b2d2
I found two small bugs, and nothing that breaks SPEC.md's three rules.

### Bugs, worst first
**1. The demo's rows lose accents that are written separately.**
- Input: in the demo, rename notes.md to `re\u{301}sume\u{301}.md` (résumé.md) and plan.md to "resume.md". With nothing selected, open "Delete files". In demo/main.tests that's `screen_after("\t{ctrl_p}ren\rre\u{301}sume\u{301}.md\r\t{ctrl_p}ren\rresume.md\r\t\t{ctrl_p}del\r")`.
- Right answer: the rows "résumé.md" and "resume.md", as the sidebar shows them. Labels stay as they were given (NOTES.md, rule 8), and a person has to see which file they're deleting.
- It did: drew both rows as "resume.md". The Thai name "ที่อยู่" is drawn as "ทอย". The package's own `Row.label` is right.

**2. A tie can go to the longer label, if the shorter has accents or isn't in Latin letters.**
- Input: the items "Anna Mäkelä" (11 characters) and then "Anna Schmidt" (12). Type "anna".
- Right answer: Mäkelä first. Both score 110, and "a tie goes to the shorter label and then to the earlier one" (NOTES.md). It's both, and a search ignores accents.
- It did: listed Schmidt first. Spelled "Anna Makela", it's first. Likewise "open" lists "Open settings" before "Open файлы".

### For the owner to decide
Each of these follows README.md or NOTES.md, but could hurt a user. I ran them all.
1. **Repeat can act on a file that isn't selected, while others are.** Issue a command for one file, from the selection, on notes.md. Select plan.md and budget.csv, and Repeat. It issues notes.md again with no warning, which loses work if the command is "Revert". Should it be refused?
2. **Typing a command's exact title can run its opposite.** Register "Copy staging to production" and then "Copy production to staging". Type all of the second, and Enter issues the first, since words match in any order. In the same way "README.md" highlights "ReadMe.md", "setup" highlights "setUpAll", and "कूल" highlights "कल", though the exact label is listed. Should that come first?
3. **A suggested mark that's out of sight beats the only row shown.** A prompt for several files suggests notes.md. Type "budget", so that only budget.csv is shown, highlighted. Enter issues notes.md alone, which the person never marked. The view has no count or list of marks for an app to warn with. Should it have one?
4. **An ordinary paste can still freeze an app that lists log lines.** With 100,000 access-log lines of about 215 characters, alike but for a number, pasting one takes 9 s, and so does each space or Backspace after it. With 500,000 the paste takes 45 s. One word takes 0.1 s or less. Is that acceptable?
5. **Repeat mixes new and old arguments without showing them.** After renaming notes.md to todo.md, Repeat with plan.md selected renames that to todo.md too. After moving A into B, Repeat with B selected moves B into B. One selected space fills a footer that was left out. Should a command be able to opt out of Repeat?

### What I tried
I used callers and tests that aren't committed. Apart from the above, all of these were right:
- **Search:** every character up to U+1FFFF in four labels, typed as written, in capitals and in small letters; accents in a dozen languages, joined and separate; 255 to 5,000 ties; and 3,000 random lists, searched for one of their own labels, and compared with the text in capitals and with 300 more labels that don't match.
- **Answers:** the ends of Int, "1e999", "nan", "-0" and other odd numbers; Backspace on flags, joined emoji and CR LF.
- **Sessions:** no panels, huge page sizes and indexes, inputs after Escape, and stepping back after a refusal. Repeat with an unlisted item, from another panel, and in the demo until no file was left.
- **Size:** 500,000 options, Finish through eight prompts with 500,000 items selected, a paste of 500,000 flags, and a paragraph pasted among 10,000 others. Each took under a second. The slowest search of one label took about 1 s, twice that of the same shape with ß: "각" 1,000 times, searched for by runs of 1 to 140 of it.

## 2027-01-08, at 87b57e8
I looked where the review above didn't, and found three small bugs, of which two are in the demo. None breaks SPEC.md's three rules. The code is the same, so that review's findings still stand.

### Bugs, worst first
**1. In a short terminal, the demo runs a highlighted command that it doesn't show.**
- Input: run the demo in 80 columns by 14 rows, as in an editor's terminal pane. Press Tab, Ctrl-P, Down, Down and Enter.
- Right answer: "Delete files" is shown, highlighted, before Enter. "The view has the page with the highlighted row" (README.md), so that a person sees what Enter will take.
- It did: showed only "Find" and "Rename file", with no sign of more rows, and then deleted notes.md. Refusals are lost too: in 17 rows, Ctrl-R in that list doesn't show "There's nothing to repeat".

**2. The demo hides what's being typed once it reaches the edge of the box.**
- Input: in 80 by 24, press Tab and Ctrl-P, type "ren" and press Enter. Type "Minutes of the quarterly planning meeting, with notes from sales, 2026.md". Press Backspace four times, and type "7.txt".
- Right answer: the end of the text and the cursor stay in view, since that's the only place where it can be edited.
- It did: ended the line at "from sales, 2…", with no cursor. The last nine keys changed nothing on the screen.

**3. Many stale suggestions freeze a prompt among many items.** It takes an unusual app.
- Input: 500,000 files, and an `:items` parameter. The app gives its last 1,000 choices as 1,000 suggestions of one file each, so that the first valid one counts (NOTES.md). None is listed now, as after a folder is renamed. Pick the command.
- Right answer: the prompt opens in about 0.5 s, as it does with no suggestions, or with the same 1,000 files in one suggestion.
- It did: took 67 s, and 102 s in another run. 100 such suggestions take 7 s. 1,000 take 13 s at an `:item` prompt, and 6 to 9 s at an `:items` prompt among 100,000 files.

### For the owner to decide
None of these is plainly against README.md or NOTES.md, but each could hurt a user. I ran them all.
1. **Unmarking the only marked file doesn't keep it out.** A prompt for several files suggests notes.md, its first row. Toggle unmarks it, and Enter issues it anyway, as the highlighted row, even if the argument is optional. Should Enter refuse, or leave it out?
2. **A stray key turns a suggested No into Yes.** At a yes or no that suggests No, such as "Overwrite?", type a space, or "n" and Backspace. The prompt looks untyped, but the highlight has moved, and Enter issues Yes. Should a blank text return to the suggested row?
3. **Finish can answer Yes to an optional question.** With an optional yes or no and no suggestion, Finish from the prompt before leaves it out, but Finish at the question issues Yes. So Finish, stepping back to look, and Finish again changes "(none)" to Yes. Is that wanted?
4. **Finish can pass over the selection unseen.** With plan.md and budget.csv selected, and notes.md suggested for one file, Finish on the command issues notes.md. With "600" selected for a line from 1 to 500 that suggests 1, it issues 1. Should it stop where there's a selection that doesn't settle the argument?
5. **In the demo, Escape and then Enter can run the command,** if they arrive within 40 ms, as they may over a slow link. After Tab, Ctrl-P and "del", they deleted notes.md, while 60 ms apart they closed the box. A terminal sends Alt-Enter the same way. Should the demo ignore Alt-Enter, to be safe under rule 4?
6. **A label can be missed when it's typed as a keyboard allows.** "don't" doesn't find "Don’t save", nor the reverse. "save as..." misses "Save as…", "oeuvre" misses "Œuvre", "pdf" misses "ＰＤＦ出力", and "save" pasted with a zero-width space misses "Save". Korean rows vanish in mid-word: "한" and "한그" find "한글", but "한ㄱ", which is typed between them, doesn't. Should these match?

### What I tried
I used callers that aren't committed. Apart from the above, all of these were right:
- **As a dependency:** README.md's three examples, in a new project after `stet add`. The compiler refused five attempts from there to alter an invocation, the registry or a session. Actions that hold data and share a title go to the right panels, and so does a copied session's. All 150 tests pass as JavaScript.
- **Search:** all 12,691 characters up to U+1FFFF that Python decomposes, found joined, separate and by their base letter; signs that other searches treat as operators; and 4,000 random lists, counted against a plain search, and compared with the words reversed, accented and spaced differently.
- **Answers:** some 200,000 random suggested numbers, each retyped as it was shown; whole numbers and numbers suggesting each other; and Repeat after a text's check has changed.
- **The built demo, in a real terminal:** pastes with line ends and escape codes, bursts of keys, and Ctrl-C with the box open.
- **Size:** 500,000 paths in four orders, all tied or all accented, a label of 100 MB, and Finish through 1,000 parameters. Each keystroke took under half a second. A text of 112,000 characters, inserted and drawn one at a time, took 36 s in all.
