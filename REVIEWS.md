# Reviews

## 2027-01-08, at a22b2d2
I found two small bugs, and nothing that breaks SPEC.md's three rules.

### Bugs, worst first
**1. The demo's rows lose accents that are written separately.**
- Input: in the demo, rename notes.md to `re\u{301}sume\u{301}.md` (résumé.md) and plan.md to "resume.md". With nothing selected, open "Delete files". In demo/main.tests that's `screen_after("\t{ctrl_p}ren\rre\u{301}sume\u{301}.md\r\t{ctrl_p}ren\rresume.md\r\t\t{ctrl_p}del\r")`.
- Right answer: the rows "résumé.md" and "resume.md", as the sidebar shows them. Labels stay as they were given (NOTES.md, rule 8), and a person has to see which file they're deleting.
- It did: drew both rows as "resume.md". The Thai name "ที่อยู่" is drawn as "ทอย". The package's own `Row.label` is right.

**2. A tie can go to the longer label, if the shorter has accents or isn't in Latin letters.**
- Input: the items "Anna Mäkelä" (11 characters) and then "Anna Schmidt" (12). Type "anna".
- Right answer: Mäkelä first. Both score 110, and "a tie goes to the shorter label and then to the earlier one" (NOTES.md). It's both, and a search ignores accents.
- It did: listed Schmidt first. Spelled "Anna Makela", it's first. Likewise "open" lists "Open settings" before "Open файлы".

### For the owner to decide
Each of these follows README.md or NOTES.md, but could hurt a user. I ran them all.
1. **Repeat can act on a file that isn't selected, while others are.** Issue a command for one file, from the selection, on notes.md. Select plan.md and budget.csv, and Repeat. It issues notes.md again with no warning, which loses work if the command is "Revert". Should it be refused?
2. **Typing a command's exact title can run its opposite.** Register "Copy staging to production" and then "Copy production to staging". Type all of the second, and Enter issues the first, since words match in any order. In the same way "README.md" highlights "ReadMe.md", "setup" highlights "setUpAll", and "कूल" highlights "कल", though the exact label is listed. Should that come first?
3. **A suggested mark that's out of sight beats the only row shown.** A prompt for several files suggests notes.md. Type "budget", so that only budget.csv is shown, highlighted. Enter issues notes.md alone, which the person never marked. The view has no count or list of marks for an app to warn with. Should it have one?
4. **An ordinary paste can still freeze an app that lists log lines.** With 100,000 access-log lines of about 215 characters, alike but for a number, pasting one takes 9 s, and so does each space or Backspace after it. With 500,000 the paste takes 45 s. One word takes 0.1 s or less. Is that acceptable?
5. **Repeat mixes new and old arguments without showing them.** After renaming notes.md to todo.md, Repeat with plan.md selected renames that to todo.md too. After moving A into B, Repeat with B selected moves B into B. One selected space fills a footer that was left out. Should a command be able to opt out of Repeat?

### What I tried
I used callers and tests that aren't committed. Apart from the above, all of these were right:
- **Search:** every character up to U+1FFFF in four labels, typed as written, in capitals and in small letters; accents in a dozen languages, joined and separate; 255 to 5,000 ties; and 3,000 random lists, searched for one of their own labels, and compared with the text in capitals and with 300 more labels that don't match.
- **Answers:** the ends of Int, "1e999", "nan", "-0" and other odd numbers; Backspace on flags, joined emoji and CR LF.
- **Sessions:** no panels, huge page sizes and indexes, inputs after Escape, and stepping back after a refusal. Repeat with an unlisted item, from another panel, and in the demo until no file was left.
- **Size:** 500,000 options, Finish through eight prompts with 500,000 items selected, a paste of 500,000 flags, and a paragraph pasted among 10,000 others. Each took under a second. The slowest search of one label took about 1 s, twice that of the same shape with ß: "각" 1,000 times, searched for by runs of 1 to 140 of it.
