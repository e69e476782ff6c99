# Reviews

## 2027-01-09, at 5e7cee9
One bug was found.

### Bug: a key typed with Alt in the message box gets through to the wiring screen
**Input.** In a fresh game at 80 by 24, press Enter, `1`, `j`, `2` and `n`. That's mission 1 with A, B and a free first nudge. Press `m` and type `Hi Dad`. Then press one of the keys below. The terminal sends each as Esc and the key in a single write, as tmux does for `send-keys M-BSpace`.

**The right answer.** The box stays open with its draft, and the game behind it is as it was. The ticket and rule 14 in NOTES.md say that nothing typed in the box changes a table, an undo step, a nudge or a star, or launches a flight. NOTES.md also says that other characters are ignored there. The student never pressed Esc.

**What the program did.** Each time, the box closed and the draft was lost. Then:

| Key | Bytes | What else happened |
|-|-|-|
| Alt-N | `\x1bn` | The nudge named its wire. The mission's win then earned a ☆, which nothing can turn back into a ★ |
| Alt-C | `\x1bc` | The table was cleared |
| Alt-1 | `\x1b1` | A wire was added |
| Alt-U | `\x1bu` | A wire was undone |
| Alt-Enter | `\x1b\r` | A flight was launched, with "HELLO FROM ORBIT" |
| Alt-Backspace, Alt-B | `\x1b\x7f`, `\x1bb` | Nothing, until the student typed on |

The last row is the likeliest, since in a shell those keys erase a word and go back a word. A student who pressed Alt-Backspace and typed on with `once` lost the draft, had the table cleared, and lost the ★.

### For the owner to decide
- Ctrl-C in the message box ends the game without asking, and every table and win goes with it. NOTES.md says so, but a text box is where a student may press it to copy or to cancel. Should it ask there, or only close the box?
- A paste's line breaks are ignored only if the terminal marks it as a paste. With tmux's `paste-buffer` and no `-p`, pasting the two lines `Hi` and `c12` closed the box at the line break, and the second line acted on the table. Those bytes are the same as quick typing. Is that acceptable?

### What was tried, and was right
All of it was in the built program, on a pseudo-terminal or in tmux.
- 1,800 flights over all ten missions, with winning, nearly winning and random tables, and random messages of 1 to 60 characters. A separate model agreed on the Received line, the verdict, the count of garbled letters and the ruined word on view. In 435 of them the message was so short that the flaw's fault struck first.
- In the box: Tab, function and page keys, Ctrl keys, wide, combining and invalid characters, pastes with line breaks and escape codes, a paste of 4 MB, and Ctrl-Z and then `fg`. A marked paste on the wiring screen does nothing.
- The longest flight in real time, with an Enter inside its half second and one after it. A flight of one word, one that ends behind the help, and one during which the terminal shrinks.
- Shrinking the terminal with the box open, down to 1 by 1, and growing it again.
- A nudge on 40 random tables in each mission. The slowest took 0.08 s.
