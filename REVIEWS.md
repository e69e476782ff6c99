# Reviews

## 2027-01-09, at 5e7cee9
One bug was found.

### Bug: a key typed with Alt in the message box gets through to the wiring screen
**Input.** In a fresh game at 80 by 24, press Enter, `1`, `j`, `2` and `n`. That's mission 1 with A, B and a free first nudge. Press `m` and type `Hi Dad`. Then press one of the keys below. The terminal sends each as Esc and the key in a single write, as tmux does for `send-keys M-BSpace`.

**The right answer.** The box stays open with its draft, and the game behind it is as it was. The ticket and rule 14 in NOTES.md say that nothing typed in the box changes a table, an undo step, a nudge or a star, or launches a flight. NOTES.md also says that other characters are ignored there. The student never pressed Esc.

**What the program did.** Each time, the box closed and the draft was lost. Then:

| Key | Bytes | What else happened |
|-|-|-|
| Alt-N | `\x1bn` | The nudge named its wire. The mission's win then earned a ☆, which nothing can turn back into a ★ |
| Alt-C | `\x1bc` | The table was cleared |
| Alt-1 | `\x1b1` | A wire was added |
| Alt-U | `\x1bu` | A wire was undone |
| Alt-Enter | `\x1b\r` | A flight was launched, with "HELLO FROM ORBIT" |
| Alt-Backspace, Alt-B | `\x1b\x7f`, `\x1bb` | Nothing, until the student typed on |

The last row is the likeliest, since in a shell those keys erase a word and go back a word. A student who pressed Alt-Backspace and typed on with `once` lost the draft, had the table cleared, and lost the ★.

### For the owner to decide
- Ctrl-C in the message box ends the game without asking, and every table and win goes with it. NOTES.md says so, but a text box is where a student may press it to copy or to cancel. Should it ask there, or only close the box?
- A paste's line breaks are ignored only if the terminal marks it as a paste. With tmux's `paste-buffer` and no `-p`, pasting the two lines `Hi` and `c12` closed the box at the line break, and the second line acted on the table. Those bytes are the same as quick typing. Is that acceptable?

### What was tried, and was right
All of it was in the built program, on a pseudo-terminal or in tmux.
- 1,800 flights over all ten missions, with winning, nearly winning and random tables, and random messages of 1 to 60 characters. A separate model agreed on the Received line, the verdict, the count of garbled letters and the ruined word on view. In 435 of them the message was so short that the flaw's fault struck first.
- In the box: Tab, function and page keys, Ctrl keys, wide, combining and invalid characters, pastes with line breaks and escape codes, a paste of 4 MB, and Ctrl-Z and then `fg`. A marked paste on the wiring screen does nothing.
- The longest flight in real time, with an Enter inside its half second and one after it. A flight of one word, one that ends behind the help, and one during which the terminal shrinks.
- Shrinking the terminal with the box open, down to 1 by 1, and growing it again.
- A nudge on 40 random tables in each mission. The slowest took 0.08 s.

## 2027-01-09, at ec7bbdb
No new bug was found. The review above was mostly of the message box, so this one looked at the rest of the game. The bug above is still there: Alt-C in the box cleared the table.

### For the owner to decide
NOTES.md says that a tip should give a method that usually works, and stop short of the table. README.md says that nothing checks most of the tips. Two of them seem to miss that rule.
- **Mission 8's tip usually leads to a dead end.** It says to work from left to right, with each column using up two new sets of alarms. Wire A, B, C, D, AC, BD that way: it takes just 8 of the 12 wires, and the game rejects all 16 columns for bit 7. Counting every choice, a student who always takes a cheapest column that doesn't clash never wins, and one who picks at random wins 5% of the time, or 9% if they save a wire for each later bit. The ticket on nudges mentions these dead ends, but the free tip still leads there, and doesn't say to go back. A nudge that names the way out costs the ★. Should the tip give another method?
- **Mission 2's tip gives the whole table.** "Count from 1 to 7 in binary, and write each number down a column" is, with A as the lowest digit, the very table that `s` shows. Following the tip earns a ★, and looking at the same table earns a ☆. Is that wanted for so early a mission?

### What was tried, and was right
All of it was in the built program, on a pseudo-terminal, except for counting a tip's outcomes and searching for slow tables.
- About 45,000 random keys in whole games, over all ten missions, with 860 resizes, and half of the games under `NO_COLOR=1`. After each key, a separate model agreed on the screen or dialog that was showing, the table, the cursor, each fault's lamps and mark, the flaw's sentence, undo, refusals, when a nudge shows and what it costs, and the stars of about 200 first wins.
- In those games, 1,150 flights. The model agreed on the beam, the Struck line, the marks under wrong letters, and the three rows and notes of each word that was stepped to.
- Graduating by nudges alone, which won each mission in just the first nudge's count.
- A search for each mission's slowest table to nudge, by hill climbing on a copy of the nudge's search. None was slower than mission 4's empty table, which took 0.04 s.
- The tips of missions 4, 6 and 7, which always win if clashing columns are avoided. Mission 10's wins 79% of the time, with the cheapest columns first.
- A history of 20,000 undo steps, after which a key still took 3 ms.
- Quitting with work, the tip, the solution and the help in terminals that are too small. Terminals of 500 by 200 and of no stated size, `TERM` unset or `dumb`, and no terminal at all.
- The special keys of the Linux console, rxvt and Konsole, and the keypad's Enter.
- SIGHUP, SIGINT, SIGQUIT and SIGTERM during a flight, each of which put the terminal back. Closing the terminal, and stopping the process for 5 s during a flight.
