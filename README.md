# Guard the Satellite's Bits
This is a terminal puzzle that teaches how parity checks find and repair errors. It was made for students at an aerospace summer school. Radiation flips bits in a satellite's memory, and you wire a table of checks so that every fault sounds its own set of alarms. Then you launch, and watch a message survive or be garbled. There are ten missions, and the later ones add failing check bits, neighboring double flips and limits on wiring.

## Try it
Build the game with the Stet toolchain, and run it in a UTF-8 terminal of at least 80 by 24:

    stet build
    tmp/main

Press Enter to start the first mission. Press `1` to wire check A to bit 1, `j` to move down, and `2` to wire check B to bit 2. Leaving out the briefing and the borders, you now see:

    bit  1  2  3
     A   ●  ·  ·
     B   · [●] ·

    1   A· ok
    2   ·B ok
    3   ·· missed

    Missed: a flip of bit 3 sounds no alarm.

A flip of bit 1 sounds alarm A, and a flip of bit 2 sounds alarm B, but nothing watches bit 3. Press `3`, `k` and `3` to wire it to both checks. Its line becomes `3   AB ok`. Press Enter to launch, and about four seconds later the screen says:

    Received  HELLO FROM ORBIT

    MISSION WON. The message survived.
    Radiation struck all 43 words, and your checks repaired every one.

Press Enter for the next mission, or `q` and then `y` to quit.

## Playing
Each row of the table is a check, and each column is a bit. A check sounds its alarm when an odd number of the bits that it watches have flipped. Below the table, each fault is marked `ok`, `missed`, or `= 2` if it looks like fault 2. Make them all `ok`.

| Key | What it does |
|-|-|
| Arrows, or `h` `j` `k` `l` | Move. After a flight, step through its words |
| Space | Toggle the wire under the cursor. On the menu, start a mission |
| `1` to `8` | Toggle that bit in the cursor's row |
| Enter | Start a mission, launch, skip ahead or continue |
| `u`, `c` | Undo, clear |
| `n` | Nudge: say how many changes the table is from a win, and which bit to look at. Again, name the wire and move to it |
| `t` | Show a tip, and then `s` shows a solution |
| `m` | Type a message of your own. Backspace erases, Enter keeps it, and Esc or Ctrl-C leaves it as it was |
| `?`, Esc, `q` | Help, back, quit |
| Ctrl-C | Quit without asking, with status 130, except in the message box |
| Ctrl-Z | Suspend the game, even in the message box. Nothing is lost when it's resumed |

Every mission is open from the start. Nothing is saved, so `q` asks first if any mission has a wire, a win or a step that can be undone.

You win a mission by launching a table whose faults are all `ok`, and it stays won whatever you do to the table afterward. A win earns a ★. It earns a ☆ instead if, before that first win, a nudge named one of the mission's wires or its solution was shown. Both count as won, for the menu's total and for graduating. The tip and a first `n` are free.

Your own message has up to 60 printable ASCII characters, and typing one isn't help. Every mission sends it in place of its own, until you keep an empty one or the program ends. A short message doesn't make a mission easier: if it would end before your design's flaw is met, that flaw's fault strikes first.

When a flight ends by itself, its verdict ignores Enter for half a second, so that a late skip doesn't dismiss it.

The colors are chosen for a dark background. `NO_COLOR=1` turns them off, and loses no information.

### Alt and pastes
A key typed with Alt does nothing, on any screen or in any box. What a terminal sends sets some limits:
- It sends Alt and a key just as it sends Esc and that key. So an Esc that another key follows within about 50 ms counts as Alt, and both are ignored.
- A key that the terminal library doesn't know, such as the keypad's 5 with Num Lock off, never reaches the game. If a terminal sends it after an Esc for Alt, the Esc counts by itself.
- A paste that the terminal doesn't mark as one can't be told from typing, so its line break is an Enter.

## The missions
Some missions limit the wires in the whole table, or on each check. A wire that would pass a limit is refused when you place it.

| Mission | Bits | Checks | Failing check bits | Double flips | Wires in all | Wires on a check |
|-|-|-|-|-|-|-|
| 1. First Light | 3 | 2 | | | | |
| 2. Seven Sisters | 7 | 3 | | | | |
| 3. Who Checks the Checks? | 4 | 3 | yes | | | |
| 4. Copper Budget | 8 | 4 | | | 12 | |
| 5. Shields Off | 8 | 4 | yes | | 18 | |
| 6. Glancing Blow | 5 | 4 | | yes | | |
| 7. Two-Pin Gates | 6 | 4 | | yes | | 2 |
| 8. Solar Flare | 7 | 4 | | yes | 12 | |
| 9. Van Allen Belt | 5 | 5 | yes | yes | 12 | 3 |
| 10. Graduation Flight | 8 | 5 | yes | yes | 20 | 5 |

## What's proved
Stet's prover checks these statements for every possible input, when you run `stet prove`.

### Designs
- A mission lists every fault that its terms allow, once each, and no other: a flip of each data bit, of each check bit if those can fail, and of each two neighbors among them if it has double flips.
- For any flip of one bit or two, a check sounds its alarm exactly when it watches an odd number of them.
- A design is judged a winner when, and only when, every listed fault has its own distinct, nonempty set of alarms. No other design is recorded as a win.
- For any other design, the judge names a listed fault that's really missed, or two that really look alike.
- Each mission's table is always under that mission's own terms, whatever keys are pressed.
- No design passes its wiring limits. A wire that fits is never refused, and toggling it changes no other. A refusal is for a limit that the wire would really pass.
- Each mission's known solution wins, and is within its limits. The build works this out.

### Flights
- Whatever a word holds, a winning design undoes every listed fault in it. No design damages a word that wasn't struck.
- A winning design brings any message home unchanged, though a listed fault strikes every word of it.
- A rejected design garbles any message, even one of a single letter.
- The faults strike in their listed order, from the first, if the design wins or the message has a full word for each of them. Every mission's own message is that long.
- A launch flies the chosen mission's design with your message, or with the mission's own if yours is empty. The message survives exactly when the design wins.
- A launch records a win for that mission alone, and takes none away. Working it out can't crash, though showing it is only tested.
- A flight's count of garbled letters is the number that differ from those that were sent.
- For half a second after a flight ends by itself, asking to continue does nothing. Asking later, or after a skip, moves on. A flight of one word ends by itself as it's launched.
- Skipping or continuing never costs a table, an undo step or a win.

### Nudges and stars
- A nudge's count is exact for the table as it now is: a winner within the limits is just that many changes away, and none is nearer. It says that a table already wins exactly when it does.
- A nudge's wire is the first by the rule in NOTES.md, and is never refused. Toggling it leaves the table one change nearer, and wins exactly when the count was 1.
- Asking for a nudge changes no table, undo step, win or star. A first request doesn't move the cursor or count as help. Asking again does both, unless the table wins.
- A mission has a star exactly when it's won. That's a ★ exactly when it wasn't helped before its first win, and it never changes.
- Asking for the solution counts as help with that mission alone, and a helped mission stays helped. Moving, toggling, clearing and undoing aren't help. That launching and reading the tip are free is only tested.

### Your message, and quitting
- Your message, and the draft in its box, have at most 60 characters, all printable ASCII.
- The draft begins as your message. A printable ASCII character goes on its end if it fits, and any other is ignored. Erasing takes off just the last character. Keeping the draft drops only the spaces at its ends.
- Your message changes only when the box is showing and Enter is pressed.
- The box itself never changes a table, an undo step, a nudge or a star, and never launches or quits. That every key stays in the box, even Ctrl-C, is only tested.
- Going back changes no table, undo step, nudge, star or message. If a box is open, it only closes that.
- A request to quit asks first if any mission has a wire, a win or a step that can be undone, and changes none of those. Otherwise it quits at once.

## What's only tested
The proofs stop at the game's state. They don't cover what's drawn from it, or which key does what, except that only Enter can keep a message. Tests cover those, and `stet test --scripts` runs them.

**The missions.** The proofs take each mission's terms as given. So one test repeats the table above, and another fills each mission's table from the keyboard until its limits stop it. The tests also win all ten missions from the keyboard, and play the example at the top of this page.

**The wiring screen and the flight.** The tests compare these screens with a plain model of the puzzle, which calls none of the game's code. In all ten missions, they check the table, the gauges, the faults' marks and the refusals after each key. For a flight, they check the message, the word on view, the verdict and the count of garbled letters. The model also settles the order of the faults, and so which flaw is named and which of two alike faults is blamed. It's only tested that a rejection ends on a word that its flaw ruined, and that a short message's faults begin at another turn only when they have to.

**Nudges and stars.** Tests check where `n` works, what its line says and how long that lasts. The model finds its own nudges by trying every set of changes, for any table in missions 1 and 3, and near a winner in the others. It isn't proved that a nudge always answers, or that it does so within half a second. A script times the longest search, for mission 4's empty table, which takes about a tenth of a second. Tests also check how the stars are drawn, what the screens say that help costs, and that a solution is never shown without counting as help.

**The message box.** Tests check that `m` opens the box on the wiring screen alone, what the box shows, and which keys add, erase, keep and cancel. They try every key there with every modifier, and none ends the game or reaches the screen behind. They also check that a message isn't an undo step, or work that `q` asks about. The script sends the longest message in the built program.

**The other keys.** The tests run the real program on a simulated terminal, and type every ASCII key, the arrows and a few others with Alt, on each screen and in each box. They check Esc, `q` and Ctrl-C too. They check that the verdict's half second is measured by the clock, and that the other keys work during it.

**The tips.** All 48 tables that follow mission 8's tip win, with no dead end on the way, and so do six of the seven that follow mission 9's. In the other missions, most simulated students win by taking a cheapest column that doesn't clash, in the tip's order.

**The rest of what you see.** The menu, the briefings, the dialogs, the command line and terminals of other sizes are tested. So are the colors and the highlights, and that `NO_COLOR=1` takes away the wiring screen's colors and nothing else.

Except in working out a launch, an index or a sum that isn't proved safe is checked at run time. Nothing checks that the colors are easy to read in your terminal, or that the briefings and the tips are easy to follow.

## The code
| In src/ | What it has |
|-|-|
| memory, rules, design, verdict | Faults, a puzzle's terms, the table and its alarms, and the judge |
| repair, flight | What the satellite does with a word, and with a message |
| nearest, nearest_search | What a nudge can rely on, with an outline of its proof, and the search for a table's nearest winner |
| missions | The ten missions and their solutions |
| bench, outbox, playback, app | The state of the game |
| view, menu_view, bench_view, flight_view, message_view, dialogs, look, wording | The screens and boxes, and their keys |
| keyboard | Ignoring Alt, and telling it from Esc |
| main | The command line, and taking over the terminal |
| proofs/ | The helper lemmas, by module |
| support/ | What the tests share |

A module has its own claims, the words that they use, and any result that this page cites. A lemma that only helps to prove those goes in proofs/. [NOTES.md](NOTES.md) has the rules that a change must keep.

### Where a test belongs
A test of one module or one screen goes in the .tests file of the same name, and view.tests has those of the terminal's size. A rule that reaches across modules has a file of its own:

| In src/ | What it tests |
|-|-|
| wiring_limits.tests | Running into a mission's limits at the keyboard |
| nudges.tests, tips.tests, stars.tests | The key `n`, what the tips advise, and which star a win earns |
| verdict_hold.tests | The verdict's half second |
| quitting.tests, ctrl_c.tests | The keys `q` and Ctrl-C |
| command_line.tests | `--help` and unknown options |
| whole_game.tests | Playing from screen to screen |

test/run.stet is the script that plays the built program, for what needs real time.

| In src/support/ | What it gives a test |
|-|-|
| player.tests, game.tests | A `Player` presses keys on the view alone, and a `Game` runs the real main |
| tables.tests | The keys that wire a table from its columns, such as "A, B, AB" |
| places.tests | Every screen and box, and the keys that lead there |
| layout.tests | The parts of the screen, by name |
| model.tests | The plain model, which must never share code with the game |
