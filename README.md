# Guard the Satellite's Bits
A terminal puzzle in ten missions. You wire a table of parity checks so that every fault in a satellite's memory sounds its own set of alarms. Then you launch, and watch a message survive or be garbled. Later missions add failing check bits, neighboring double flips and limits on wiring.

    stet build
    tmp/main

It needs a UTF-8 terminal of at least 80 by 24. Nothing is saved, and every mission is open from the start.

## Playing
Each row of the table is a check, and each column is a bit. A check sounds its alarm when an odd number of the bits that it watches have flipped. Below the table, each fault is marked `ok`, `missed`, or `= 2` if it looks like fault 2. Make them all `ok`.

| Key | What it does |
|-|-|
| Arrows, or `h` `j` `k` `l` | Move. After a flight, step through its words |
| Space | Toggle the wire under the cursor |
| `1` to `8` | Toggle that bit in the cursor's row |
| Enter | Start a mission, launch, skip ahead or continue |
| `u`, `c` | Undo, clear |
| `t` | Show a tip, and then `s` shows a solution |
| `?`, Esc, `q` | Help, back, quit |

To win the first mission, press Enter, `1`, `3`, `j`, `2`, `3` and Enter.

## The missions
| Mission | Bits | Checks | Failing check bits | Double flips | Wires in all | Wires on a check |
|-|-|-|-|-|-|-|
| 1. First Light | 3 | 2 | | | | |
| 2. Seven Sisters | 7 | 3 | | | | |
| 3. Who Checks the Checks? | 4 | 3 | yes | | | |
| 4. Copper Budget | 8 | 4 | | | 12 | |
| 5. Shields Off | 8 | 4 | yes | | 18 | |
| 6. Glancing Blow | 5 | 4 | | yes | | |
| 7. Two-Pin Gates | 6 | 4 | | yes | | 2 |
| 8. Solar Flare | 7 | 4 | | yes | 12 | |
| 9. Van Allen Belt | 5 | 5 | yes | yes | 12 | 3 |
| 10. Graduation Flight | 8 | 5 | yes | yes | 20 | 5 |

## What's proved
- For any flip of one bit or two, a check sounds its alarm exactly when it watches an odd number of them.
- A design is judged a winner when, and only when, every listed fault has its own distinct, nonempty set of alarms. No other design is recorded as a win.
- For any other design, the judge names a listed fault that's really missed, or two that really look alike.
- No design passes its wiring limits. A wire that fits is never refused, and toggling it changes no other.
- Each mission's known solution wins, and is within its limits. The build works this out.
- Whatever a word holds, a winning design undoes every listed fault in it. No design damages a word that wasn't struck.

## What's only tested
- Which faults a mission lists.
- Cutting a message into words and joining them again, and that a rejected design always garbles the message.
- The screens, their wording and the keys, which includes showing the judge's verdict. The tests win all ten missions from the keyboard, and test/run.stet plays the first in the built program.

## The code
| In src/ | What it has |
|-|-|
| memory, rules, design, verdict | Faults, a puzzle's terms, the table and its alarms, and the judge |
| repair, flight | What the satellite does with a word, and with a message |
| missions | The ten missions and their solutions |
| bench, playback, app | The state of the game |
| view, menu_view, bench_view, flight_view, dialogs, look, wording | The screens and their keys |
