# Notes

## Open questions about the spec
None.

## Rules that must always hold
1. A check sounds its alarm exactly when an odd number of the bits that it watches have flipped.
2. I win when, and only when, every fault listed for the mission has its own distinct, nonempty set of alarms.
3. When my design is rejected, I'm shown a listed fault that it really misses, or two that really look alike.
4. My design never has more wires than the mission allows, and a wire that fits is never refused.
5. Every mission can be won within its wiring limit.
6. A winning design repairs every listed fault, so my message survives. A rejected design garbles it.
7. Each mission is played under its own terms, which README.md lists, and lists every fault that those allow and no other.
8. All that a screen tells me about my design or its flight is true.
9. `q` never throws away a wire, a win or a table that undo could bring back without asking me first.
10. An Enter that comes within half a second of a flight's own ending leaves its verdict on the screen.
11. A nudge's count is exact: no winner is nearer, and doing what the nudges say wins in just that many changes, none of them refused.
12. Asking for a nudge never changes a table, an undo step or a win.
13. I have a ★ exactly when I won that mission before it was helped.
14. No key that I press in the message box ends the game, launches a flight, or changes a table, an undo step, a nudge or a star.
15. My message changes only when I press Enter in its box.
16. A key typed with Alt changes nothing, wherever I am.
17. Every table that follows mission 8's tip wins.

## Other rules
- A failing check bit is a flip of the check's stored parity bit, which sounds that check's alarm alone. It isn't a check that's stuck on or off.
- The check bits lie right after the data bits in memory. So in a mission with both failing check bits and double flips, the last data bit can flip with check bit A, and A with B.
- A wiring limit counts wires in the whole table, or on one check. A check's own check bit takes no wire. A wire that would pass a limit is refused when it's placed.
- A mission is won by launching, and stays won whatever is done to its table afterward.
- A nudge counts the fewest toggles that turn the table into any winner within the mission's limits. The first `n` gives the count and a bit. A later `n` names the wire, and puts the cursor on it. On a winning table, `n` only says that it wins.
- To choose the wire, keep the nearest winners that differ from the table in the fewest columns. Of all the wires in which any of those differs, take a removal before an addition, then the lowest bit, then the earliest check.
- Each mission keeps its nudge until a toggle, clear or undo changes its table, and then the next `n` is a first one. A refusal takes the nudge's line while it shows, and `n` dismisses it. The sentence on the table's flaw always stays whole.
- A nudge isn't an undo step, or work that `q` asks about. `n` works only on the wiring screen, with no dialog open. It answers within half a second for any table, and costs nothing when the game starts.
- A mission is helped once a nudge has named one of its wires, or its solution has been shown, and stays helped until the program ends. The tip and a first `n` are free. The tip's box and the help say what costs the ★.
- A mission that's first won after it was helped has a ☆, which the menu then explains. Nothing later changes either star, and both count for the menu's total and for graduating.
- A first nudge says that the wire costs the ★ for just as long as the mission is neither helped nor won.
- Any design can be launched, in any mission. Every word of the message is struck, by the listed faults in turn, so luck plays no part.
- The turns begin with the first listed fault, unless a rejected design's flaw would then garble no letter, because my message is too short. They then begin with the fault that's missed, or with the second of the two that look alike. The message is never repeated or padded.
- When two faults look alike, the satellite blames the one that's listed first. When no listed fault fits the alarms, it changes nothing.
- A rejection shows the flaw of the first listed fault that has one, and a word that this flaw ruined.
- When a flight reaches its last word by itself, Enter does nothing to its verdict for the next half second, win or lose. Such an Enter isn't kept for later, and doesn't lengthen the wait. Every other key works at once, and so does an Enter that closes a dialog. A flight that was skipped by Enter has no wait. A flight of one word ends by itself as it's launched.
- `m` opens the box "Your message" only on the wiring screen, with no dialog open and in a terminal that's large enough. The box holds the message that I last kept, which is empty at first, and shows all of it and its length, as in "29/60".
- In the box, each character from space to `~` goes on the end, up to 60, and does nothing else. Any more, and any others, are ignored, and the same goes for a paste and its line breaks, if the terminal marks it as a paste. Backspace takes off the last. Enter keeps the message without the spaces at its ends, Esc and Ctrl-C leave it as it was, and all three close the box, even in a terminal that's too small.
- Ctrl-Z suspends the game, even in the message box, and nothing is lost when it's resumed.
- A launch in any mission sends my message, or the mission's own if mine is empty. Mine lasts until the program ends, and isn't an undo step, help, or work that `q` asks about.
- The wiring screen mentions `m` below the briefing, since the key bar is full. The help mentions it too.
- Nothing is saved, and every mission is open from the start. Each mission keeps its table and its undo steps until the program ends.
- `q` asks first if any mission has a wire, a win or a step that can be undone, and otherwise quits at once. Outside the message box, Ctrl-C quits without asking, with status 130.
- A tip should give a method that usually works, and stop short of the table, though the first two missions' tips may spell one out. Mission 8's solution follows its tip. Mission 6's briefing is the one that says that the order of the columns matters.
- The colors are chosen for a dark background. `NO_COLOR=1` turns them off, and loses no information.
- In a terminal that's too small, the game asks for more room, and keys don't change the table. A message box that's already open stays open, and still takes `q` as a letter.
