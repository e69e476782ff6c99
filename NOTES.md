# Notes

## Open questions about the spec
None.

## Rules that must always hold
1. A check sounds its alarm exactly when an odd number of the bits that it watches have flipped.
2. I win when, and only when, every fault listed for the mission has its own distinct, nonempty set of alarms.
3. When my design is rejected, I'm shown a listed fault that it really misses, or two that really look alike.
4. My design never has more wires than the mission allows, and a wire that fits is never refused.
5. Every mission can be won within its wiring limit.
6. A winning design repairs every listed fault, so my message survives. A rejected design garbles it.
7. Each mission is played under its own terms, which README.md lists, and lists every fault that those allow and no other.
8. All that a screen tells me about my design or its flight is true.
9. `q` never throws away a wire, a win or a table that undo could bring back without asking me first.
10. An Enter that comes within half a second of a flight's own ending leaves its verdict on the screen, win or lose. It isn't kept for later, and doesn't lengthen the wait. Every other key works at once, and so does an Enter that closes a dialog.
11. A nudge's count is exact: no winner is nearer, and doing what the nudges say wins in just that many changes, none of them refused. Asking for one never changes a table, an undo step or a win.
12. I have a ★ exactly when I won that mission before it was helped.
13. No key that I press in the message box ends the game, launches a flight, or changes a table, an undo step, a nudge or a star. My message changes only when I press Enter there.
14. A key typed with Alt changes nothing, wherever I am.
15. Every table that follows mission 8's tip wins.

## Other rules
- A failing check bit is a flip of the check's stored parity bit, which sounds that check's alarm alone. It isn't a check that's stuck on or off.
- The check bits lie right after the data bits in memory. So in a mission with both failing check bits and double flips, the last data bit can flip with check bit A, and A with B.
- A check's own check bit takes no wire.
- Each mission keeps its own table, undo steps and nudge while I'm in another.
- A nudge lasts until a toggle, clear or undo changes the table, and the next `n` is then a first one. A refusal takes its line until `n` or another key dismisses that, and neither cuts off the sentence on the table's flaw. A nudge isn't work that `q` asks about, and costs no time when the game starts.
- To choose a nudge's wire, keep the nearest winners that differ from the table in the fewest columns. Of all the wires in which any of those differs, take a removal before an addition, then the lowest bit, then the earliest check.
- The tip's box and the help say what costs the ★, and so does a first nudge while the mission is neither helped nor won. The menu explains the ☆ once I have one.
- Any design can be launched, in any mission. Every word of the message is struck, so luck plays no part. A message is never repeated or padded. When it's too short to meet a rejected design's flaw, the turns begin with the fault that's missed, or with the second of the two that look alike.
- When two faults look alike, the satellite blames the one that's listed first. When no listed fault fits the alarms, it changes nothing.
- A rejection shows the flaw of the first listed fault that has one.
- The message box shows its whole draft and the length, as in "29/60". A marked paste adds its printable ASCII characters, and its line breaks are ignored. The help mentions `m`, and so does the wiring screen, below the briefing, since the key bar is full.
- In a terminal that's too small, the game asks for more room, a flight waits, and no key changes the table, asks for a nudge or opens the message box. A box that's already open keeps all of its keys.
- A tip should give a method that usually works, and stop short of the table, though the first two missions' tips may spell one out. Mission 8's solution follows its tip. Mission 6's briefing is the one that says that the order of the columns matters.
