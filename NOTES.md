# Notes

## Open questions about the spec
- **What is a failing check bit?** Taken to be a flip of the parity bit that a check keeps in memory, which sounds that check's alarm alone. It isn't a check that's stuck on or off.
- **Is a design over its wiring limit rejected?** Every rejection has to show a missed fault or two that look alike, and such a design may have neither. So the wire that would pass a limit is refused when it's placed.
- **Should progress outlast the program?** The spec doesn't ask for it, so nothing is saved, and every mission is open from the start.
- **Should `q` ask when the only work left is in the undo steps?** It doesn't, so a stray `c` and then `q` loses a first table without a question. It could ask whenever there's a step to undo.
- **Should one key both skip a flight and leave its verdict?** Enter does both, so a skip that comes just after the last word leaves before the verdict is read. The win is kept, and a rejected design's flaw is on its wiring screen too. The verdict could ignore Enter for a moment.
- **How much should a tip give away?** Mission 9's is right but thin: of the 720 tables that give each bit a different pair of checks as it says, 9 win. It could add that the order of the columns matters. That's true from mission 6 on, though mission 8's briefing is the first to say it.
- **Do the students' terminals have a dark background?** Taken to be so. The alarms' letters are bold yellow, which may be faint on white. Setting `NO_COLOR=1` turns the colors off, and loses no information.

## Rules that must always hold
1. A check sounds its alarm exactly when an odd number of the bits that it watches have flipped.
2. I win when, and only when, every fault listed for the mission has its own distinct, nonempty set of alarms.
3. When my design is rejected, I'm shown a listed fault that it really misses, or two that really look alike.
4. My design never has more wires than the mission allows, and a wire that fits is never refused.
5. Every mission can be won within its wiring limit.
6. A winning design repairs every listed fault, so my message survives. A rejected design garbles it.
7. Each mission is played under its own terms, which README.md lists, and lists every fault that those allow and no other.
8. All that a screen tells me about my design or its flight is true.

## Other rules
- The check bits lie right after the data bits in memory. So in a mission with both failing check bits and double flips, the last data bit can flip with check bit A, and A with B.
- A wiring limit counts wires in the whole table, or on one check. A check's own check bit takes no wire.
- A mission is won by launching, and stays won whatever is done to its table afterward. Looking at the solution costs nothing.
- Any design can be launched, in any mission. Every word of the message is struck, by the listed faults in turn, so luck plays no part.
- When two faults look alike, the satellite blames the one that's listed first. When no listed fault fits the alarms, it changes nothing.
- A rejection shows the flaw of the first listed fault that has one, and a word that this flaw ruined.
- Each mission keeps its table and its undo steps until the program ends. `q` asks first if any table has a wire or any mission is won, and Ctrl-C doesn't ask.
- In a terminal that's too small, the game asks for more room, and keys don't change the table.
