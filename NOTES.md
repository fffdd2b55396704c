# Notes

## Open questions about the spec
None.

## Rules that must always hold
1. A packed ratio is never below the true ratio, so nobody who is over a limit appears to be under it.
2. A user with a zero limit and any usage packs as over.
3. A user with zero usage packs as exactly zero.
4. A scan misses nobody who is over their limit, or as near to it as I asked.
5. A scan that reads two records at a time lists exactly the users that a one-at-a-time scan lists, in the same order.
6. A scan never touches the heap, except in JavaScript.
7. No crossing is missed. If a user's true level, as last packed, isn't what it was when a look last passed them, the next look that passes them with that memory lists them. A true level counts the lines that the exact usage and limit have reached, and a fresh entry counts as true level 0. A loaded memory counts as the one that was saved.
8. Looks and counts never touch the heap, except in JavaScript.
9. Every user comes back from saving and loading at the level that they were saved at.
10. Saving and loading never touch the heap, except in JavaScript.
11. A saved memory with any one byte changed never loads, and a failed load leaves the memory as it was.
12. After a load with another ladder, the next look that passes a user lists them if they were saved above level 0, or are above it now.
13. If I put a move's remembered standing straight back, it's as if that look hadn't passed the user.

## Other rules
The owner has settled these, for scans, looks and counts alike.
- The package needn't work well in JavaScript. It has to give the right answers there, but may allocate and be slow.
- "Any usage" in rule 2 means usage above zero. Zero usage of a zero limit packs as zero, and reaches no line.
- A user who is exactly at their limit isn't over it. A share of 100% matches them.
- The caller says how close "near" is, by giving a share of the limit.
- The two-at-a-time scan may work on several pairs at once, and may be slow when a batch fills up just before a long gap.

These are for ladders, looks and counts.
- A ladder is refused, with a failure that says why, if it has no lines or more than eight, if a share is zero, or if a line doesn't match fewer possible records than the one before it.
- A share of a zero whole, such as 1/0, is refused in the same way, and doesn't panic as it does in `at_least`, since ladders come from settings.
- A look lists each user whose standing differs from the remembered one, or who is borderline now. It changes the memory of nobody else. Standings are compared as they are, even if the ladder has changed.
- A memory takes at most one byte for each user.
- With ten million users and three lines, a count, or a look that lists few of them, takes no more than about five times as long as a scan that lists nobody.

These are for saving and loading a memory.
- A saved memory has two users in each byte, and a fixed number of bytes more, which is at most 64. An odd user at the end has a byte alone. The layout is the same on every machine.
- Saving leaves the memory as it was, and may be done between the batches of a look. It panics if the buffer isn't exactly the right size.
- Saving and loading each take the ladder in use. Two ladders are the same if they give every record the same standing.
- With the same ladder, loading overwrites every entry with the standing that was saved, except that a user at level 8 always comes back borderline, and may be listed once without having moved. A fresh entry comes back fresh.
- With another ladder, the load succeeds, and all who were saved above level 0 come back borderline. If the checksum is right but the header names no possible ladder, that counts as another ladder too.
- Loading fails if there are too few bytes or too many, if all are 0 or all are 255, if a different number of users was saved, or if saving could never have written their mark, standings or checksum. The failure says why. Damage to several bytes may slip through about once in four billion times.
- Bytes in the earlier layout, which has no header, load only when the caller asks for it. Nothing saves in it.
- Neither needs records, and the caller reads and writes the files. Saving after each round, keeping users in their positions and keeping the level last acted on are up to the caller too.
- Saving or loading ten million users takes no more than about 10 ms.
