# Notes

## Open questions about the spec
None.

## Rules that must always hold
1. A packed ratio is never below the true ratio, so nobody who is over a limit appears to be under it. That includes a user with a zero limit and any usage above zero, who packs as over.
2. A user with zero usage packs as exactly zero, even with a zero limit.
3. A scan misses nobody who is over their limit, or as near to it as the caller asked.
4. A scan that reads two records at a time lists exactly the users that a one-at-a-time scan lists, in the same order.
5. Scans, looks, counts, saving and loading never touch the heap, except in JavaScript.
6. No crossing is missed. If a user's true level, as last packed, isn't what it was when a look last passed them, the next look that passes them with that memory lists them. A fresh entry counts as true level 0, and a loaded memory counts as the one that was saved.
7. If the caller puts a move's remembered standing straight back, it's as if that look hadn't passed the user.
8. Every user comes back from saving and loading at the level that they were saved at.
9. A saved memory with any one byte changed never loads, and a failed load leaves the memory as it was.
10. After a load with another ladder, the next look that passes a user lists them if they were saved above level 0, or are above it now.

## Other rules
- In JavaScript, the package has to give the right answers, but may be slow.
- A ladder with several faults is refused for one: the number of lines, or else the first line at fault. For that line, a zero whole comes before a zero share, and both come before not rising.
- A load with several faults fails for the first of these: undamaged bytes of another number of users, the wrong size, damage, and a bad last byte.
- A header with the right checksum and an impossible ladder counts as another ladder.
- With ten million users and three lines, a count, or a look that lists few of them, takes no more than about five times as long as a scan that lists nobody.
- Saving or loading ten million users takes no more than about 10 ms.
