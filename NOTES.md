# Notes

## Open questions about the spec
- **Does the package have to work well in JavaScript?** We say no, since the spec asks for low-level code. A JavaScript build lists the right users, but its scans allocate, which breaks rule 6, and they're slower than reading full precision. Stet's way to give JavaScript a plain loop, `has_vectors()`, also gives that loop to an importer's ordinary native release, which made scans about five times slower there.
- **What does a user with zero usage and a zero limit pack as?** The spec says both that a zero limit with "any usage" is over, and that zero usage is exactly zero. We read "any usage" as usage above zero, so this user packs as zero. They have exceeded nothing, and no scan for users who are over or near a limit lists them.
- **Is a user who is exactly at their limit over it?** We say no, since the spec speaks of limits that are exceeded. A scan for 100% or more lists them.
- **How close is "near"?** The spec doesn't say, so the caller gives a share of the limit with each scan.
- **May the two-at-a-time scan work on several pairs at once?** We say yes. `scan_pairs` reads each pair as one number and tests it with one addition, and on a long list, vector instructions do that to many pairs side by side.

## Rules that must always hold
1. A packed ratio is never below the true ratio, so nobody who is over a limit appears to be under it.
2. A user with a zero limit and any usage packs as over.
3. A user with zero usage packs as exactly zero.
4. A scan misses nobody who is over their limit, or as near to it as I asked.
5. A scan that reads two records at a time lists exactly the users that a one-at-a-time scan lists, in the same order.
6. A scan never touches the heap. For JavaScript, see the first question.
