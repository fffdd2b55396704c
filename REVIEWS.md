# Reviews

## 2027-01-07: third review, of what the second didn't try
No bug was found.

### For the owner to decide
The second review's four gaps still stand. These four are also as README.md describes, and could hurt a user. The first three can leave someone throttled. Unless it says otherwise, the ladder is 80%, 90% and over the limit.
1. **A move that the caller fails to act on isn't listed again.** A user at 1001/1000 is throttled, and then reset. A look lists them (3 to 0), but say that the call to let them go fails. The next look lists nobody, since a look remembers as it lists. Setting `memory[move.user] = move.remembered` gets them listed again, but README.md doesn't mention that.
2. **If users change position across a restart, the wrong one is listed.** Save two users, at 0/1000 and 1001/1000. While the service is down, the first leaves, the second is reset and moves to position 0, and a new user takes position 1. The bytes load, and a look lists only the new user (3 to 0). Keeping the number of users with the bytes, or a checksum, wouldn't catch it.
3. **The saved bytes don't say whether a borderline user had reached their line.** With 80%, 90% and 100%, users at 99,999/100,000 and 100,000/100,000 are saved alike. After a restart, a look gives 3 to 3, both borderline, whether they went up, went down or stayed. So a service that throttles at 100% has to save the level that it last acted on too. The demo keeps that level only in its accounts, and never restarts.
4. **Small limits or capped usage make millions of users borderline, and every look lists them.** With ten million users, where user n has used n modulo 10 of a limit of 10, each look lists 2,000,000 though nobody moves. That's as many as looks were meant to avoid. With the ticket's limit of 7, a second look lists nobody. A line at 100% does the same where usage stops at the limit: with a fifth of the users there, each look listed 2,016,000.

### What was tried
All of it was from programs that import the package.
- 902,812 packings against exact arithmetic: at every F16 and one unit to each side, with eleven limits from 1 to 2^64 - 1.
- Every possible threshold against every possible record, with both scans, and as a ladder of one line with a look and a count. Loading and saving every byte at every place, for 1 to 300 users. Those agreed with AVX-512, with AVX2, in a profile-guided build and under WASI.
- Looks, counts, `scan_pairs` and a restart with 4,294,968,297 users, with crossings on both sides of 2^31 and 2^32.
- Looks at seven slices of one memory on several threads, and six tasks that look, repack and restart one shared memory between batches. Packing, ladders, `scan_pairs`, looks, counts and saving also give the same answers in a constant, at build time.
- `stet release` and `stet publish` of the package, and a Python library built on the published copy, called from a thread with a 64 KB stack. That library had to declare its own types, since an `export fn` can't take a `Line` or fail with a `LoadError`.
- The rule that a look takes no more than about five times as long as an empty scan, on an AMD EPYC, where that scan takes only 0.25 to 0.4 ms. It holds, with nothing to spare under AVX-512. There a look took 4.5 to 5.2 times as long, or up to 5.8 with the users shuffled, and a count took up to 3.7 times. With AVX2, a look took 3.2 to 4.7 times as long.
- An ARM release builds, but wasn't run. Mac and Windows builds weren't tried, since their runtimes aren't installed.

## 2027-01-07: second review, with looks, counts, saving and loading
No bug was found.

### For the owner to decide
README.md or NOTES.md names each of these gaps, and each could hurt a user. The first three can leave someone throttled. Unless it says otherwise, the ladder is 80%, 90% and over the limit.
1. **A save that's older than the last look can hide a crossing.** Save a fresh memory, and look at a user at 1001/1000, who is listed (0 to 3) and throttled. Stop before the next save, reset them to 0/1000, and load. A look lists nobody. Saving after every round narrows that window, but doesn't close it.
2. **Damaged bytes load without a failure.** With that user saved at level 3, a zero in place of their byte loads as fresh, so their reset isn't listed. The byte 0x0e loads too, and lists them as going from level 7 to 0 on a ladder of three lines. Five users' bytes also load into a memory of six. Half a byte for each user, with no header, leaves no room to notice these.
3. **A change of ladder can hide a move.** Look at a user at 1001/1000, and restart with a line at 50% added and the user at 950/1000. They're no longer over, but were and are at level 3, so a look lists nobody. That's the settled rule, but a restart is when settings tend to change, and the bytes don't say which ladder they're for.
4. **With eight lines, a restart lists everyone at level 8 again,** which is the open question in NOTES.md. Take ten million users, where user n has used n modulo 1,000 of 1,000, and the shares from 10% to 80%. A look lists 80,000 before a restart, 2,070,000 just after it, and then 80,000 again. That's as many as the ticket set out to avoid. They come back borderline even if the eighth line is `:over_limit`, which otherwise makes nobody borderline.

### What was tried
- A program that adds the package as README.md says, its three examples, and the demo.
- 400 random histories against a model in exact fractions, with 196,000 packings, 1,600 ladders, 5,300 batches of looks and 2,700 restarts, and counts, scans and loads of random bytes between them. They had users on a line and one unit to each side, shares from 1/(2^64 - 1) to 2^64 - 1, 100% beside `:over_limit`, and repacking, saving and new ladders between batches. The lists were unaligned slices with sizes around the blocks' edges, and were checked for stray writes.
- Those all agreed in development, plain, `--min` and release builds, with AVX-512 and AVX2, and in Wasm and JavaScript. An ARM build compiles, but wasn't run.
- Ten million users, with room for 1 to 100,000. The slowest look took 0.4 s, with everyone on a line and room for one. README.md's times hold, within this machine's noise.
- A caller's mistakes in saving, looks and scans all panic in an importer's release, and an importer can't forge a standing or a ladder. An importer that looks, counts, saves and loads passes `must not panic`, `must terminate` and its own heap claims, natively and in Wasm.
- Each sentence that README.md calls proved, against its claims. Those on crossings and restarts read as if they ruled out gaps 1 to 3.

## 2027-01-07: independent review
No wrong answer, panic or hang was found.

### For the owner to decide
1. **In JavaScript, a scan uses the heap,** which the spec rules out. On node, with 1% of a million users over and room for 1,024, a hundred scans caused about 1,900 garbage collections of a 1 MB young heap (3,400 with `scan_pairs`), and a plain loop caused none. A scan took 17 ms, and a loop over full precision took 8 ms. Putting the vector code under `has_vectors()` removed nearly all the garbage, but an importer's native release then took 4.4 ms for ten million users instead of 0.9 ms. So the code is unchanged, README.md warns of it, and NOTES.md has the question.
2. **`scan_pairs` is about seven times slower when a batch fills up just before a long gap.** With ten million users, room for 256, and only the first 255 or 256 over, it took 5.8 ms. With 254 or 257, or with `scan`, it took 0.9 ms. The time is still linear, and the spec sets none, so the code is unchanged and README.md says so. The alternative is to let the chunk loop finish a batch, which means reworking its proof.
3. **A user with zero usage and a zero limit packs as zero,** and only a share of zero lists them. The spec can be read both ways, as NOTES.md says.

### What was tried
- A program that adds the package as README.md says, and runs its example.
- 20,000 edge and random packings against exact fractions, and 400 lists against a plain loop, with both scans, unaligned slices, many buffer sizes and a check for stray writes. All agreed in development, plain, `--min` and release builds, on the code for AVX-512, for AVX2 and for processors without AVX, and in Wasm and JavaScript. ARM and RISC-V builds compile, but couldn't be run here.
- The end of a list of three billion users. Each of a caller's mistakes panics in an importer's release, and an importer can't forge a record or a threshold.
- An importer's release with `must not panic`, `must terminate` and its own heap claims. It passes natively and in Wasm, and is refused once an allocation is planted in the package.
- Ten planted slips, such as a panic, a hang, an extra `require` and a comparison that's off by one. The gate refused all but one, which made `scan_pairs` test records singly. A new claim refuses that too.
- README.md's times, which an importer gets too, its 3 KB of stack, and each sentence that it calls proved.

Two gaps that README.md names are as the spec asks, or do no harm: callers have to repack, and a share above 65,504 lists extra users but misses nobody.
