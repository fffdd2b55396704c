# Reviews

## 2027-01-07: independent review
No wrong answer, panic or hang was found.

### For the owner to decide
1. **In JavaScript, a scan uses the heap,** which the spec rules out. On node, with 1% of a million users over and room for 1,024, a hundred scans caused about 1,900 garbage collections of a 1 MB young heap (3,400 with `scan_pairs`), and a plain loop caused none. A scan took 17 ms, and a loop over full precision took 8 ms. Putting the vector code under `has_vectors()` removed nearly all the garbage, but an importer's native release then took 4.4 ms for ten million users instead of 0.9 ms. So the code is unchanged, README.md warns of it, and NOTES.md has the question.
2. **`scan_pairs` is about seven times slower when a batch fills up just before a long gap.** With ten million users, room for 256, and only the first 255 or 256 over, it took 5.8 ms. With 254 or 257, or with `scan`, it took 0.9 ms. The time is still linear, and the spec sets none, so the code is unchanged and README.md says so. The alternative is to let the chunk loop finish a batch, which means reworking its proof.
3. **A user with zero usage and a zero limit packs as zero,** and only a share of zero lists them. The spec can be read both ways, as NOTES.md says.

### What was tried
- A program that adds the package as README.md says, and runs its example.
- 20,000 edge and random packings against exact fractions, and 400 lists against a plain loop, with both scans, unaligned slices, many buffer sizes and a check for stray writes. All agreed in development, plain, `--min` and release builds, on the code for AVX-512, for AVX2 and for processors without AVX, and in Wasm and JavaScript. ARM and RISC-V builds compile, but couldn't be run here.
- The end of a list of three billion users. Each of a caller's mistakes panics in an importer's release, and an importer can't forge a record or a threshold.
- An importer's release with `must not panic`, `must terminate` and its own heap claims. It passes natively and in Wasm, and is refused once an allocation is planted in the package.
- Ten planted slips, such as a panic, a hang, an extra `require` and a comparison that's off by one. The gate refused all but one, which made `scan_pairs` test records singly. A new claim refuses that too.
- README.md's times, which an importer gets too, its 3 KB of stack, and each sentence that it calls proved.

Two gaps that README.md names are as the spec asks, or do no harm: callers have to repack, and a share above 65,504 lists extra users but misses nobody.
