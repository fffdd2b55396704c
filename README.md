# usage_ratios

Packs each user's usage-to-limit ratio into a 16-bit record, so that a metering service can scan millions of users in a millisecond or two and read full precision only for those who are over a limit or near one. Packing rounds upward, so nobody who is over a limit appears to be under it. A *look* lists the users whose level has changed since the last one, even across a restart, along with any who are too close to a line to tell.

Add it to a program with `stet add PATH/TO/THIS/FOLDER metering/usage_ratios`.

```stet
import metering/usage_ratios { Ratio, Threshold }

fn main() {
  // A user is a position in the records.
  var records = [Ratio.pack(120, 1000), Ratio.pack(950, 1000), Ratio.pack(1, 0)]
  records[0] = Ratio.pack(1001, 1000)  // Repack whenever a usage or a limit changes.

  // A scan fills your buffer, a batch at a time. This prints users 0 and 2.
  var found: [Size; 256] = [0; 256], from: Size = 0
  while from < records.size {
    batch = usage_ratios.scan(records, Threshold.over_limit(), from, edit found)
    for user in found[..batch.count] { Console.print("user {user} is over") }
    from = batch.next
  }
}
```

| Call | What it does |
|-|-|
| `Ratio.pack(usage, limit)` | Returns the smallest half-precision float (F16) that isn't below `usage / limit`. Both are u64s. Zero usage packs as zero, even with a zero limit. Otherwise a zero limit, or a ratio above 65,504, packs as infinity. |
| `record.is_over()`, `.to_f16()`, `.bits()` | Read a record. A user who is exactly at the limit isn't over it. |
| `Threshold.over_limit()` | Matches exactly the users whose usage is above their limit. |
| `Threshold.at_least(90, 100)` | Matches everyone who has used 90% or more, and those just below who pack the same as 90% does. Read full precision to tell them apart. |
| `threshold.matches(record)` | Tests one record. |
| `scan(records, threshold, from, edit found)` | Writes the matching users to `found`, in increasing order, and returns a `Batch { count, next }`. **Call it again from `next` until that's `records.size`,** since it stops when a user doesn't fit. It tests many records at a time, with vector instructions. |
| `scan_pairs(…)` | Does the same, but reads two records at a time and tests both with one addition. On a long list, vector instructions do that to many pairs at once. |

## Who has crossed a line
A *ladder* has one to eight lines, lowest first. A user's *standing* on it is their *level*, which is how many lines their record matches, and whether they're *borderline*, which means that they pack the same as one of its shares. A look compares each standing with the one in a memory that you keep.

```stet
import metering/usage_ratios { Ladder, Move, Ratio, Standing }

fn print_moves(records: [Ratio], ladder: Ladder, edit memory: [Standing]) {
  var found = [Move {}; 256], from: Size = 0
  while from < records.size {
    batch = usage_ratios.look(records, ladder, edit memory, from, edit found)
    for move in found[..batch.count] {
      doubt = if move.present.is_borderline() { ", if full precision agrees" } else { "" }
      Console.print("user {move.user}: {move.remembered.level()} to {move.present.level()}{doubt}")
    }

    from = batch.next
  }
}

fn main() -> u8 {
  ladder = Ladder.new([:share(80, 100), :share(90, 100), :over_limit]) catch e {
    Log.line("bad settings: {e}")
    return 2
  }

  var records = [Ratio.pack(500, 1000), Ratio.pack(850, 1000), Ratio.pack(1001, 1000)]
  var memory = List.filled(records.size, Standing.fresh())
  print_moves(records, ladder, edit memory)  // Users 1 and 2 go up, to levels 1 and 3.

  records[0] = Ratio.pack(89_999, 100_000)
  records[2] = Ratio.pack(0, 1000)
  print_moves(records, ladder, edit memory)  // User 0 is borderline at 2, and user 2 drops to 0.

  counts = usage_ratios.count(records, ladder)
  Console.print("{counts[2].users} at level 2, {counts[2].borderline} borderline")  // 1 and 1.
  0
}
```

| Call | What it does |
|-|-|
| `Ladder.new(lines)` | A `Line` is `:share(part, whole)` or `:over_limit`, and matches what it does in a scan. It fails with a `LadderError` if there are no lines or more than eight, if either number of a share is zero, or if a line doesn't match fewer possible records than the one before it, as with 90% and then 90.001%. The error holds the line's position from zero, and its message counts from one. |
| `ladder.size`, `ladder.standing(record)` | The number of lines, and where one record stands. |
| `standing.level()`, `.is_borderline()` | Read a standing. `:over_limit` makes nobody borderline. |
| `Standing.fresh()` | Level 0, not borderline. A memory is a list of standings, a byte each, with one for each record. Push a fresh one for a new user, or assign one to forget a user. Keep as many memories as you like. |
| `look(records, ladder, edit memory, from, edit found)` | Writes a `Move { user, remembered, present }` for each user whose standing isn't the remembered one, or who is borderline now, and remembers the present one. It returns a `Batch`, as a scan does, and you may repack anyone between batches. Standings are compared as they are, so see "Changing the ladder" before you pass it another. |
| `count(records, ladder)` | Returns a `LevelCount { users, borderline }` for each level from 0 to 8. Those above `ladder.size` are zero. |

**Every look lists a borderline user,** since they can cross the share without their record changing. Their *true level*, which counts the lines that their exact usage and limit have reached, is their level or the one below. So read full precision for them, and keep the level that you last acted on, as the demo does.

demo/main.stet is a small service that raises its alerts this way. To run it: `stet build demo/main.stet -o tmp/demo && tmp/demo`.

### Small limits can make every look list millions
A record can't tell 8/10 from 79,999/100,000, so **a user who is exactly on a share is borderline, and is listed by every look.** With ten million users, where user n has used n modulo 10 of a limit of 10, lines at 80% and 90% make each look list 2,000,000 though nobody moves. So does a line at 100%, if a fifth of them stop there. `count` shows how many are borderline.

A line just below the share, such as `:share(799, 1000)`, avoids that if it packs lower than the share does, and few users sit on the new line. 79.9% packs lower than 80%, but 79.99% doesn't. With 79.9% and 89.9%, a second look at those ten million lists nobody. With limits of 1,000, though, the users at 799 just take the place of those at 800.

**That alerts early anyone who has reached the new line but not the share,** such as a user at 799/1000 or 79,999/100,000. If you don't read full precision for borderline users, it also alerts those who pack the same as the new line. Small enough limits leave room for neither:

| Share | Line | Borderline on that line | Nobody is borderline or early with a limit of up to |
|-|-|-|-|
| 80% | 79.9% | About 79.88% to 79.93% | 173 |
| 90% | 89.9% | About 89.89% to 89.94% | 98 |
| 100% | 99.9% | About 99.85% to 99.90% | 682 |

So a service that throttles at 99.9% would throttle a user at 999/1000, who has a unit left. `:over_limit` is never borderline or early, but doesn't match a user who stops exactly at the limit.

### If you fail to act on a move
A look remembers a move as it lists it. **If you can't act on one, put its remembered standing straight back, and it's as if that look hadn't passed the user.** The next look lists them again, unless they've gone back to that standing and it isn't borderline. Do it before you save, load or look at that user again.

```stet
import metering/usage_ratios { Ladder, Move, Ratio, Standing }

// This stands in for your own call, and fails in the first round.
fn let_go(user: Size, round: Int) -> Bool {
  Console.print("round {round}: letting user {user} go")
  round > 1
}

fn main() {
  ladder = Ladder.new([:share(80, 100), :share(90, 100), :over_limit])
  var records = [Ratio.pack(1001, 1000)], memory = [Standing.fresh()], found = [Move {}; 8]
  _ = usage_ratios.look(records, ladder, edit memory, 0, edit found)  // User 0 is throttled.
  records[0] = Ratio.pack(0, 1000)

  // This prints a line in rounds 1 and 2, and none in round 3.
  for round in 1..=3 {
    batch = usage_ratios.look(records, ladder, edit memory, 0, edit found)  // One batch has room.
    for move in found[..batch.count] {
      if not let_go(move.user, round) { memory[move.user] = move.remembered }
    }
  }
}
```

## Keeping a memory across a restart
Save a memory as bytes, and load them when your service starts again. Reading and writing the file is up to you. Records aren't saved, so pack them again, with each user at the same position.

```stet
import metering/usage_ratios { Ladder, Move, Ratio, Standing }

fn main() -> u8 {
  ladder = Ladder.new([:share(80, 100), :share(90, 100), :over_limit])
  var records = [Ratio.pack(500, 1000), Ratio.pack(850, 1000), Ratio.pack(1001, 1000)]
  var memory = List.filled(records.size, Standing.fresh()), found = [Move {}; 8]
  _ = usage_ratios.look(records, ladder, edit memory, 0, edit found)  // One batch has room for all.

  var bytes = List.filled(usage_ratios.saved_size(memory.size), u8(0))
  usage_ratios.save(memory, ladder, edit bytes)
  Console.print("saved in {bytes.size} bytes")  // That's 34.

  // The service restarts, and user 2's usage was reset while it was down.
  records[2] = Ratio.pack(0, 1000)
  var loaded = List.filled(records.size, Standing.fresh())
  usage_ratios.load(bytes, ladder, edit loaded) catch e {
    Log.line("can't load the memory: {e}")
    return 1
  }

  // This prints only "user 2: 3 to 0".
  batch = usage_ratios.look(records, ladder, edit loaded, 0, edit found)
  for move in found[..batch.count] {
    Console.print("user {move.user}: {move.remembered.level()} to {move.present.level()}")
  }

  0
}
```

| Call | What it does |
|-|-|
| `saved_size(users)` | Returns how many bytes that many users take, which is half as many, rounded up, and 32 more. |
| `save(memory, ladder, edit bytes)` | Overwrites `bytes`, which has to be exactly that size. Pass the ladder that you last looked or loaded with. You may save between the batches of a look. |
| `load(bytes, ladder, edit memory)` | Overwrites every entry of a memory, which needs as many as were saved. Pass the ladder that you'll look with. If it fails, with a `LoadError`, it changes nothing. |
| `load_headerless(bytes, edit memory)` | Loads the earlier layout, which is just the standings below. It fails only for the wrong size or a bad last byte, so **it can't notice damage or a changed ladder,** or tell five users from six. Use it once, on a file that you know is in that layout, and then save with the ladder that the file was for. Don't fall back on it when `load` fails. |

| `LoadError` | What's wrong |
|-|-|
| `:damaged` | The mark or the checksum is wrong. |
| `:wrong_user_count(saved)` | The bytes are undamaged, but are those of `saved` users. Load into a memory of that many, and then push fresh entries for new users. |
| `:too_few_bytes(size)`, `:too_many_bytes(size)` | The memory takes `size` bytes, as when a file was cut short or is in the other layout. |
| `:bad_last_byte` | An odd user's byte has some of its high four bits set. |

**Loading fails if any one byte has changed,** or if all are 0 or all are 255. Wider damage may slip through about once in four billion times, and the checksum is no defense against someone who changes the file on purpose. After a failure, a fresh memory won't list a throttled user who has been reset, so check those whom you've throttled yourself.

### Changing the ladder
Two ladders are the same if they give every record the same standing. So 4/5 is the same line as 80%, but 100.01% isn't `:over_limit`, since it makes a record borderline. If you load with another ladder, everyone comes back at their saved level, and all who are above level 0 come back borderline. So the next look lists everyone who was above level 0 or is now.

**In a running service, change the ladder by saving with the old one and loading with the new one.** A look compares standings as they are, so just passing it a new ladder can hide a move.

A remembered level still counts the old ladder's lines, and so does any level that you kept yourself. If you add a line at 50%, a user who drops from over the limit to 95% is listed as going from 3 to 3. So after a change, act on each move's present standing, even if the numbers are the same.

### The layout
It's the same on every machine, and its numbers are little-endian.

| Bytes | What they hold |
|-|-|
| 0 to 3 | The mark, which is `URM1` in ASCII |
| 4 to 11 | The number of users |
| 12 to 27 | Two bytes for each of eight lines, lowest first: `Ratio.pack(part, whole).bits()` for a share, 0xffff for `:over_limit`, and 0 where the ladder has no more lines |
| From 28 | The standings, with two users in each byte |
| The last 4 | The CRC-32 of all the bytes before them, as gzip and zlib work it out |

Byte n of the standings has user 2n in its low four bits, and user 2n + 1 in its high four. If an odd user at the end has a byte alone, its high four bits are zero. Each user's four bits hold one of these numbers:

| Level | 0 | 1 | 2 | 3 | 4 | 5 | 6 | 7 | 8 |
|-|-|-|-|-|-|-|-|-|-|
| Not borderline | 0 | 2 | 4 | 6 | 8 | 10 | 12 | 14 | 15 |
| Borderline | | 1 | 3 | 5 | 7 | 9 | 11 | 13 | 15 |

**A user at level 8 always comes back borderline,** since there are 17 standings and only 16 numbers. So the first look after a load lists everyone who was saved at level 8, and for those who haven't moved, both of the move's levels are 8. The other way round could hide a crossing. With the same ladder, of seven lines or fewer, every memory comes back exactly as it was saved.

### What's up to you
- **Keep each user at the same position.** Loading checks how many users there are, but not who they are.
- **Save once you've acted on a look's moves.** A loaded memory knows only the looks that came before it was saved. If your service stops between acting and saving, the next look may list those users again, and won't list one who has gone back to the saved standing. The level that you last acted on for a borderline user isn't in the memory either, so keep that yourself.

## Speed
These times are for ten million users and a buffer of 1,024, on one core of a recent Xeon. With AVX-512, a scan takes little longer than just reading the records does.

| Job | With AVX-512 | With AVX2 |
|-|-|-|
| Packing everyone | 50 ms | 50 ms |
| Repacking 200,000 scattered users | 1.5 ms | 1.6 ms |
| Listing 1% of the users, with either scan | 1.2 ms | 2.0 ms |
| Listing 10%, with either scan | 1.2 ms | 2.2 ms |

A loop over 16-byte full-precision records takes 20 ms or more. The records take 20 MB, and a scan needs about 3 KB of stack.

Give a scan room for several hundred users. With room for fewer than 64, or fewer than 1,024 records left, it uses a simpler loop that can take several times as long for each record, or 20 times for `scan_pairs`. That loop also finds the last user of a full batch, and the first who doesn't fit. So if the buffer fills up, or all but one place does, just before a long stretch with no matches, `scan_pairs` takes about 6 ms for ten million users. `scan` doesn't slow down there.

Both scans are written for vector instructions. In Wasm, they take up to 1 ms to list 1% of a million users. **Avoid them in JavaScript,** where that takes about 17 ms, or twice as long as a loop over full-precision records. There, a plain loop that calls `threshold.matches` takes about 4 ms.

The next times are the best of 30, but for the first look, which ran once. There are ten million users, user n has used n modulo 1,000 of a limit of 1,000, and the ladder is 80%, 90% and over the limit.

| Job | With AVX-512 | With AVX2 |
|-|-|-|
| A scan that lists nobody | 0.8 ms | 0.8 ms |
| A first look, which lists 2,000,000 users | 8 ms | 9 ms |
| A second look, which lists 20,000 | 1.6 ms | 2.2 ms |
| A count | 1.5 ms | 1.4 ms |

Each line adds to the time. With eight, a second look takes 3.5 ms with AVX-512 and 6 ms with AVX2, and a count takes about 4 ms. Looks and counts are written for vector instructions too, so avoid them in JavaScript.

Saving a memory of ten million users takes about 1 ms, and so does loading it, or 1.5 ms with another ladder.

bench/rounds.stet prints the first table's times, bench/crossings.stet the second's, and bench/restarts.stet those of saving and loading. bench/unusual.stet times tiny lists, tiny buffers, and lists where nobody or everybody matches. Build them as the demo is built.

## What's proved
These hold for every usage, limit and list of records.
- A packed ratio is never below the true ratio, and is the smallest F16 that isn't. That's proved of the float that `to_f16()` gives, by the value that Stet's own floats have for it.
- A record is over exactly when the usage is above the limit. It's infinity exactly when the usage is above 65,504 times the limit, as any usage of a zero limit is. Zero usage packs as exactly zero, and nothing else does.
- `scan_pairs` and `scan` each report exactly the users that a one-record-at-a-time scan reports, in the same order and the same batches.
- A call of `scan_pairs` tests at most one record alone with `matches`, so it never falls back on going one at a time.
- A scan stops early only at a matching user who doesn't fit, and leaves the unused part of its buffer as it was.
- Going through the batches comes to an end, and lists each matching user once, in order. With `over_limit`, that's everyone who is over and nobody else.
- `at_least` matches exactly those who have reached its share, and those who pack the same as it does, so the finished list misses nobody who has reached it. Zero usage counts as none of the limit, even of a zero limit.
- How far short of the share a matched user can be depends on the share:

  | Share of the limit | Whom it matches |
  |-|-|
  | Zero | Everyone |
  | Below 1/16,384 | Only users who have some usage, and are short of the share by less than 2^-24 of their limit |
  | From 1/16,384 to 65,504 | Only users who have used more than 99.9% of the share |
  | Above 65,504 | Exactly the users who pack as infinity, however far short of the share they are |

These hold for every ladder and memory too.
- `Ladder.new` accepts a ladder exactly when it has one to eight lines, no share has a zero in it, and each line matches fewer possible records than the one before it.
- A standing's level is the number of lines that match the record in a scan, and it's borderline exactly when the record packs the same as a share.
- A user's true level is their level, or if they're borderline, it may be one less.
- A batch of a look lists exactly the users that it passes whose standing isn't the remembered one or is borderline, in increasing order, with both standings. It remembers their present standings, and leaves everyone else's memory and the unused part of the buffer as they were. It stops early only at a user who should be listed and doesn't fit.
- If you put any of a batch's remembered standings straight back, those users' entries are as they were before it, as if it hadn't passed them, and nobody else's is affected.
- No crossing is missed: if a user's true level isn't what it was when a look last passed them, the next look that passes them with that memory lists them. A fresh entry counts as true level 0. This holds for any series of batches, as long as you change the memory only by putting in fresh entries, putting moves back or loading it.
- That holds even if the ladder changes, but **only the levels' numbers are compared.** Say that you add a line at 50% below 80%, 90% and over the limit. A user who drops from over the limit to 95% was at level 3 and still is, so they aren't listed, unless you change the ladder by saving and loading.
- A count gives exactly how many users are at each level, and how many of those are borderline.

These hold for saving and loading any memory.
- Saving writes exactly the layout under "Keeping a memory across a restart", in half as many bytes as there are users, rounded up, and 32 more.
- What was saved always loads into a memory of the same length, with any ladder, and every user comes back at the level that they were saved at. With the same ladder, those below level 8 come back exactly as they were, and those at level 8 come back borderline. With another, all who are above level 0 come back borderline. A fresh entry always comes back fresh.
- After a load with another ladder, the next look lists exactly the users that it passes who were saved above level 0, or are above it now.
- A look with a loaded memory lists each user whose true level isn't what it was at their last look before the save. **Looks after the save are forgotten,** so a user who was throttled after it, and is back at their saved level, may not be listed. This also needs each user at the same position, and bytes with no damage that slipped through.
- A saved memory with any one byte changed never loads. Nor do bytes that are all 0 or all 255, or those of a different number of users. If a load fails, the memory is as it was.
- `load` accepts exactly the bytes that have the layout, with the right mark, number of users and checksum. It compares the ladder's 16 bytes with yours, and doesn't check that they're a possible ladder. If they're yours, the bytes are ones that saving could have written.
- `load_headerless` accepts exactly the standings that saving could have written for some memory of that length, and reads them as `load` does with the same ladder.

These hold for scans, looks, counts, saving and loading alike.
- None of them allocates or frees memory, **except in JavaScript, where they may, and scans do.** To have a native or Wasm release of your own program check this again, put `claim never allocates` and `claim never frees` on the function that calls them.
- They always return, and only panic on the caller's mistakes that the next section lists. Packing never panics.

The proofs are about the source, and trust the compiler and Stet's standard library, including its floats and its CRC-32. They say nothing of speed, of which instructions read the records, or of running out of stack. The claims on a call are beside it, and those that go from a usage and a limit to a float, a match or a finished list are in proved.stet. Those about true levels, crossings and putting moves back are in proved_ladders.stet, and those about restarts in proved_saving.stet.

## What's only tested, or checked at run time
- The numbers of users and the limits under "Small limits can make every look list millions" are tested.
- That a record takes two bytes, and a standing one, is tested.
- That wider damage slips through about once in four billion times is what a 32-bit checksum gives for accidents, and isn't proved. One run of 4,096 zeroed bytes is tested.
- Which reason a refused ladder or a failed load gives, and its message, are tested.
- The compiled scans are tested on ten million users, by test/ten_million.stet, looks and counts by test/ten_million_looks.stet, and saving and loading by test/ten_million_restart.stet. Those only try the vector instructions of the machine that runs them.
- A scan or a look panics if `found` has no room or `from` is past the end of the records. A look also panics if the memory and the records differ in length, and `at_least` panics if its second number is zero. Those are checked on every call, and tested for both scans, for looks and for `at_least`.
- Saving panics if the buffer isn't exactly the right size. That's checked on every call, and tested.
- Nothing checks that you repack. A scan, a look or a count only knows what was last packed.
