# usage_ratios

This package helps a metering service check millions of users against their quotas every few seconds. It packs each user's usage-to-limit ratio into a 16-bit record, so ten million users can be scanned in a millisecond or two. You then read full precision only for those who are over a limit or near one. Packing rounds upward, so nobody who is over a limit appears to be under it.

## Listing the users who are over
Add the package to your program with `stet add PATH/TO/THIS/FOLDER metering/usage_ratios`. This program prints that users 0 and 2 are over.

```stet
import metering/usage_ratios { Ratio, Threshold }

fn main() {
  // A user is a position in the records.
  var records = [Ratio.pack(120, 1000), Ratio.pack(950, 1000), Ratio.pack(1, 0)]
  records[0] = Ratio.pack(1001, 1000)  // Repack whenever a usage or a limit changes.

  var found: [Size; 256] = [0; 256], from: Size = 0
  while from < records.size {
    batch = usage_ratios.scan(records, Threshold.over_limit(), from, edit found)
    for user in found[..batch.count] { Console.print("user {user} is over") }
    from = batch.next
  }
}
```

- `Ratio.pack(usage, limit)` takes two u64s, and gives the smallest half-precision float that isn't below their ratio. Zero usage packs as zero, even with a zero limit. Otherwise a zero limit, or a ratio above 65,504, packs as infinity. You can read a record with `is_over()`, `to_f16()` or `bits()`.
- `Threshold.over_limit()` matches the users who are above their limit, and not those exactly at it. `Threshold.at_least(90, 100)` matches everyone who has used that *share* of it, and those just below who pack the same. `threshold.matches(record)` tests one record.
- `scan` writes the matching users to your buffer, in increasing order. It stops when one doesn't fit, so **call it again from the batch's `next` until that's `records.size`.** `scan_pairs` does the same, but tests records in pairs, with one addition for both.

## Listing the users who have crossed a line
A *ladder* has one to eight lines, lowest first. A user's *standing* on it has a *level*, which is how many lines their record matches. It's *borderline* if the record packs the same as one of the shares. A *look* compares each standing with the one in a *memory* that you keep, and lists a *move* for each user whose standing has changed or is borderline.

```stet
import metering/usage_ratios { Ladder, Move, Ratio, Standing }

fn print_moves(records: [Ratio], ladder: Ladder, edit memory: [Standing]) {
  var found = [Move {}; 256], from: Size = 0
  while from < records.size {
    batch = usage_ratios.look(records, ladder, edit memory, from, edit found)
    for move in found[..batch.count] {
      doubt = if move.present.is_borderline() { ", if full precision agrees" } else { "" }
      Console.print("user {move.user}: {move.remembered.level()} to {move.present.level()}{doubt}")
    }

    from = batch.next
  }
}

fn main() {
  ladder = Ladder.new([:share(80, 100), :share(90, 100), :over_limit])
  var records = [Ratio.pack(500, 1000), Ratio.pack(1001, 1000)]
  var memory = List.filled(records.size, Standing.fresh())
  print_moves(records, ladder, edit memory)  // This prints "user 1: 0 to 3".

  var bytes = List.filled(usage_ratios.saved_size(memory.size), u8(0))
  usage_ratios.save(memory, ladder, edit bytes)

  // The service restarts, and user 1's usage was reset while it was down.
  records[1] = Ratio.pack(0, 1000)
  var loaded = List.filled(records.size, Standing.fresh())
  usage_ratios.load(bytes, ladder, edit loaded)
  print_moves(records, ladder, edit loaded)  // This prints "user 1: 3 to 0".
}
```

- `Ladder.new` takes a list of `Line`s, and `ladder.size` is how many. It fails with a `LadderError` if there are no lines or more than eight, or if either number of a share is zero. It also fails if a line doesn't match fewer possible records than the one before it, as with 90% and then 90.001%. The error holds the line's position from zero, and its message counts from one.
- A memory has a one-byte standing for each record. `Standing.fresh()` is level 0, so push it for a new user, or assign it to forget one. You can keep several memories.
- `look` goes in batches, as a scan does, and remembers each move as it lists it. You may repack anyone, or save, between batches.
- `count(records, ladder)` gives the number of `users` at each level from 0 to 8, and how many are `borderline`. `ladder.standing(record)` says where one record stands.

A borderline user can cross their share without their record changing, which is why every look lists them. Their *true level*, which counts the lines that their exact usage and limit have reached, is their level or the one below. So read full precision for them, and keep the level that you last acted on. Anyone else's level is their true level.

demo/main.stet is a small service that does this. Run it with `stet build demo/main.stet -o tmp/demo && tmp/demo`.

## Keeping a memory across a restart
`save` writes a memory to a buffer of `saved_size(users)` bytes, given the ladder that you last looked or loaded with, and leaves the memory as it was. `load` overwrites a memory of the same length, given the ladder that you'll look with. Reading and writing the file is up to you, and so is packing the records again.

Everyone comes back as they were saved, with two exceptions. A user at level 8 comes back borderline, and may be listed once without having moved. If you load with another ladder, everyone above level 0 comes back borderline. Two ladders are the same if they give every record the same standing, so 4/5 is the same line as 80%, but 100.01% isn't `:over_limit`.

A load that fails changes nothing, and gives a `LoadError`.

| Error | What's wrong |
|-|-|
| `:damaged` | The mark or the checksum is wrong. The checksum is no defense against someone who changes the file on purpose. |
| `:wrong_user_count(saved)` | The bytes are those of `saved` users. Load into a memory of that many, and then push fresh entries for new users. |
| `:too_few_bytes(size)`, `:too_many_bytes(size)` | The memory takes `size` bytes. The file may be cut short, or in the other layout. |
| `:bad_last_byte` | An odd user's byte has some of its high four bits set. |

## How to avoid leaving someone throttled
- **Repack whenever a usage or a limit changes.** The package only knows what was last packed.
- **If you fail to act on a move, put it straight back,** with `memory[move.user] = move.remembered`, before you save, load or look at that user again. It's then as if that look hadn't passed them, and the next one lists them unless they've gone back to that standing and it isn't borderline.
- **Save once you've acted on a look's moves.** A loaded memory knows nothing of the looks after the save. So the next look may repeat their moves, and won't list a user who was throttled since then and is back at the saved standing.
- **Save the level that you last acted on, too.** The memory doesn't say whether a borderline user had reached their line.
- **Keep each user at the same position.** Loading checks how many users there are, but not who they are.
- **After a failed load, check the users whom you've throttled.** A fresh memory won't list one who has been reset.
- **Change the ladder by saving with the old one and loading with the new one,** even in a running service. A look only compares standings as they are. If you just add a line at 50% below 80%, 90% and over the limit, a user who drops from over to 95% is still at level 3, and isn't listed.
- **After that change, act on each move's present standing, even if the levels are equal.** The remembered level, and any that you kept, still count the old lines, so that user is listed as going from 3 to 3.
- **Don't fall back on `load_headerless` when `load` fails.** It reads the earlier layout, and can't notice damage or a changed ladder, or tell five users from six. Use it once, on a file that you know is in that layout, and then save with the ladder that the file was for.

## Limits and speed
A scan or a look panics if its buffer has no room, or `from` is past the end of the records. A look also panics if the memory and the records differ in length, `save` if its buffer is the wrong size, and `at_least` if its second number is zero.

These times are for ten million users and a buffer of 1,024, on one core of a recent Xeon. The records take 20 MB, and a scan needs about 3 KB of stack. The programs in bench/ measure the times, and are built as the demo is.

| Job | With AVX-512 | With AVX2 |
|-|-|-|
| Packing everyone | 50 ms | 50 ms |
| Repacking 200,000 scattered users | 1.5 ms | 1.6 ms |
| A scan that lists nobody | 0.8 ms | 0.8 ms |
| A scan that lists 1% to 10% | 1.2 ms | 2.2 ms |
| A look that lists 2,000,000, with three lines | 8 ms | 9 ms |
| A look that lists 20,000, with three lines | 1.6 ms | 2.2 ms |
| A look that lists 80,000, with eight lines | 3.5 ms | 6 ms |
| A count, with three lines | 1.5 ms | 1.4 ms |
| A count, with eight lines | 4 ms | 4 ms |

Saving or loading takes about 1 ms, or 1.5 ms with another ladder. A loop over full-precision records takes 20 ms or more.

Give a scan room for several hundred users. With room for fewer than 64, or fewer than 1,024 records left, it can take several times as long for each record, or 20 times for `scan_pairs`. That scan also takes about 6 ms if its buffer fills up, or all but one place does, just before a long stretch with no matches.

In Wasm, a scan of a million users takes up to 1 ms. **Avoid scans, looks and counts in JavaScript,** where they may allocate and that scan takes about 17 ms. A plain loop over `threshold.matches` takes about 4 ms there.

### Small limits can make every look list millions
A record can't tell 8/10 from 79,999/100,000, so a user who is exactly on a share is borderline. If ten million users are spread evenly from 0 to 9 of a limit of 10, lines at 80% and 90% make every look list 2,000,000. So does a line at 100%, if a fifth of them stop there.

A line just below the share avoids that, if it packs lower and few users sit on it. `:share(799, 1000)` packs lower than 80%, but 79.99% doesn't. **Such a line alerts or throttles early** anyone who has reached it but not the share, such as a user at 799/1000. Unless you read full precision for borderline users, it does so for them too. Small enough limits leave room for neither.

| Share | Line | Borderline on that line | Nobody is borderline or early with a limit of up to |
|-|-|-|-|
| 80% | 79.9% | About 79.88% to 79.93% | 173 |
| 90% | 89.9% | About 89.89% to 89.94% | 98 |
| 100% | 99.9% | About 99.85% to 99.90% | 682 |

`:over_limit` is never borderline or early, but it doesn't match a user who stops exactly at the limit.

## The saved layout
The layout is the same on every machine, and its numbers are little-endian. The earlier layout is the body alone, and nothing saves in it now.

| Bytes | What they hold |
|-|-|
| 0 to 3 | The mark, which is `URM1` in ASCII |
| 4 to 11 | The number of users |
| 12 to 27 | Two bytes for each of eight lines, lowest first: `Ratio.pack(part, whole).bits()` for a share, 0xffff for `:over_limit`, and 0 where the ladder has no more lines |
| From 28 | The body, which has the standings of two users in each byte |
| The last 4 | The CRC-32 of all the bytes before them, as gzip and zlib work it out |

Byte n of the body has user 2n in its low four bits, and user 2n + 1 in its high four. If an odd user at the end has a byte alone, its high four bits are zero. There are 17 standings and only 16 numbers, so level 8's two share one.

| Level | 0 | 1 | 2 | 3 | 4 | 5 | 6 | 7 | 8 |
|-|-|-|-|-|-|-|-|-|-|
| Not borderline | 0 | 2 | 4 | 6 | 8 | 10 | 12 | 14 | 15 |
| Borderline | | 1 | 3 | 5 | 7 | 9 | 11 | 13 | 15 |

## What's proved
These hold for every input. proved.stet says where each of NOTES.md's rules is claimed.
- Packing gives just the float that's described above, and a record is over exactly when the usage is above the limit.
- Both scans give the same batches as a scan of one record at a time, and `scan_pairs` tests at most one record alone in a call. Going through the batches ends, and lists each matching user once, in order.
- `at_least` matches exactly those who have reached its share or pack the same as it, where zero usage is none of any limit. For a share from 1/16,384 to 65,504, they've all used more than 99.9% of it. For a smaller one, they're short by less than 2^-24 of their limit, and a larger one matches just those who pack as infinity. A share of zero matches everyone, and no other matches zero usage.
- Which ladders are accepted, each standing and true level, and every count are as described above.
- A batch of a look lists exactly the moves of the users that it passes, in order, and changes only their entries. Putting a move back restores that entry alone.
- A scan or a look stops early only at a user who doesn't fit, and leaves the rest of its buffer as it was.
- No crossing is missed. If a user's true level isn't what it was when a look last passed them with that memory, the next look that passes them lists them. You may put in fresh entries, put moves back, save and load, but the warnings above still apply: only the levels' numbers are compared, and a load goes back to the last look before the save.
- Saving writes exactly the layout above. What was saved always loads into a memory of that length, and comes back as described. With another ladder, the next look lists exactly the users that it passes who were or are above level 0.
- `load` accepts exactly the bytes that have the layout, whatever their 16 bytes of ladder hold, and `load_headerless` exactly those that have the earlier one. So a file never loads if one byte has changed, if its bytes are all 0 or all 255, or if it has another number of users. A failed load leaves the memory as it was.
- Scans, looks, counts, saving and loading always return, and neither they nor packing panic, but for the mistakes under "Limits and speed". Outside JavaScript, those five never allocate or free memory. To have your own release check that again, put `claim never allocates` and `claim never frees` on the function that calls them.

The proofs are about the source, and trust the compiler and Stet's standard library, including its floats and its CRC-32. They say nothing of speed, or of running out of stack.

## What's only tested
- Tests check the sizes of a record and a standing, the numbers about small limits, and the reason and message that each failure gives.
- The mistakes that panic are checked on every call, and tested.
- Damage to several bytes should slip through about once in four billion times, as with any 32-bit checksum. One run of 4,096 zeroed bytes is tested.
- The scripts in test/ run the compiled code on ten million users, but only with the vector instructions of the machine that they're on.
