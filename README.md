# usage_ratios

Packs each user's usage-to-limit ratio into a 16-bit record, so that a metering service can scan millions of users in a millisecond or two and read full precision only for those who are over a limit or near one. Packing rounds upward, so nobody who is over a limit appears to be under it.

Add it to a program with `stet add PATH/TO/THIS/FOLDER metering/usage_ratios`.

```stet
import metering/usage_ratios { Ratio, Threshold }

fn main() {
  // A user is a position in the records.
  var records = [Ratio.pack(120, 1000), Ratio.pack(950, 1000), Ratio.pack(1, 0)]
  records[0] = Ratio.pack(1001, 1000)  // Repack whenever a usage or a limit changes.

  // A scan fills your buffer, a batch at a time. This prints users 0 and 2.
  var found: [Size; 256] = [0; 256], from: Size = 0
  while from < records.size {
    batch = usage_ratios.scan(records, Threshold.over_limit(), from, edit found)
    for user in found[..batch.count] { Console.print("user {user} is over") }
    from = batch.next
  }
}
```

| Call | What it does |
|-|-|
| `Ratio.pack(usage, limit)` | Returns the smallest half-precision float (F16) that isn't below `usage / limit`. Both are u64s. Zero usage packs as zero, even with a zero limit. Otherwise a zero limit, or a ratio above 65,504, packs as infinity. |
| `record.is_over()`, `.to_f16()`, `.bits()` | Read a record. A user who is exactly at the limit isn't over it. |
| `Threshold.over_limit()` | Matches exactly the users whose usage is above their limit. |
| `Threshold.at_least(90, 100)` | Matches everyone who has used 90% or more, and those just below who pack the same as 90% does. Read full precision to tell them apart. |
| `threshold.matches(record)` | Tests one record. |
| `scan(records, threshold, from, edit found)` | Writes the matching users to `found`, in increasing order, and returns a `Batch { count, next }`. **Call it again from `next` until that's `records.size`,** since it stops when a user doesn't fit. It tests many records at a time, with vector instructions. |
| `scan_pairs(…)` | Does the same, but reads two records at a time and tests both with one addition. On a long list, vector instructions do that to many pairs at once. |

demo/main.stet is a small service that uses the package. To run it: `stet build demo/main.stet -o tmp/demo && tmp/demo`.

## Speed
These times are for ten million users and a buffer of 1,024, on one core of a recent Xeon. With AVX-512, a scan takes little longer than just reading the records does.

| Job | With AVX-512 | With AVX2 |
|-|-|-|
| Packing everyone | 50 ms | 50 ms |
| Repacking 200,000 scattered users | 1.5 ms | 1.6 ms |
| Listing 1% of the users, with either scan | 1.2 ms | 2.0 ms |
| Listing 10%, with either scan | 1.2 ms | 2.2 ms |

A loop over 16-byte full-precision records takes 20 ms or more. The records take 20 MB, and a scan needs about 3 KB of stack.

Give a scan room for several hundred users. With room for fewer than 64, or fewer than 1,024 records left, it uses a simpler loop that can take several times as long for each record, or 20 times for `scan_pairs`. That loop also finds the last user of a full batch, and the first who doesn't fit. So if the buffer fills up, or all but one place does, just before a long stretch with no matches, `scan_pairs` takes about 6 ms for ten million users. `scan` doesn't slow down there.

Both scans are written for vector instructions. In Wasm, they take up to 1 ms to list 1% of a million users. **Avoid them in JavaScript,** where that takes about 17 ms, or twice as long as a loop over full-precision records. There, a plain loop that calls `threshold.matches` takes about 4 ms.

bench/rounds.stet prints the table's times, and bench/unusual.stet times tiny lists, tiny buffers, and lists where nobody or everybody matches. Build them as the demo is built.

## What's proved
These hold for every usage, limit and list of records.
- A packed ratio is never below the true ratio, and is the smallest F16 that isn't. That's proved of the float that `to_f16()` gives, by the value that Stet's own floats have for it.
- A record is over exactly when the usage is above the limit. It's infinity exactly when the usage is above 65,504 times the limit, as any usage of a zero limit is. Zero usage packs as exactly zero, and nothing else does.
- `scan_pairs` and `scan` each report exactly the users that a one-record-at-a-time scan reports, in the same order and the same batches.
- `scan_pairs` never falls back on testing records singly with `matches`. It does that at most once in a call, for an odd record at the end.
- A scan stops early only at a matching user who doesn't fit, and leaves the unused part of its buffer as it was.
- Going through the batches comes to an end, and lists each matching user once, in order. With `over_limit`, that's everyone who is over and nobody else.
- `at_least` matches exactly those who have reached its share, and those who pack the same as it does, so the finished list misses nobody who has reached it. Zero usage counts as none of the limit, even of a zero limit.
- How far short of the share a matched user can be depends on the share:

  | Share of the limit | Whom it matches |
  |-|-|
  | Zero | Everyone |
  | Below 1/16,384 | Only users who have some usage, and are short of the share by less than 2^-24 of their limit |
  | From 1/16,384 to 65,504 | Only users who have used more than 99.9% of the share |
  | Above 65,504 | Exactly the users who pack as infinity, however far short of the share they are |

- No scan allocates or frees memory, **except in JavaScript, where scans do allocate.** To have a native or Wasm release of your own program check this again, put `claim never allocates` and `claim never frees` on the function that calls the scan.
- Packing never panics. A scan that passes the checks below never panics, and always returns.

The proofs are about the source, and trust the compiler and Stet's standard library, including its floats. They say nothing of speed, of which instructions read the records, or of running out of stack. The claims on a call are beside it, and those that go from a usage and a limit to a float, a match or a finished list are in proved.stet.

## What's only tested, or checked at run time
- That a record takes two bytes is tested.
- The compiled scans are tested on ten million users, by test/ten_million.stet. That only tries the vector instructions of the machine that runs it.
- A scan panics if `found` has no room or `from` is past the end of the records, and `at_least` panics if its second number is zero. Those are checked on every call, and tested for both scans and for `at_least`.
- Nothing checks that you repack. A scan only knows what was last packed.
