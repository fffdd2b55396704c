// What the scripts in test/ and bench/ share. Like them, it uses the package as a caller would.
import usage_ratios { Batch, Ladder, Line, Move, Ratio, Standing }

pub const user_count = 10_000_000
pub const usual_lines: List<Line> = [:share(80, 100), :share(90, 100), :over_limit]

// The size of a buffer, unless a script is about that.
pub const usual_room = 1024

pub data Account { usage: u64, limit: u64 }

// User n has used n modulo `period` of the limit.
pub fn repeating_records(period: Int, limit: u64) -> List<Ratio> {
  List.filled_by(user_count, user => Ratio.pack(u64(user % period), limit))
}

pub fn fresh_memory() -> List<Standing> { List.filled(user_count, Standing.fresh()) }

pub fn check(is_true: Bool, what: Str) {
  if not is_true { panic("wrong: {what}") }
}

// Goes through the batches of a scan or a look, and passes what each one lists to `visit`.
pub inline fn each_batch<T>(
  users: Size,
  edit found: [T],
  batch_from: fn(Size, edit [T]) -> Batch,
  visit: fn([T]),
) {
  var from: Size = 0
  while from < users {
    batch = batch_from(from, edit found)
    visit(found[..batch.count])
    from = batch.next
  }
}

// Passes each batch's moves to `visit`, and returns how many there were in all.
pub fn look_at_everyone(
  records: [Ratio],
  ladder: Ladder,
  edit memory: [Standing],
  visit: fn([Move]) = ignore,
) -> Int {
  var buffer = [Move {}; usual_room], listed = 0
  each_batch(
    records.size,
    edit buffer,
    (from, edit found) => usage_ratios.look(records, ladder, edit memory, from, edit found),
    moves => {
      visit(moves)
      listed += moves.size
    },
  )
  listed
}

pub fn ignore(_moves: [Move]) {}

// The times of one job's runs. They only mean something in an optimized build.
pub data Stopwatch { total: Duration = 0s, best: Duration = 1h }

pub fn Stopwatch.time<T: Owned, E>(edit self, work: fn() -> T fails E) -> T fails E {
  start = Clock.monotonic()
  answer = work()
  taken = Clock.monotonic() - start
  @total += taken
  @best = min(@best, taken)
  answer
}

// Does a job one or more times, logs the best time, and returns the last answer.
pub fn log_best<T: Owned, E>(name: Str, runs: Int, work: fn() -> T fails E) -> T fails E {
  var watch = Stopwatch {}, answer = watch.time(work)
  for _ in 1..runs { answer = watch.time(work) }
  Log.line("{name}: {watch.best}")
  answer
}
