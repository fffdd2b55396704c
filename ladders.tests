import random
import sim

import ./samples {
  any_lines, edge_records, eight_lines, model_standing, model_threshold, percent_lines,
  usual_ladder, written,
}

fn standing_of(lines: [Line], usage: u64, limit: u64) -> Text {
  written(Ladder.new(lines).standing(Ratio.pack(usage, limit)))
}

test "a ladder has one to eight lines" {
  expect Ladder.new([]) fails :no_lines
  expect Ladder.new(eight_lines() + percent_lines([90])) fails :too_many_lines
  expect Ladder.new(eight_lines()).size == 8
  expect Ladder.new([:over_limit]).size == 1
}

test "a share of zero, or of a zero whole, is refused without a panic" {
  expect Ladder.new([:share(0, 100), :over_limit]) fails :zero_share(0)
  expect Ladder.new([:over_limit, :share(0, 100)]) fails :zero_share(1)
  expect Ladder.new([:over_limit, :share(each(0, 1), 0)]) fails :zero_whole(1)
}

test "each line has to match fewer records than the one before it" {
  expect Ladder.new(percent_lines([90, 80])) fails :not_rising(1)
  expect Ladder.new([:share(90, 100), :share(90_001, 100_000)]) fails :not_rising(1)
  expect Ladder.new([:over_limit, :share(10_001, 10_000)]) fails :not_rising(1)
  expect Ladder.new([:share(10_001, 10_000), :over_limit]) fails :not_rising(1)
  expect Ladder.new([:share(1, 2), :over_limit, :over_limit]) fails :not_rising(2)
  expect Ladder.new([:share(70_000, 1), :share(80_000, 1)]) fails :not_rising(1)
}

test "a ladder with several faults is refused for its size, or else for its first bad line" {
  expect Ladder.new(percent_lines([0]) + eight_lines()) fails :too_many_lines
  expect Ladder.new(percent_lines([90, 80, 0])) fails :not_rising(1)
  expect Ladder.new(percent_lines([80, 0, 70])) fails :zero_share(1)
}

fn message(error: LadderError) -> Text { "{error}" }

test message {
  :no_lines       => "a ladder needs at least one line"
  :too_many_lines => "a ladder can't have more than 8 lines"
  :zero_share(0)  => "line 1 of the ladder is a share of zero"
  :zero_whole(2)  => "line 3 of the ladder divides by zero"
  :not_rising(1)  => "line 2 of the ladder isn't above line 1, once both are packed"
}

test "a user who packs the same as a share is borderline" {
  lines: List<Line> = [:share(100, 100), :over_limit, :share(150, 100)]
  expect standing_of(lines, 999, 1000) == "0"
  expect standing_of(lines, 1000, 1000) == "1b"
  expect standing_of(lines, 1001, 1000) == "2"
  expect standing_of(lines, 1500, 1000) == "3b"
  expect standing_of(lines, 1, 0) == "3"
}

test "over the limit makes nobody borderline, unlike a share that matches the same records" {
  expect standing_of([:over_limit], 10_001, 10_000) == "1"
  expect standing_of([:share(10_001, 10_000)], 10_001, 10_000) == "1b"
}

test "the smallest and the largest shares are lines too" {
  lines: List<Line> = [:share(1, u64.max_value()), :share(u64.max_value(), 1)]
  expect standing_of(lines, 0, each(0, 1)) == "0"
  expect standing_of(lines, 1, 1 << 30) == "1b"
  expect standing_of(lines, 65_504, 1) == "1"
  expect standing_of(lines, each(65_505, u64.max_value()), each(0, 1)) == "2b"
}

// README.md gives these numbers.
test "a line just below a share is neither borderline nor early until limits reach a certain size" {
  (percent, first_limit): (u64, u64) = each((80, 174), (90, 99), (100, 683))
  ladder = Ladder.new([:share(10 * percent - 1, 1000)])
  for limit in 1..=first_limit {
    // A usage that's further from the share is further from the line too.
    reached = (limit * percent).ceil_div(100)
    expect written(ladder.standing(Ratio.pack(reached, limit))) == "1"
    expect written(ladder.standing(Ratio.pack(reached - 1, limit)))
      == if limit < first_limit { "0" } else { "1b" }
  }
}

test "a line that's too close below a share packs the same, and doesn't help" {
  expect standing_of([:share(7999, 10_000)], 8, 10) == "1b"
}

test "a fresh standing is that of a user with no usage" {
  expect written(Standing.fresh()) == "0"
  expect usual_ladder().standing(Ratio.pack(0, 0)) == Standing.fresh()
}

test "standings agree with the model on either side of every line" (seed: u64) {
  var rng = random.new(seed)
  lines = any_lines(edit rng)
  ladder = Ladder.new(lines)
  for record in edge_records(lines.map(model_threshold)) {
    expect written(ladder.standing(record)) == model_standing(lines, record)
  }
}

test "a standing takes one byte" {
  var memory = List<Standing>()
  bytes = sim.bytes_allocated(() => { memory = List.filled(65_536, Standing.fresh()) })
  expect bytes == memory.size
}
