// Lemmas that get from the records past each cut to the users at each level.

part of counts

proof fn past_is_above(records: [Ratio], ladder: Ladder, cut: Int) {
  require 0 <= cut < 2 * ladder.size

  claim users_past(records, ladder.cuts[cut]) == users_above(records, ladder, cut)

  prove every record in records {
    is_past(record, ladder.cuts[cut]) == (rung_of(ladder, record) > cut)
  } by {
    ladders.first_cuts_are_passed(ladder, record)
  }
}

proof fn levels_are_differences(records: [Ratio], ladder: Ladder, level: Int) {
  claim users_at_level(records, ladder, level)
    == users_above(records, ladder, 2 * level - 2) - users_above(records, ladder, 2 * level)
  claim borderline_at_level(records, ladder, level)
    == users_above(records, ladder, 2 * level - 2) - users_above(records, ladder, 2 * level - 1)
}
