// A lemma that gets from the records past a cut to the users above a rung.

part of counts

proof fn past_is_above(records: [Ratio], ladder: Ladder, cut: Int) {
  require 0 <= cut < 2 * ladder.size

  claim users_past(records, ladder.cuts[cut]) == users_above(records, ladder, cut)

  prove every record in records {
    is_past(record, ladder.cuts[cut]) == (rung_of(ladder, record) > cut)
  } by {
    ladders.first_cuts_are_passed(ladder, record)
  }
}
