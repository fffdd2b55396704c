// A lemma that gets from a standing's rung to the cuts that its record is past.

part of ladders

// The cuts are in order, so the ones that a record is past are the first ones.
pub proof fn first_cuts_are_passed(ladder: Ladder, record: Ratio) {
  claim every cut in 0..2 * ladder.size {
    is_past(record, ladder.cuts[cut]) == (cut < rung_of(ladder, record))
  }

  prove every count in 0..2 * ladder.size + 1 {
    every cut in 0..count {
      is_past(record, ladder.cuts[cut]) == (cut < cuts_passed(ladder, record, count))
    }
  }
}
