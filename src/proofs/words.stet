// Lemmas about applying a word's changes.
part of words

proof fn a_misfit_spells_nothing(parts: [Text], edits: [Edit], count: Int, more: Int) {
  require count <= more
  claim if changes.spelled_by(parts, edits, count) is none {
    changes.spelled_by(parts, edits, more) is none
  }
}

proof fn empty_runs_add_nothing(runs: [Run]) {
  claim letters_in(runs.filter(run => not run.letters.is_empty())) == letters_in(runs)
}
