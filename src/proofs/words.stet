// Lemmas about applying a word's changes.
part of words

proof fn a_misfit_spells_nothing(parts: [Text], edits: [Edit], count: Int, more: Int) {
  require count <= more
  claim if changes.spelled_by(parts, edits, count) is none {
    changes.spelled_by(parts, edits, more) is none
  }
}

proof fn empty_runs_add_nothing(runs: [Run]) {
  claim letters_in(runs.filter(run => not run.letters.is_empty())) == letters_in(runs)
}

// An empty last part that's joined plainly can be left off.
proof fn a_plain_end_adds_nothing(parts: [Text], edits: [Edit], kept: Int, count: Int) {
  require parts.size == edits.size + 1, 0 <= kept <= edits.size, count <= kept + 1
  require kept == edits.size or edits[kept] == Edit {}
  decreases count
  claim changes.spelled_by(parts[..kept + 1], edits[..kept], count)
    == changes.spelled_by(parts, edits, count)

  if count > 0 { a_plain_end_adds_nothing(parts, edits, kept, count - 1) }
}
