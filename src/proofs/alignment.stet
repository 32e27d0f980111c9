// Why the edits that the search finds spell the word.
//
// Each edit is made of all that lies between the letters kept from two parts, so nothing is left
// out.
part of alignment

spec fn fill_gaps(edits: [Edit], kept: [Kept], parts: [Text], spelling: Str) -> Bool {
  are_all_kept(kept, parts, spelling)
    and edits.size == parts.size - 1
    and every at in 0..edits.size {
      edits[at].cut_before.bytes == parts[at].bytes[kept[at].end..]
        and edits[at].added.bytes
          == spelling.bytes[kept[at].spelled_end..kept[at + 1].spelled_start]
        and edits[at].cut_after.bytes == parts[at + 1].bytes[..kept[at + 1].start]
    }
}

// The parts up to `last` spell the word as far as the letters kept from the next one.
proof fn gaps_spell(parts: [Text], spelling: Str, kept: [Kept], edits: [Edit], last: Int) {
  require fill_gaps(edits, kept, parts, spelling), 0 <= last < parts.size
  decreases last
  claim changes.spelled_by(parts, edits, last + 1)
    == spelling.bytes[
      ..if last < edits.size { kept[last + 1].spelled_start } else { spelling.size }
    ]

  if last > 0 { gaps_spell(parts, spelling, kept, edits, last - 1) }
}
