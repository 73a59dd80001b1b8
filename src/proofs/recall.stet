// Why a remembered score is right for any candidate that matches its key.
part of recall

// No two candidates of one kind have the same key.
proof fn entry_is_right(entry: Entry, scored: Candidate, goal: Goal) {
  require is_key_of(entry.rods, entry.rest, scored), identical(entry.score, goal.score(scored))

  claim entry.is_right(scored.linkage.knee_side, scored.turn, goal)
}
