// Looks for the program of the greatest merit.
import ./draft { Draft, Problem }

// Tries every way to add entries from before `end`. Going from the first entry keeps the recursion
// shallow, since a depth of n is only reached after 2^(n - 1) programs.
fn try_all(problem: Problem, end: Size, edit draft: Draft, edit best: Draft) {
  if draft.merit > best.merit { best = copy draft }
  for at in 0..end {
    entry = problem.entries[at]
    if not draft.has_room_for(entry) { continue }
    draft.add(problem, at)
    try_all(problem, at, edit draft, edit best)
    draft.remove(problem, entry.song)
  }
}

pub fn best_of_all(problem: Problem) -> Draft {
  var draft = Draft.empty(problem), best = Draft.empty(problem)
  try_all(problem, problem.entries.size, edit draft, edit best)
  best
}
