// Shares out a song's sections among its parts, where a section may be able to take several.
import graph { Graph }
import ./input { Singers }
import ./tight_fit { Mover }

pub data Choice { part: Size, strain: Int }

// A section, and where its choices are in the list that all the candidates share.
pub data Candidate { section: Size, singers: Singers, first: Size, end: Size } where first < end

type Seating {
  candidates: [Candidate],
  choices: [Choice],
  part_of: List<Size>,
  // The voices on each part, less what it needs.
  spare: List<Int>,
}

fn Seating.choices_of(self, at: Size) -> [Choice] {
  @choices[@candidates[at].first..@candidates[at].end]
}

// The part is one of the candidate's choices.
pub spec fn Candidate.offers(self, part: Int, choices: [Choice]) -> Bool {
  @end <= choices.size and any at in @first..@end { choices[at].part == part }
}

spec fn Seating.is_seated(self, at: Int) -> Bool {
  0 <= at < @candidates.size
    and at < @part_of.size
    and @candidates[at].offers(@part_of[at], @choices)
}

// Whoever had one of their choices still does.
spec fn Seating.follows(self, before: Seating) -> Bool {
  @candidates == before.candidates
    and @choices == before.choices
    and @part_of.size == before.part_of.size
    and every at in 0..@candidates.size {
      if before.is_seated(at) { @is_seated(at) }
    }
}

fn Seating.seat_on_thinnest_part(edit self, at: Size) {
  claim @follows(old self) and @is_seated(at)

  choice = @choices_of(at).min_by(choice => (@spare[choice.part], choice.strain))
    else panic("a candidate has a choice")
  part = choice.part
  @part_of[at] = part
  @spare[part] += @candidates[at].singers
}

fn Seating.move(edit self, at: Size, part: Size) {
  @spare[@part_of[at]] -= @candidates[at].singers
  @spare[part] += @candidates[at].singers
  @part_of[at] = part
}

// Tries to move a section of at least this size to the part. If that would leave its old part
// short, another section has to replace it there first. This is an augmenting path, as in bipartite
// matching, so if each part needs just one section, it succeeds whenever there's a way.
fn Seating.recruit(edit self, part: Size, at_least: Int, edit visited: [Bool]) -> Bool {
  claim @follows(old self)

  visited[part] = true
  for at in 0..@candidates.size {
    (singers, from) = (@candidates[at].singers, @part_of[at])
    if visited[from] or singers < at_least { continue }
    if not @choices_of(at).any(choice => choice.part == part) { continue }

    missed = singers - max(@spare[from], 0)
    if missed <= 0 or @recruit(from, missed, edit visited) {
      @move(at, part)
      return true
    }
  }

  false
}

// Moves each section that can be spared one step closer to a part that's short, and returns false
// if none can. A part is one step further than another if it has a section that could go there.
// Those distances never shrink, so this can't go round in circles.
fn Seating.draw_toward(edit self, short: Size) -> Bool {
  claim @follows(old self)

  var distance = List<Int?>.filled(@spare.size, none), has_moved = false, is_last = false, step = 0
  distance[short] = 0
  while not is_last {
    is_last = true
    for at in 0..@candidates.size {
      (singers, from) = (@candidates[at].singers, @part_of[at])
      if (distance[from] else step + 1) <= step { continue }
      closer = @choices_of(at).first_where(choice => distance[choice.part] == step) else continue
      (distance[from], is_last) = (step + 1, false)
      if @spare[from] >= singers and @spare[short] < 0 {
        @move(at, closer.part)
        has_moved = true
      }
    }

    step += 1
  }

  has_moved
}

// Fills the parts that `recruit` couldn't, by letting several sections make up for one. It only
// gets stuck if no part that could help has a section's worth to spare. So it succeeds whenever
// some way leaves each part with one less than the largest section to spare.
fn Seating.fill_in_steps(edit self) {
  claim @follows(old self)

  for part in 0..@spare.size {
    while @spare[part] < 0 {
      if not @draw_toward(part) { break }
    }
  }
}

// Gives each part a label, which it shares with the parts that it competes with for sections, even
// by way of others.
fn Seating.group_parts(self) -> List<u32> {
  var links = List<(Int, Int)>()
  for at in 0..@candidates.size {
    choices = @choices_of(at)
    for choice in choices[1..] { links.push((choices[0].part, choice.part)) }
  }

  rivals = Graph.from_edges(@spare.size, links) else panic("each choice is one of the parts")
  rivals.connected_components().labels
}

type Outcome = met | impossible | in_doubt

// Seats again, by a search, each group of parts that still has a short one. `flexible` has the
// candidates that have a choice, from the largest down.
fn Seating.fill_by_search(edit self, flexible: [Size]) -> Outcome {
  claim @follows(old self)

  if @spare.all(spare => spare >= 0) { return :met }
  group_of = @group_parts()
  var outcome = Outcome.met
  for group in 0..@spare.size {
    var spare =
      List.filled_by(@spare.size, part => if group_of[part] == group { @spare[part] } else { 0 })
    if spare.all(voices => voices >= 0) { continue }

    members = flexible.filter(at => group_of[@part_of[at]] == group)
    for at in members { spare[@part_of[at]] -= @candidates[at].singers }
    movers = members.map(at => Mover { singers: @candidates[at].singers, choices: @choices_of(at) })
    match tight_fit.find(movers, spare) {
      :found(picks) => for turn, at in members { @move(at, @choices_of(at)[picks[turn]].part) }
      :impossible => return :impossible
      :gave_up => outcome = :in_doubt
    }
  }

  outcome
}

// `is_in_doubt` means that a part is short, but that other seats might have met every need.
pub data Seats { parts: List<Size>, is_in_doubt: Bool = false }

// Returns a part for each candidate, from among its choices. `needs` has each part's fewest voices.
pub fn seat(candidates: [Candidate], choices: [Choice], needs: [Singers]) -> Seats {
  claim result.parts.size == candidates.size
  claim every at, candidate in candidates { candidate.offers(result.parts[at], choices) }

  var seating = Seating {
    candidates,
    choices,
    part_of: List.filled(candidates.size, Size(0)),
    spare: needs.map(singers => -singers),
  }

  // Sections with a choice go last, and largest first, so that they can even out the parts.
  var flexible = List<Size>()
  for at, candidate in candidates {
    if candidate.end - candidate.first > 1 {
      flexible.push(at)
    } else {
      seating.seat_on_thinnest_part(at)
    }
  }

  flexible.sort_by_int(at => -candidates[at].singers)
  for turn, at in flexible {
    invariant every c in 0..candidates.size { seating.is_seated(c) or flexible[turn..].has(c) }

    seating.seat_on_thinnest_part(at)
  }

  spec seated = seating
  for part in 0..needs.size {
    invariant seating.follows(seated)

    while seating.spare[part] < 0 {
      var visited = List.filled(needs.size, false)
      if not seating.recruit(part, 1, edit visited) { break }
    }
  }

  if seating.spare.all(spare => spare >= 0) { return Seats { parts: seating.part_of } }

  // A key that still can't be sung keeps the seats that it had.
  var trial = copy seating
  trial.fill_in_steps()
  match trial.fill_by_search(flexible) {
    :met => Seats { parts: trial.part_of }
    :impossible => Seats { parts: seating.part_of }
    :in_doubt => Seats { parts: seating.part_of, is_in_doubt: true }
  }
}
