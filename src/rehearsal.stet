// Works out the totals of a song's lineups in 16 keys at once, with a key in each vector lane. Each
// lane is a semitone lower than the one before. The totals are proved to be those of seats that the
// rules allow, and tested to be those of `Lineup.of`.
import ./bits { Block, holds }
import ./ledger { Ledger, full_ledger_is_allowed }
import ./line { lines_of, most_strain, are_lines, Line }
import ./lineup { are_called }
import ./pitch { Shift, max_shift }
import ./roll_call { who_sings }
import ./scene { Keys, Row, Scene, has_its_kinds_parts, due_if_choir_sings }
import ./songs { Song }
import ./stage { Member, Stage, has_section }
import ./strain { key_span }
import ./tally { Tally }

pub type Rehearsal { tally: Tally, pub readonly scene: ProofOnly<Scene> }
  claim @tally.adds_up(@scene)
  claim every lane in 0..key_span {
    every s: Size { @tally.ledger.is_seated(s, lane) == @scene.is_due(s, lane) }
  }

// Each kind that has a choice is in one group, whose kinds are all called for the same two parts.
spec fn are_pairs(pairs: [[Size]], called: [[Size]], kind_count: Int) -> Bool {
  0 <= kind_count <= called.size
    and (every kinds in pairs {
      kinds.size > 0 and every kind in kinds {
        kind < kind_count and called[kind].size == 2 and called.get(kinds[0]) == called[kind]
      }
    })
    and (every kind in 0..kind_count {
      called[kind].size < 2 or any kinds in pairs { kinds.has(kind) }
    })
    and every j in 0..pairs.size {
      every i in 0..j {
        every kind in pairs[i] { not pairs[j].has(kind) }
      }
    }
}

// Returns the kinds that have a choice, grouped by their two parts. Returns none if any has more
// than two, or if two groups have a part in common.
fn pairs_of(called: [List<Size>]) -> List<List<Size>>? {
  claim if result is some(pairs) { are_pairs(pairs, called, called.size) }

  var pairs = List<List<Size>>()
  for kind, parts in called {
    invariant are_pairs(pairs, called, kind)

    if parts.size < 2 { continue }
    if parts.size > 2 { return none }
    match pairs.find_where(kinds => called[kinds[0]].any(part => parts.has(part))) {
      some(at) if called[pairs[at][0]] == parts => pairs[at].push(kind)
      some(_) => return none
      none => pairs.push([kind])
    }
  }

  pairs
}

// The seats have gone to the sections that are due one and that `has_turn` picks.
spec fn seats_go_to(ledger: Ledger, scene: Scene, has_turn: fn(Size, Int) -> Bool) -> Bool {
  every lane in 0..key_span {
    every s: Size {
      ledger.is_seated(s, lane) == (scene.is_due(s, lane) and has_turn(s, lane))
    }
  }
}

spec fn kind_of(section: Int, scene: Scene) -> Int {
  scene.stage.roster.sections.get(section)?.kind else -1
}

spec fn part_count(section: Int, called: [[Size]], scene: Scene) -> Int {
  called.get(kind_of(section, scene))?.size else 0
}

spec fn is_set_for(stage: Stage, called: [[Size]], lines: [Line], scene: Scene) -> Bool {
  scene.stage == stage and are_lines(lines, scene) and are_called(called, scene.song, stage.roster)
}

// A list of all of some kinds' members has just the sections of those kinds.
proof fn lists_kinds(
  members: [Member],
  kinds: [Int],
  parts: [Size],
  called: [[Size]],
  scene: Scene,
) {
  require scene.stage.lists(members, kinds), are_called(called, scene.song, scene.stage.roster)
  require every kind in kinds { called.get(kind) == parts }
  claim every s: Size { has_section(members, s) == kinds.has(kind_of(s, scene)) }
  claim every member in members { scene.has_parts(member, parts) }
}

// A section that's due a seat has a part, and with only one, it has no choice.
proof fn due_has_parts(called: [[Size]], scene: Scene) {
  require are_called(called, scene.song, scene.stage.roster)
  claim every lane in 0..key_span {
    every s: Size {
      if scene.is_due(s, lane) {
        s < scene.stage.roster.sections.size
          and part_count(s, called, scene) >= if scene.has_choice(s, lane) { 2 } else { 1 }
      }
    }
  }
}

// Seats the sections that have no choice, and then the others from the largest down.
simd fn seat_one_by_one(
  edit tally: Tally,
  stage: Stage,
  called: [List<Size>],
  lines: [Line],
  scene: ProofOnly<Scene>,
) {
  proved require is_set_for(stage, called, lines, scene)
  proved require tally.adds_up(scene) and tally.ledger == Ledger.empty(scene)
  claim tally.adds_up(scene) and seats_go_to(tally.ledger, scene, (_, _) => true)

  for kind, parts in called {
    invariant seats_go_to(
      tally.ledger,
      scene,
      (s, lane) => 0 <= kind_of(s, scene) < kind and not scene.has_choice(s, lane),
    )

    proof lists_kinds(stage.kinds[kind].members, [kind], parts, called, scene)
    tally.seat_bound(stage.kinds[kind].members, parts, lines, scene)
  }

  proof due_has_parts(called, scene)
  for at, member in stage.members {
    invariant seats_go_to(
      tally.ledger,
      scene,
      (s, lane) => not scene.has_choice(s, lane) or has_section(stage.members[..at], s),
    )

    proof has_its_kinds_parts(scene, member, called)
    prove not has_section(stage.members[..at], member.section)
    tally.seat_free(member, called[stage.kind_of[at]], lines, scene)
  }
}

// Does the same more quickly, by seating the kinds that have one part, and then each pair's.
fn seat_in_pairs(
  edit tally: Tally,
  pairs: [List<Size>],
  stage: Stage,
  called: [List<Size>],
  lines: [Line],
  scene: ProofOnly<Scene>,
) {
  proved require is_set_for(stage, called, lines, scene) and are_pairs(pairs, called, called.size)
  proved require tally.adds_up(scene) and tally.ledger == Ledger.empty(scene)
  claim tally.adds_up(scene) and seats_go_to(tally.ledger, scene, (_, _) => true)

  proof due_has_parts(called, scene)
  for kind, parts in called {
    invariant seats_go_to(
      tally.ledger,
      scene,
      (s, _) => kind_of(s, scene) < kind and part_count(s, called, scene) == 1,
    )

    proof lists_kinds(stage.kinds[kind].members, [kind], parts, called, scene)
    if parts.size == 1 {
      tally.seat_bound(stage.kinds[kind].members, parts, lines, scene)
    }
  }

  for at, kinds in pairs {
    invariant tally.adds_up(scene)
    invariant seats_go_to(
      tally.ledger,
      scene,
      (s, _) => part_count(s, called, scene) == 1
        or any i in 0..at { pairs[i].has(kind_of(s, scene)) },
    )

    parts = called[kinds[0]]
    (a, b) = (parts[0], parts[1])
    prove parts == [a, b] and a != b
    if kinds is [kind] {
      proof lists_kinds(stage.kinds[kind].members, [kind], [a, b], called, scene)
      tally.divide(stage.kinds[kind].members, a, b, lines, scene)
    } else {
      members = stage.members_of(kinds)
      proof lists_kinds(members, kinds, [a, b], called, scene)
      tally.divide(members, a, b, lines, scene)
    }
  }
}

// `top` is the first lane's shift, and `called` has the parts that call for each kind. Returns
// none if a section might be given a score that's too large for a lane.
pub simd fn Rehearsal.of(
  song: Song,
  top: Shift,
  stage: Stage,
  called: [List<Size>],
  max_strain: Int,
) -> Rehearsal? {
  proved require top >= key_span - 1 - max_shift and are_called(called, song, stage.roster)
  claim if result is some(held) {
    held.scene == Scene { song, stage, top, max_strain, most: held.scene.most }
  }

  most = try most_strain(song, stage, max_strain, proof_only(top))
  spec scene = Scene { song, stage, top, max_strain, most }
  lines = lines_of(song, top, stage, called, most, proof_only(scene))
  sings = who_sings(stage, called, lines, proof_only(scene))
  var tally = Tally(song, sings, most, proof_only(scene))
  match pairs_of(called) {
    some(pairs) => seat_in_pairs(edit tally, pairs, stage, called, lines, proof_only(scene))
    none => seat_one_by_one(edit tally, stage, called, lines, proof_only(scene))
  }

  Rehearsal { tally, scene: proof_only(scene) }
}

// Returns false if a part is short and the seating might move a section to it. The lane's voices
// and strain may then not be the lineup's.
pub fn Rehearsal.is_settled(self, lane: Size) -> Bool {
  if not @tally.spare.any(spare => spare[lane] > 0) { return true }
  for part, spare in @tally.spare {
    if spare[lane] < 0 and (@tally.may_recruit[part] >> lane) & 1 != 0 { return false }
  }

  true
}

// The seats that a lane's totals are for.
pub spec fn Rehearsal.seats(self, lane: Int) -> [Size?] {
  opaque

  claim if 0 <= lane < key_span { @scene.in_lane(lane).allows(result) } by {
    full_ledger_is_allowed(@tally.ledger, lane, @scene)
  }

  @tally.ledger.in_lane(lane)
}

pub fn Rehearsal.voices(self, song: Song, lane: Size) -> List<Int> {
  require lane < key_span
  proved require song == @scene.song
  claim result.size == song.parts.size
  claim every part, voices in result {
    voices == @scene.in_lane(lane).singers_on(part, @seats(lane))
  }

  proof full_ledger_is_allowed(@tally.ledger, lane, @scene)
  proof unfold @seats(lane)
  List.filled_by(song.parts.size, part => song.parts[part].needs + @tally.spare[part][lane])
}

pub fn Rehearsal.strain(self, lane: Size) -> Int {
  require lane < key_span
  claim result == @scene.in_lane(lane).total_strain(@seats(lane))

  @tally.strain[lane]
}

// Returns the choirs that sing.
pub fn Rehearsal.choirs(self, lane: Size) -> List<Block> {
  require lane < key_span
  claim every choir: Size { holds(result, choir) == @scene.in_lane(lane).sings(choir) }

  roll_call.choirs_in(@tally.sings, lane)
}
