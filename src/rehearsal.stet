// Works out the totals of a song's lineups in 16 keys at once, with a key in each vector lane. Each
// lane is a semitone lower than the one before. The totals are those of `Lineup.of`.
import masks
import ./bits { Block, block_bits }
import ./line { Line, lines_of, most_strain }
import ./roll_call { who_sings }
import ./lineup { are_called }
import ./pitch { Shift, max_shift }
import ./scene { Keys, Row, Scene, zeros }
import ./songs { Song }
import ./stage { Member, Stage }
import ./strain { key_span }

inline fn add_in(edit sums: Row, keys: Keys, amounts: Row) {
  for k in 0..key_span {
    sums[k] = if (keys >> k) & 1 != 0 { sums[k] +% amounts[k] } else { sums[k] }
  }
}

pub type Rehearsal {
  // For each part, its voices less those that it needs.
  pub readonly spare: List<Row>,
  pub readonly strain: [Int; key_span] = [0; key_span],
  // For each choir, the keys that it sings in. This is filled out to a whole word of choirs.
  sings: List<Keys>,
  // For each part, the keys in which a section that took another might be moved to it.
  may_recruit: List<Keys>,
  // How many scores can be added up in a Row.
  run: Size,
}

inline fn Rehearsal.add_strain(edit self, sums: Row) {
  for k in 0..key_span { @strain[k] = @strain[k] +% Int(sums[k]) }
}

// Returns the keys in which the member can take any of the parts, and those with more than one.
inline fn choices(member: Member, parts: [Size], lines: [Line]) -> (Keys, Keys) {
  var once: Keys = 0, twice: Keys = 0
  for part in parts {
    keys = lines[part].keys_for(member)
    (once, twice) = (once | keys, twice | (once & keys))
  }

  (once, twice)
}

// Puts each member on the part, in the keys that it sings in and that `keys_of` gives.
inline fn Rehearsal.seat(
  edit self,
  members: [Member],
  part: Size,
  line: Line,
  keys_of: fn(Member) -> Keys,
) {
  var spare = @spare[part]
  for run in members.chunks(@run) {
    var strain = zeros
    for member in run {
      keys = @sings[member.choir] & keys_of(member)
      add_in(edit spare, keys, [member.singers; key_span])
      add_in(edit strain, keys, line.scores(member.easy))
    }

    @add_strain(strain)
  }

  @spare[part] = spare
}

// Seats the members wherever they can take only one of the parts.
simd fn Rehearsal.seat_bound(edit self, members: [Member], parts: [Size], lines: [Line]) {
  for part in parts {
    line = lines[part]
    if parts.size == 1 {
      @seat(members, part, line, _ => Keys.max_value())
    } else {
      @seat(members, part, line, member => line.keys_for(member) & ~choices(member, parts, lines).1)
    }
  }
}

// Seats a member wherever it has a choice, on the part that has the fewest voices to spare, and
// then the least strain.
inline fn Rehearsal.seat_free(edit self, member: Member, parts: [Size], lines: [Line]) {
  free = @sings[member.choir] & choices(member, parts, lines).1
  if free == 0 { return }

  var fewest = [i32.max_value(); key_span], least = zeros, chosen = zeros
  for part in parts {
    (spare, scores, label) = (@spare[part], lines[part].scores(member.easy), i32(part))
    keys = free
      & lines[part].keys_for(member)
      & masks.bitmask_x16(
        k => (spare[k] < fewest[k]) | ((spare[k] == fewest[k]) & (scores[k] < least[k]))
      )
    for k in 0..key_span {
      is_better = (keys >> k) & 1 != 0
      fewest[k] = if is_better { spare[k] } else { fewest[k] }
      least[k] = if is_better { scores[k] } else { least[k] }
      chosen[k] = if is_better { label } else { chosen[k] }
    }
  }

  for part in parts {
    label = i32(part)
    keys = free & masks.bitmask_x16(k => chosen[k] == label)
    add_in(edit @spare[part], keys, [member.singers; key_span])
    @may_recruit[part] |= free & lines[part].keys_for(member) & ~keys
  }

  @add_strain(least)
}

// The keys in which a member can take each of two parts, and its choir sings.
data Options { first: Keys, second: Keys }

// Does what `seat_bound` and then `seat_free` do, for members that are all called for the same two
// parts. Any other sections have to be on those parts already.
simd fn Rehearsal.divide(edit self, members: [Member], a: Size, b: Size, lines: [Line]) {
  (first, second) = (lines[a], lines[b])
  var options = List.filled(members.size, Options { first: 0, second: 0 })
  var bound_first = copy @spare[a], bound_second = copy @spare[b]
  for at, member in members {
    sings = @sings[member.choir]
    keys = Options {
      first: sings & first.keys_for(member),
      second: sings & second.keys_for(member),
    }

    add_in(edit bound_first, sings ^ keys.second, [member.singers; key_span])
    add_in(edit bound_second, sings ^ keys.first, [member.singers; key_span])
    options[at] = keys
  }

  // The lead is how many more voices the first part has to spare than the second.
  var lead = zeros, free_singers = zeros
  for k in 0..key_span { lead[k] = bound_first[k] -% bound_second[k] }
  for run in 0..members.size.ceil_div(@run) {
    var strain = zeros
    for at in run * @run..min((run + 1) * @run, members.size) {
      (member, keys) = (members[at], options[at])
      (on_first, on_second) = (first.scores(member.easy), second.scores(member.easy))
      var singers = zeros, scores = zeros
      add_in(edit singers, keys.first & keys.second, [member.singers; key_span])

      // If the second part is the easier, a lead of 0 is enough to send the member there.
      is_ahead = masks.bitmask_x16(k => lead[k] > (on_second[k] -% on_first[k]) >> 31)
      takes_second = (is_ahead & keys.second) | ~keys.first
      for k in 0..key_span {
        lead[k] = if (is_ahead >> k) & 1 != 0 {
          lead[k] -% singers[k]
        } else {
          lead[k] +% singers[k]
        }

        scores[k] = if (takes_second >> k) & 1 != 0 { on_second[k] } else { on_first[k] }
        free_singers[k] = free_singers[k] +% singers[k]
      }

      add_in(edit strain, keys.first | keys.second, scores)
    }

    @add_strain(strain)
  }

  for k in 0..key_span {
    total = Int(bound_first[k]) + bound_second[k] + free_singers[k]
    (on_a, on_b) = (i32((total + lead[k]) / 2), i32((total - lead[k]) / 2))
    (@spare[a][k], @spare[b][k]) = (on_a, on_b)
    @may_recruit[a] |= u16(Int(on_b > max(bound_second[k], 0))) << k
    @may_recruit[b] |= u16(Int(on_a > max(bound_first[k], 0))) << k
  }
}

// Returns the voices that have a choice, grouped by their two parts. Returns none if any has more
// than two, or if two groups have a part in common.
fn pairs_of(called: [List<Size>]) -> List<List<Size>>? {
  var pairs = List<List<Size>>()
  for voice, parts in called {
    if parts.size < 2 { continue }
    if parts.size > 2 { return none }
    match pairs.find_where(voices => called[voices[0]].any(part => parts.has(part))) {
      some(at) if called[pairs[at][0]] == parts => pairs[at].push(voice)
      some(_) => return none
      none => pairs.push([voice])
    }
  }

  pairs
}

simd fn Rehearsal.seat_all(edit self, stage: Stage, called: [List<Size>], lines: [Line]) {
  found = pairs_of(called)
  for voice, parts in called {
    if parts.size == 1 or found is none { @seat_bound(stage.voices[voice].members, parts, lines) }
  }

  pairs = found else {
    for at, member in stage.members { @seat_free(member, called[stage.voice_of[at]], lines) }
    return
  }

  for voices in pairs {
    parts = called[voices[0]]
    if voices is [voice] {
      @divide(stage.voices[voice].members, parts[0], parts[1], lines)
    } else {
      @divide(stage.members_of(voices), parts[0], parts[1], lines)
    }
  }
}

// `top` is the first lane's shift, and `called` has the parts that call for each voice. Returns
// none if a section might be given a score that's too large for a lane.
pub simd fn Rehearsal.of(
  song: Song,
  top: Shift,
  stage: Stage,
  called: [List<Size>],
  max_strain: Int,
) -> Rehearsal? {
  proved require top >= key_span - 1 - max_shift and are_called(called, song, stage.roster)

  most = try most_strain(song, stage, max_strain, proof_only(top))
  spec scene = Scene { song, stage, top, max_strain, most }
  lines = lines_of(song, top, stage, called, most, proof_only(scene))
  var rehearsal = Rehearsal {
    spare: song.parts.map(part => [-i32(part.needs); key_span]),
    sings: who_sings(stage, called, lines, proof_only(scene)),
    may_recruit: List.filled(song.parts.size, Keys(0)),
    run: Int(i32.max_value()) / (most + 1),
  }

  rehearsal.seat_all(stage, called, lines)
  rehearsal
}

// Returns false if a part is short and the seating might move a section to it. The lane's voices
// and strain may then not be the lineup's.
pub fn Rehearsal.is_settled(self, lane: Size) -> Bool {
  if not @spare.any(spare => spare[lane] > 0) { return true }
  for part, spare in @spare {
    if spare[lane] < 0 and (@may_recruit[part] >> lane) & 1 != 0 { return false }
  }

  true
}

// Returns the choirs that sing.
pub fn Rehearsal.choirs(self, lane: Size) -> List<Block> { roll_call.choirs_in(@sings, lane) }
