// Seats sections in 16 keys at once, and keeps the totals.
//
// The sums use `+%` only because a guard would take longer than the sum. The claims say that the
// totals are exact, so no wrap can spoil them.
import masks
import ./ledger { Ledger }
import ./line { Line, are_lines, choices }
import ./roll_call { is_roll_call }
import ./scene { Keys, Row, Scene, due_if_choir_sings, score_limit, zeros }
import ./songs { Song }
import ./stage { Member, are_distinct, has_section, max_singers }
import ./strain { key_span }

pub type Tally {
  // For each part, its voices less those that it needs.
  pub readonly spare: List<Row>,
  pub readonly strain: [Int; key_span] = [0; key_span],
  // For each choir, the keys that it sings in.
  pub readonly sings: List<Keys>,
  // For each part, the keys in which a section that took another might be moved to it.
  pub readonly may_recruit: List<Keys>,
  // How many scores can be added up in a Row.
  run: Size,
  pub readonly ledger: ProofOnly<Ledger>,
}

spec fn is_spare(spare: Row, part: Size, ledger: Ledger, scene: Scene) -> Bool {
  part < scene.song.parts.size and every lane in 0..key_span {
    spare[lane] == ledger.voices(part, lane, scene) - scene.song.parts[part].needs
  }
}

// The totals are the ledger's.
pub spec fn Tally.adds_up(self, scene: Scene) -> Bool {
  @ledger.is_valid(scene)
    and is_roll_call(@sings, scene)
    and @run * scene.most <= i32.max_value()
    and @spare.size == scene.song.parts.size
    and (every part in 0..@spare.size { is_spare(@spare[part], part, @ledger, scene) })
    and every lane in 0..key_span { @strain[lane] == @ledger.strain(lane, scene) }
}

// `most` is the most strain that a section may be given.
pub fn Tally.new(song: Song, take sings: List<Keys>, most: Size, scene: ProofOnly<Scene>) -> Tally {
  proved require scene.song == song and scene.most == most and is_roll_call(sings, scene)
  claim result.adds_up(scene) and result.ledger == Ledger.empty(scene)

  Tally {
    spare: song.parts.map(part => [-i32(part.needs); key_span]),
    sings,
    may_recruit: List.filled(song.parts.size, Keys(0)),
    run: Int(i32.max_value()) / (most + 1),
    ledger: proof_only(Ledger.empty(scene)),
  }
}

inline fn add_in(edit sums: Row, keys: Keys, amounts: Row) {
  claim every k in 0..key_span {
    if not has_bit(keys, k) {
      sums[k] == (old sums)[k]
    } else if i32.min_value() <= (old sums)[k] + amounts[k] <= i32.max_value() {
      sums[k] == (old sums)[k] + amounts[k]
    } else {
      true
    }
  }

  for k in 0..key_span {
    sums[k] = if (keys >> k) & 1 != 0 { sums[k] +% amounts[k] } else { sums[k] }
  }
}

inline fn add_wide(edit totals: [Int; key_span], sums: Row) {
  proved require every k in 0..key_span { 0 <= totals[k] <= max_singers * score_limit }
  claim every k in 0..key_span { totals[k] == (old totals)[k] + sums[k] }

  for k in 0..key_span { totals[k] = totals[k] +% Int(sums[k]) }
}

// The section is due a seat, and this is the only part that it can take.
pub spec fn is_bound(section: Int, part: Int, lane: Int, scene: Scene) -> Bool {
  scene.is_due(section, lane)
    and scene.can_take(section, part, lane)
    and not scene.has_choice(section, lane)
}

// Since `before`, seats have gone to the members that are bound to the part, and to nobody else.
spec fn has_bound(
  ledger: Ledger,
  before: Ledger,
  members: [Member],
  part: Int,
  scene: Scene,
) -> Bool {
  every lane in 0..key_span {
    every s: Size {
      ledger.is_seated(s, lane)
        == (before.is_seated(s, lane)
          or (has_section(members, s) and is_bound(s, part, lane, scene)))
    }
  }
}

// Returns the keys in which the member is bound to the part. `has_rivals` is false if that's the
// only one of the parts.
inline fn bound_keys(
  member: Member,
  part: Size,
  parts: [Size],
  has_rivals: Bool,
  sings: [Keys],
  lines: [Line],
  scene: ProofOnly<Scene>,
) -> Keys {
  proved require are_lines(lines, scene) and is_roll_call(sings, scene)
  proved require scene.has_parts(member, parts)
    and parts.has(part)
    and (has_rivals or parts.size == 1)
  claim every lane in 0..key_span {
    has_bit(result, lane) == is_bound(member.section, part, lane, scene)
  }

  proof due_if_choir_sings(scene, member, parts)
  if not has_rivals { return sings[member.choir] }
  sings[member.choir] & lines[part].keys_for(member) & ~choices(member, parts, lines, scene).1
}

// Seats a run of the members wherever they're bound to the part.
inline fn Tally.seat_run(
  edit self,
  members: [Member],
  part: Size,
  parts: [Size],
  has_rivals: Bool,
  lines: [Line],
  scene: ProofOnly<Scene>,
) {
  proved require @adds_up(scene) and are_lines(lines, scene) and members.size <= @run
  proved require parts.has(part) and (has_rivals or parts.size == 1)
  proved require are_ready(members, part, parts, @ledger, scene)
  claim @adds_up(scene)
    and @run == old @run
    and has_bound(@ledger, old @ledger, members, part, scene)

  line = lines[part]
  var spare = @spare[part], strain = zeros
  spec var ledger = @ledger
  for at, member in members {
    invariant ledger.is_valid(scene) and has_bound(ledger, @ledger, members[..at], part, scene)
    invariant is_spare(spare, part, ledger, scene)
    invariant every k in 0..key_span {
      @strain[k] + strain[k] == ledger.strain(k, scene) and 0 <= strain[k] <= at * scene.most
    }

    prove line.tells(member, part, scene)
    prove (at + 1) * scene.most <= i32.max_value()
    keys = bound_keys(member, part, parts, has_rivals, @sings, lines, scene)
    spec ledger = ledger.with_seat(member, part, keys, scene)
    add_in(edit spare, keys, [member.singers; key_span])
    add_in(edit strain, keys, line.scores(member.easy))
  }

  add_wide(edit @strain, strain)
  @spare[part] = spare
  @ledger = proof_only(ledger)
}

// The members are all called for the parts, and have no seat yet where they're bound to this one.
spec fn are_ready(
  members: [Member],
  part: Int,
  parts: [Size],
  ledger: Ledger,
  scene: Scene,
) -> Bool {
  are_distinct(members) and every member in members {
    scene.has_parts(member, parts) and every lane in 0..key_span {
      not (is_bound(member.section, part, lane, scene) and ledger.is_seated(member.section, lane))
    }
  }
}

// The members are all called for the parts, and have no seats yet.
pub spec fn are_waiting(members: [Member], parts: [Size], ledger: Ledger, scene: Scene) -> Bool {
  are_distinct(members) and every member in members {
    scene.has_parts(member, parts)
      and every lane in 0..key_span { not ledger.is_seated(member.section, lane) }
  }
}

simd fn Tally.seat_on(
  edit self,
  members: [Member],
  part: Size,
  parts: [Size],
  lines: [Line],
  scene: ProofOnly<Scene>,
) {
  proved require @adds_up(scene) and are_lines(lines, scene) and parts.has(part)
  proved require are_ready(members, part, parts, @ledger, scene)
  claim @adds_up(scene) and has_bound(@ledger, old @ledger, members, part, scene)

  var first: Size = 0
  while first < members.size {
    invariant has_bound(@ledger, old @ledger, members[..first], part, scene)

    end = min(first + @run, members.size)
    run = members[first..end]
    if parts.size == 1 {
      @seat_run(run, part, parts, has_rivals: false, lines, scene)
    } else {
      @seat_run(run, part, parts, has_rivals: true, lines, scene)
    }

    first = end
  }
}

proof fn split_members(members: [Member], first: Int, end: Int) {
  require 0 <= first <= end <= members.size, are_distinct(members)
  claim are_distinct(members[first..end])
  claim every member in members[first..end] { not has_section(members[..first], member.section) }
  claim every s: Size {
    has_section(members[..end], s)
      == (has_section(members[..first], s) or has_section(members[first..end], s))
  }
}

// Seats the members wherever they can take only one of the parts.
pub fn Tally.seat_bound(
  edit self,
  members: [Member],
  parts: [Size],
  lines: [Line],
  scene: ProofOnly<Scene>,
) {
  proved require @adds_up(scene)
    and are_lines(lines, scene)
    and are_waiting(members, parts, @ledger, scene)
  claim @adds_up(scene)
  claim every lane in 0..key_span {
    every s: Size {
      @ledger.is_seated(s, lane)
        == ((old @ledger).is_seated(s, lane)
          or (has_section(members, s) and scene.is_due(s, lane) and not scene.has_choice(s, lane)))
    }
  }

  for at, part in parts {
    invariant every lane in 0..key_span {
      every s: Size {
        @ledger.is_seated(s, lane)
          == ((old @ledger).is_seated(s, lane)
            or (has_section(members, s) and any i in 0..at { is_bound(s, parts[i], lane, scene) }))
      }
    }

    @seat_on(members, part, parts, lines, scene)
  }

  prove every member in members {
    every lane in 0..key_span {
      (any i in 0..parts.size { is_bound(member.section, parts[i], lane, scene) })
        == (scene.is_due(member.section, lane) and not scene.has_choice(member.section, lane))
    }
  } by {
    due_if_choir_sings(scene, member, parts)
  }
}

// For each of the keys, returns the part that the member can take that has the fewest voices to
// spare, and then the least strain. It also returns that strain.
inline fn thinnest_parts(
  member: Member,
  free: Keys,
  parts: [Size],
  spares: [Row],
  lines: [Line],
  scene: ProofOnly<Scene>,
) -> (Row, Row) {
  proved require are_lines(lines, scene) and scene.has_parts(member, parts)
  proved require every spare in spares {
    every k in 0..key_span { spare[k] < i32.max_value() }
  }

  proved require every k in 0..key_span {
    if has_bit(free, k) { scene.can_sing(member.section, k) }
  }

  claim every k in 0..key_span {
    if has_bit(free, k) {
      is_choice(member, result.0[k], result.1[k], k, scene)
    } else {
      result.1[k] == 0
    }
  }

  var fewest = [i32.max_value(); key_span], least = zeros, chosen = zeros
  for at, part in parts {
    invariant every k in 0..key_span {
      if has_bit(free, k) and any i in 0..at { scene.can_take(member.section, parts[i], k) } {
        is_choice(member, chosen[k], least[k], k, scene)
      } else {
        fewest[k] == i32.max_value() and least[k] == 0
      }
    }

    (spare, scores, label) = (spares[part], lines[part].scores(member.easy), i32(part))
    is_better = masks.bitmask_x16(
      k => (spare[k] < fewest[k]) | ((spare[k] == fewest[k]) & (scores[k] < least[k]))
    )
    keys = free & lines[part].keys_for(member) & is_better

    fewest = blend(keys, spare, fewest)
    least = blend(keys, scores, least)
    chosen = blend(keys, [label; key_span], chosen)
  }

  (chosen, least)
}

spec fn is_choice(member: Member, part: Int, strain: Int, lane: Int, scene: Scene) -> Bool {
  scene.can_take(member.section, part, lane)
    and strain == scene.strain(member.section, part, lane)
    and 0 <= strain < score_limit
}

inline fn blend(keys: Keys, inside: Row, outside: Row) -> Row {
  claim every k in 0..key_span {
    result[k] == if has_bit(keys, k) { inside[k] } else { outside[k] }
  }

  var row = zeros
  for k in 0..key_span {
    row[k] = if (keys >> k) & 1 != 0 { inside[k] } else { outside[k] }
  }

  row
}

// Seats a member wherever it has a choice.
pub inline fn Tally.seat_free(
  edit self,
  member: Member,
  parts: [Size],
  lines: [Line],
  scene: ProofOnly<Scene>,
) {
  proved require @adds_up(scene) and are_lines(lines, scene) and scene.has_parts(member, parts)
  proved require every lane in 0..key_span {
    not (scene.has_choice(member.section, lane) and @ledger.is_seated(member.section, lane))
  }

  claim @adds_up(scene)
  claim every lane in 0..key_span {
    every s: Size {
      @ledger.is_seated(s, lane)
        == ((old @ledger).is_seated(s, lane)
          or (s == member.section and scene.is_due(s, lane) and scene.has_choice(s, lane)))
    }
  }

  proof due_if_choir_sings(scene, member, parts)
  free = @sings[member.choir] & choices(member, parts, lines, scene).1
  prove every k in 0..key_span {
    has_bit(free, k) == (scene.is_due(member.section, k) and scene.has_choice(member.section, k))
  }

  if free == 0 { return }

  (chosen, least) = thinnest_parts(member, free, parts, @spare, lines, scene)
  spec var ledger = @ledger
  for at, part in parts {
    invariant ledger.is_valid(scene) and @spare.size == scene.song.parts.size
    invariant every p in 0..@spare.size { is_spare(@spare[p], p, ledger, scene) }
    invariant every k in 0..key_span {
      ledger.strain(k, scene)
        == @strain[k]
          + if has_bit(free, k) and any i in 0..at { parts[i] == chosen[k] } { least[k] } else { 0 }
    }

    invariant every k in 0..key_span {
      every s: Size {
        ledger.is_seated(s, k)
          == (@ledger.is_seated(s, k)
            or (s == member.section
              and has_bit(free, k)
              and any i in 0..at { parts[i] == chosen[k] }))
      }
    }

    label = i32(part)
    keys = free & masks.bitmask_x16(k => chosen[k] == label)
    prove every k in 0..key_span { has_bit(keys, k) == (has_bit(free, k) and chosen[k] == part) }
    spec ledger = ledger.with_seat(member, part, keys, scene)
    add_in(edit @spare[part], keys, [member.singers; key_span])
    @may_recruit[part] |= free & lines[part].keys_for(member) & ~keys
  }

  add_wide(edit @strain, least)
  @ledger = proof_only(ledger)
}

// The keys in which a member can take each of two parts, and its choir sings.
data Options { first: Keys, second: Keys }

spec fn Options.are_for(self, member: Member, a: Int, b: Int, scene: Scene) -> Bool {
  every lane in 0..key_span {
    has_bit(@first, lane)
        == (scene.is_due(member.section, lane) and scene.can_take(member.section, a, lane))
      and has_bit(@second, lane)
        == (scene.is_due(member.section, lane) and scene.can_take(member.section, b, lane))
      and scene.is_due(member.section, lane) == (has_bit(@first, lane) or has_bit(@second, lane))
  }
}

inline fn Options.of(
  member: Member,
  sings: Keys,
  a: Size,
  b: Size,
  first: Line,
  second: Line,
  scene: ProofOnly<Scene>,
) -> Options {
  proved require scene.has_parts(member, [a, b])
    and first.is_for(a, scene)
    and second.is_for(b, scene)
  proved require every lane in 0..key_span {
    has_bit(sings, lane) == scene.sings(member.choir, lane)
  }

  claim result.are_for(member, a, b, scene)

  proof due_if_choir_sings(scene, member, [a, b])
  prove first.tells(member, a, scene) and second.tells(member, b, scene)
  Options { first: sings & first.keys_for(member), second: sings & second.keys_for(member) }
}

// Sends a member to just one of its options in each key. `lead` is how many more voices the first
// part will have to spare than the second. It only steers the choice, so no claim is about it.
inline fn Options.choose(
  self,
  singers: i32,
  on_first: Row,
  on_second: Row,
  edit lead: Row,
) -> Options {
  claim every k in 0..key_span {
    (has_bit(result.first, k) or has_bit(result.second, k))
        == (has_bit(@first, k) or has_bit(@second, k))
      and not (has_bit(result.first, k) and has_bit(result.second, k))
      and (if has_bit(result.first, k) { has_bit(@first, k) })
      and (if has_bit(result.second, k) { has_bit(@second, k) })
  }

  free_singers = blend(@first & @second, [singers; key_span], zeros)

  // If the second part is the easier, a lead of 0 is enough to send the member there.
  var bar = zeros
  for k in 0..key_span { bar[k] = (on_second[k] -% on_first[k]) >> 31 }
  is_ahead = masks.bitmask_x16(k => lead[k] > bar[k])

  // The next member waits for this, and without AVX-512 it's quicker to compare than to use the
  // mask.
  for k in 0..key_span {
    lead[k] = if lead[k] > bar[k] { lead[k] -% free_singers[k] } else { lead[k] +% free_singers[k] }
  }

  second = @second & (is_ahead | ~@first)
  Options { first: @first & ~second, second }
}

// Since `before`, seats have gone to the members that are due one, and to nobody else.
pub spec fn has_seated(ledger: Ledger, before: Ledger, members: [Member], scene: Scene) -> Bool {
  every lane in 0..key_span {
    every s: Size {
      ledger.is_seated(s, lane)
        == (before.is_seated(s, lane) or (has_section(members, s) and scene.is_due(s, lane)))
    }
  }
}

inline fn Tally.divide_run(
  edit self,
  members: [Member],
  options: [Options],
  a: Size,
  b: Size,
  lines: [Line],
  edit lead: Row,
  scene: ProofOnly<Scene>,
) {
  require options.size == members.size
  proved require @adds_up(scene) and are_lines(lines, scene) and members.size <= @run and a != b
  proved require are_waiting(members, [a, b], @ledger, scene)
  proved require every at, member in members { options[at].are_for(member, a, b, scene) }
  claim @adds_up(scene) and has_seated(@ledger, old @ledger, members, scene)

  (first, second) = (lines[a], lines[b])
  var spare_a = @spare[a], spare_b = @spare[b], strain = zeros
  spec var ledger = @ledger
  for at, member in members {
    invariant ledger.is_valid(scene) and has_seated(ledger, @ledger, members[..at], scene)
    invariant is_spare(spare_a, a, ledger, scene) and is_spare(spare_b, b, ledger, scene)
    invariant every p in 0..@spare.size {
      p == a or p == b or is_spare(@spare[p], p, ledger, scene)
    }

    invariant every k in 0..key_span {
      @strain[k] + strain[k] == ledger.strain(k, scene) and 0 <= strain[k] <= at * scene.most
    }

    prove not has_section(members[..at], member.section)
    prove first.tells(member, a, scene) and second.tells(member, b, scene)
    prove (at + 1) * scene.most <= i32.max_value()
    (on_first, on_second) = (first.scores(member.easy), second.scores(member.easy))
    keys = options[at].choose(member.singers, on_first, on_second, edit lead)
    spec ledger = ledger.with_seat(member, a, keys.first, scene)
    spec ledger = ledger.with_seat(member, b, keys.second, scene)
    add_in(edit spare_a, keys.first, [member.singers; key_span])
    add_in(edit spare_b, keys.second, [member.singers; key_span])
    add_in(edit strain, keys.first, on_first)
    add_in(edit strain, keys.second, on_second)
  }

  add_wide(edit @strain, strain)
  (@spare[a], @spare[b]) = (spare_a, spare_b)
  @ledger = proof_only(ledger)
}

// Does what `seat_bound` and then `seat_free` do, for members that are all called for the same two
// parts. Any other sections have to be on those parts already.
pub simd fn Tally.divide(
  edit self,
  members: [Member],
  a: Size,
  b: Size,
  lines: [Line],
  scene: ProofOnly<Scene>,
) {
  proved require @adds_up(scene) and are_lines(lines, scene) and a != b
  proved require are_waiting(members, [a, b], @ledger, scene)
  claim @adds_up(scene) and has_seated(@ledger, old @ledger, members, scene)

  (first, second) = (lines[a], lines[b])
  var options = List.filled(members.size, Options { first: 0, second: 0 })
  var bound_first = copy @spare[a], bound_second = copy @spare[b]
  for at, member in members {
    invariant every done in 0..at { options[done].are_for(members[done], a, b, scene) }

    sings = @sings[member.choir]
    keys = Options.of(member, sings, a, b, first, second, scene)
    add_in(edit bound_first, sings ^ keys.second, [member.singers; key_span])
    add_in(edit bound_second, sings ^ keys.first, [member.singers; key_span])
    options[at] = keys
  }

  var lead = zeros, start: Size = 0
  for k in 0..key_span { lead[k] = bound_first[k] -% bound_second[k] }
  while start < members.size {
    invariant has_seated(@ledger, old @ledger, members[..start], scene)

    end = min(start + @run, members.size)
    proof split_members(members, start, end)
    @divide_run(members[start..end], options[start..end], a, b, lines, edit lead, scene)
    start = end
  }

  (on_a, on_b) = (@spare[a], @spare[b])
  @may_recruit[a] |= masks.bitmask_x16(k => on_b[k] > max(bound_second[k], 0))
  @may_recruit[b] |= masks.bitmask_x16(k => on_a[k] > max(bound_first[k], 0))
}
