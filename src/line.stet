// One part in 16 keys, as tables that say in which keys a section can take it, and at what strain.
import masks
import ./pitch { Shift, max_shift, pitch_count }
import ./rules { is_sung_by }
import ./lineup { are_called }
import ./scene { Keys, Row, Scene, score_limit, zeros }
import ./songs { Song }
import ./stage { Band, Member, Stage }
import ./strain { Curve, key_span, table_size }

pub type Line {
  // A curve's tables, but with one more than the most strain that's allowed for anything greater.
  below: [i32; table_size] = [0; table_size],
  above: [i32; table_size] = [0; table_size],
  // The keys in which the part stays at or above each pitch, and at or below it.
  stays_above: [Keys; pitch_count] = [0; pitch_count],
  stays_below: [Keys; pitch_count] = [0; pitch_count],
  // The keys in which the strain is allowed, for each band of the kinds that the part calls for.
  bearable: List<Keys>,
}

pub spec fn Line.score(self, easy: Band, lane: Int) -> Int {
  require 0 <= lane < key_span

  @below[easy.low + lane] + @above[easy.high + lane]
}

pub spec fn Line.allows(self, member: Member, lane: Int) -> Bool {
  member.band < @bearable.size
    and has_bit(@bearable[member.band], lane)
    and has_bit(@stays_above[member.lowest], lane)
    and has_bit(@stays_below[member.highest], lane)
}

spec fn Line.has_curve(self, curve: Curve, most: Int) -> Bool {
  (every at in 0..table_size {
    @below[at] == min(curve.below[at], most + 1)
      and @above[at] == min(curve.above[at], most + 1)
      and min(@below[at], @above[at]) >= 0
  })
    and every at in 0..pitch_count {
      every lane in 0..key_span {
        has_bit(@stays_above[at], lane) == (at <= curve.lowest - lane)
          and has_bit(@stays_below[at], lane) == (curve.highest - lane <= at)
      }
    }
}

spec fn Line.bears(self, band: Int, stage: Stage, most: Int) -> Bool {
  0 <= band < min(@bearable.size, stage.bands.size) and every lane in 0..key_span {
    has_bit(@bearable[band], lane) == (@score(stage.bands[band], lane) <= most)
  }
}

// For any section that the part names, the tables say what the rules do.
pub spec fn Line.is_for(self, part: Int, scene: Scene) -> Bool {
  opaque

  every member: Member {
    if scene.knows(member) and scene.is_named(member.section, part) { @tells(member, part, scene) }
  }
}

pub spec fn Line.tells(self, member: Member, part: Int, scene: Scene) -> Bool {
  every lane in 0..key_span { @tells_in(lane, member, part, scene) }
}

pub spec fn Line.tells_in(self, lane: Int, member: Member, part: Int, scene: Scene) -> Bool {
  require 0 <= lane < key_span

  @allows(member, lane) == scene.can_take(member.section, part, lane)
    and if scene.can_take(member.section, part, lane) {
      @score(member.easy, lane) == scene.strain(member.section, part, lane)
        and 0 <= @score(member.easy, lane) <= scene.most
    }
}

pub proof fn line_tells(line: Line, part: Int, member: Member, scene: Scene) {
  about line.is_for(part, scene), scene.knows(member)
  claim if line.is_for(part, scene)
      and scene.knows(member)
      and scene.is_named(member.section, part) {
    line.tells(member, part, scene)
  }
}

pub spec fn are_lines(lines: [Line], scene: Scene) -> Bool {
  0 <= scene.most < score_limit
    and lines.size == scene.song.parts.size
    and every part, line in lines { line.is_for(part, scene) }
}

// Returns the first `count` lanes.
inline fn first_keys(count: i32) -> Keys {
  claim every lane in 0..key_span { has_bit(result, lane) == (lane < count) }

  u16.wrap((u32(1) << Int(count.clamp(0, key_span))) - 1)
}

inline fn Line.load(edit self, curve: Curve, most: Int) {
  require 0 <= most < score_limit
  proved require every at in 0..table_size { curve.below[at] >= 0 and curve.above[at] >= 0 }
  claim @has_curve(curve, most)

  for at in 0..table_size { @below[at] = i32.wrap(min(curve.below[at], most + 1)) }
  for at in 0..table_size { @above[at] = i32.wrap(min(curve.above[at], most + 1)) }
  (lowest, highest) = (i32(i16(curve.lowest)), i32(i16(curve.highest)))
  for at in 0..pitch_count { @stays_above[at] = first_keys(lowest - i32(at) + 1) }
  for at in 0..pitch_count { @stays_below[at] = ~first_keys(highest - i32(at)) }
}

pub inline fn Line.scores(self, easy: Band) -> Row {
  claim every lane in 0..key_span {
    if 0 <= @score(easy, lane) <= 2 * score_limit { result[lane] == @score(easy, lane) }
  }

  var scores = zeros
  for k in 0..key_span {
    scores[k] = @below[Int(easy.low) + k] +% @above[Int(easy.high) + k]
  }

  scores
}

// Returns the keys in which the member can take the part.
pub inline fn Line.keys_for(self, member: Member) -> Keys {
  claim every lane in 0..key_span { has_bit(result, lane) == @allows(member, lane) }

  @bearable[member.band] & @stays_above[member.lowest] & @stays_below[member.highest]
}

// Returns the keys in which the member can take any of the parts, and those with more than one.
pub inline fn choices(
  member: Member,
  parts: [Size],
  lines: [Line],
  scene: ProofOnly<Scene>,
) -> (Keys, Keys) {
  proved require are_lines(lines, scene) and scene.has_parts(member, parts)
  claim every lane in 0..key_span {
    has_bit(result.0, lane) == scene.can_sing(member.section, lane)
  }

  claim every lane in 0..key_span {
    has_bit(result.1, lane) == scene.has_choice(member.section, lane)
  }

  var once: Keys = 0, twice: Keys = 0
  for at, part in parts {
    invariant every lane in 0..key_span {
      has_bit(once, lane) == any i in 0..at { scene.can_take(member.section, parts[i], lane) }
    }

    invariant every lane in 0..key_span {
      has_bit(twice, lane) == any j in 0..at {
        any i in 0..j {
          scene.can_take(member.section, parts[i], lane)
            and scene.can_take(member.section, parts[j], lane)
        }
      }
    }

    keys = lines[part].keys_for(member)

    (once, twice) = (once | keys, twice | (once & keys))
  }

  (once, twice)
}

inline fn Line.weigh(edit self, bands: [u16], stage: Stage, most: Int, curve: ProofOnly<Curve>) {
  require 0 <= most < score_limit
  proved require @has_curve(curve, most)
  claim self == Line { ..old self, bearable: @bearable }
  claim every band: Size {
    if (old self).bears(band, stage, most) { @bears(band, stage, most) }
  }

  claim every band in bands { @bears(band, stage, most) }

  limit = i32(most)
  for band in bands {
    scores = @scores(stage.bands[band])
    @bearable[band] = masks.bitmask_x16(k => scores[k] <= limit)
  }
}

// `called` has the parts that call for each kind.
inline fn Line.prepare(
  edit self,
  song: Song,
  part: Size,
  top: Shift,
  stage: Stage,
  called: [List<Size>],
  most: Int,
  scene: ProofOnly<Scene>,
) {
  require 0 <= most < score_limit
  proved require scene.song == song
    and scene.stage == stage
    and scene.top == top
    and scene.most == most
  proved require scene.is_capped()
    and top >= key_span - 1 - max_shift
    and are_called(called, song, stage.roster)
  claim @is_for(part, scene)

  // allow(slow-guard): it adds one pass over the notes, and the curve takes several.
  curve = Curve.of(song.parts[part].notes, top)
  @load(curve, most)
  for kind, parts in called {
    invariant every v in 0..kind {
      if called[v].has(part) {
        every band in stage.kinds[v].bands { @bears(band, stage, most) }
      }
    }

    if parts.has(part) {
      @weigh(stage.kinds[kind].bands, stage, most, proof_only(curve))
    }
  }

  prove every member: Member {
    if scene.knows(member) and scene.is_named(member.section, part) { @tells(member, part, scene) }
  } by {
    prove every lane in 0..key_span { @tells_in(lane, member, part, scene) } by {
      lane_is_plain(self, curve, member, part, lane, scene)
    }
  }
}

proof fn lane_is_plain(
  line: Line,
  curve: Curve,
  member: Member,
  part: Size,
  lane: Int,
  scene: Scene,
) {
  require 0 <= lane < key_span,
    key_span - 1 - max_shift <= scene.top <= max_shift,
    scene.is_capped()
  require scene.stage.knows(member), scene.in_lane(0).is_named(member.section, part)
  require curve.is_for(scene.song.parts[part].notes, scene.top), line.has_curve(curve, scene.most)
  require line.bears(member.band, scene.stage, scene.most)
  claim line.tells_in(lane, member, part, scene)

  range = scene.stage.roster.sections[member.section].range
  strain.lower_keys_are_plain(curve, scene.song.parts[part].notes, scene.top, lane, range)
  unfold scene.can_take(member.section, part, lane)
}

// Returns a line for each part. `called` has the parts that call for each kind.
pub inline fn lines_of(
  song: Song,
  top: Shift,
  stage: Stage,
  called: [List<Size>],
  most: Int,
  scene: ProofOnly<Scene>,
) -> List<Line> {
  require 0 <= most < score_limit
  proved require scene.song == song
    and scene.stage == stage
    and scene.top == top
    and scene.most == most
  proved require scene.is_capped()
    and top >= key_span - 1 - max_shift
    and are_called(called, song, stage.roster)
  claim are_lines(result, scene)

  var lines =
    List.filled(song.parts.size, Line { bearable: List.filled(stage.bands.size, Keys(0)) })
  for part in 0..song.parts.size {
    lines[part].prepare(song, part, top, stage, called, most, scene)
  }

  lines
}

// Returns the most strain that a section can be given, or none if that's too large for a lane.
pub inline fn most_strain(song: Song, stage: Stage, max_strain: Int, top: ProofOnly<Int>) -> Int? {
  claim if result is some(most) { Scene { song, stage, top, max_strain, most }.is_capped() }

  var longest = 0
  for part in song.parts { longest = max(longest, part.notes.sum(note => Int(note.ms))) }

  most = min(max_strain, longest * stage.widest_margin * stage.widest_margin)
  if not (0 <= most < score_limit) { return none }

  spec scene = Scene { song, stage, top, max_strain, most }
  prove every lane in 0..key_span {
    every section: Size {
      every part: Size {
        if scene.can_take(section, part, lane) { 0 <= scene.strain(section, part, lane) <= most }
      }
    }
  } by {
    range = stage.roster.sections[section].range
    strain.strain_is_bounded(
      song.parts[part].notes,
      top - lane,
      range,
      stage.widest_margin,
      longest,
    )
  }

  most
}
