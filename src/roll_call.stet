// Works out which choirs sing, in 16 keys at once.
import masks
import ./bits { Block, holds }
import ./line { Line, are_lines, choices }
import ./lineup { are_called }
import ./scene { Keys, Scene, has_its_kinds_parts }
import ./stage { Member, Stage }
import ./strain { key_span }

// A choir's mark has this bit if the song calls for any of its sections. Below that, it has the
// keys in which one of those can take no part.
const is_called: u32 = 1 << key_span

// The choir has a section that's called for, and for each key in the mark, one that's stuck.
spec fn is_earned(mark: u32, choir: Int, scene: Scene) -> Bool {
  (mark == 0 or has_called(choir, scene)) and every lane in 0..key_span {
    if has_bit(mark, lane) { has_stuck(choir, lane, scene) }
  }
}

spec fn has_called(choir: Int, scene: Scene) -> Bool {
  opaque

  any s, section in scene.stage.roster.sections {
    section.choir == choir and scene.in_lane(0).is_called(s)
  }
}

spec fn has_stuck(choir: Int, lane: Int, scene: Scene) -> Bool {
  opaque

  any s, section in scene.stage.roster.sections {
    section.choir == choir and scene.in_lane(lane).is_stuck(s)
  }
}

// The mark of the section's choir allows for the section.
spec fn is_marked(marks: [u32], section: Int, scene: Scene) -> Bool {
  scene.stage.roster.sections.get(section)?.choir is some(choir)
    and marks.get(choir) is some(mark)
    and mark != 0
    and every lane in 0..key_span { scene.can_sing(section, lane) or has_bit(mark, lane) }
}

proof fn earns_mark(member: Member, part: Int, scene: Scene) {
  require scene.knows(member), scene.is_named(member.section, part)
  claim has_called(member.choir, scene)
  claim every lane in 0..key_span {
    scene.can_sing(member.section, lane) or has_stuck(member.choir, lane, scene)
  }
}

inline fn mark_choirs(
  edit marks: [u32],
  members: [Member],
  parts: [Size],
  lines: [Line],
  scene: ProofOnly<Scene>,
) {
  proved require are_lines(lines, scene) and parts.size > 0
  proved require every member in members { scene.has_parts(member, parts) }
  proved require every choir, mark in marks { is_earned(mark, choir, scene) }
  claim every choir, mark in marks { is_earned(mark, choir, scene) }
  claim every s: Size {
    if is_marked(old marks, s, scene) { is_marked(marks, s, scene) }
  }

  claim every member in members { is_marked(marks, member.section, scene) }

  for member in members {
    proof earns_mark(member, parts[0], scene)
    marks[member.choir] = with_section(marks[member.choir], choices(member, parts, lines, scene).0)
  }
}

// Adds a section that can take a part in these keys.
inline fn with_section(mark: u32, keys: Keys) -> u32 {
  claim result != 0
  claim every lane in 0..key_span {
    has_bit(result, lane) == (has_bit(mark, lane) or not has_bit(keys, lane))
  }

  mark | is_called | u32(~keys)
}

inline fn keys_sung(mark: u32) -> Keys {
  claim every lane in 0..key_span {
    has_bit(result, lane) == (mark != 0 and not has_bit(mark, lane))
  }

  if mark != 0 { ~u16.wrap(mark) } else { 0 }
}

// Each choir has the keys that it sings in, and the list is filled out to a whole word of choirs.
pub spec fn is_roll_call(sings: [Keys], scene: Scene) -> Bool {
  sings.size % 64 == 0 and every choir: Size {
    every lane in 0..key_span {
      scene.sings(choir, lane) == (choir < sings.size and has_bit(sings[choir], lane))
    }
  }
}

proof fn marks_tell(marks: [u32], choir: Size, lane: Int, scene: Scene) {
  require 0 <= lane < key_span
  require every c, mark in marks { is_earned(mark, c, scene) }
  require every s in 0..scene.stage.roster.sections.size {
    if scene.in_lane(0).is_called(s) { is_marked(marks, s, scene) }
  }

  claim scene.sings(choir, lane)
    == (choir < marks.size and marks[choir] != 0 and not has_bit(marks[choir], lane))
}

// A choir sings if the song calls for any of its sections, and each of those can take a part.
pub simd fn who_sings(
  stage: Stage,
  called: [List<Size>],
  lines: [Line],
  scene: ProofOnly<Scene>,
) -> List<Keys> {
  proved require scene.stage == stage
    and are_lines(lines, scene)
    and are_called(called, scene.song, stage.roster)
  claim is_roll_call(result, scene)

  var marks = List.filled(stage.choir_count.round_up(64), u32(0))
  for kind, parts in called {
    invariant marks.size % 64 == 0 and every choir, mark in marks { is_earned(mark, choir, scene) }
    invariant every s, section in stage.roster.sections {
      if section.kind < kind and called[section.kind].size > 0 { is_marked(marks, s, scene) }
    }

    members = stage.kinds[kind].members
    prove every member in members { scene.has_parts(member, parts) } by {
      has_its_kinds_parts(scene, member, called)
    }

    // Most kinds have one part or two, and for those the loop over the parts is unrolled.
    match parts {
      [] => {}
      [part] => mark_choirs(edit marks, members, [part], lines, scene)
      [a, b] => mark_choirs(edit marks, members, [a, b], lines, scene)
      else => mark_choirs(edit marks, members, parts, lines, scene)
    }
  }

  prove every choir: Size {
    every lane in 0..key_span {
      scene.sings(choir, lane)
        == (choir < marks.size and marks[choir] != 0 and not has_bit(marks[choir], lane))
    }
  } by {
    marks_tell(marks, choir, lane, scene)
  }

  marks.map(mark => keys_sung(mark))
}

// Returns the choirs that sing in one key.
pub simd fn choirs_in(sings: [Keys], lane: Size) -> List<Block> {
  require lane < key_span, sings.size % 64 == 0
  claim every choir: Size {
    holds(result, choir) == (choir < sings.size and has_bit(sings[choir], lane))
  }

  key = u16(1) << lane
  var choirs = bits.empty_set(sings.size)
  for word in 0..sings.size / 64 {
    run = sings[64 * word..][..64]
    mask = masks.bitmask_x64(k => run[k] & key != 0)
    bits.set_word(edit choirs, word, mask)
  }

  choirs
}
