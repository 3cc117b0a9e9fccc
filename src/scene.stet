// One song in 16 keys at once, as the claims of the vector code see it. Each key has a lane, and
// each lane is a semitone lower than the one before. Only the first few lines are ever run.
import ./lineup { are_called }
import ./rules { Casting }
import ./songs { Song }
import ./stage { Member, Stage }
import ./strain { key_span }

pub type Row = [i32; key_span]
pub const zeros: Row = [0; key_span]

// A set of lanes.
pub type Keys = u16

// Scores and their halves are kept below this, so that a few of them fit in a lane.
pub const score_limit = 1 << 29

// `top` is the first lane's shift, and `most` stands in for `max_strain` in the lanes.
pub spec data Scene { song: Song, stage: Stage, top: Int, max_strain: Int, most: Int }

pub spec fn Scene.in_lane(self, lane: Int) -> Casting {
  Casting { song: @song, shift: @top - lane, roster: @stage.roster, max_strain: @max_strain }
}

pub spec fn Scene.knows(self, member: Member) -> Bool {
  opaque

  claim if result { member.is_from(@stage.roster) }

  @stage.knows(member)
}

pub spec fn Scene.is_named(self, section: Int, part: Int) -> Bool {
  opaque

  claim if result {
    0 <= section < @stage.roster.sections.size and 0 <= part < @song.parts.size
  }

  @in_lane(0).is_named(section, part)
}

pub spec fn Scene.can_take(self, section: Int, part: Int, lane: Int) -> Bool {
  opaque

  claim if result { @is_named(section, part) }

  @in_lane(lane).can_take(section, part)
}

pub spec fn Scene.strain(self, section: Int, part: Int, lane: Int) -> Int {
  opaque

  @in_lane(lane).strain(section, part)
}

// The section can take some part.
pub spec fn Scene.can_sing(self, section: Int, lane: Int) -> Bool {
  any part in 0..@song.parts.size { @can_take(section, part, lane) }
}

// It can take more than one.
pub spec fn Scene.has_choice(self, section: Int, lane: Int) -> Bool {
  any part in 0..@song.parts.size {
    any other in 0..part {
      @can_take(section, part, lane) and @can_take(section, other, lane)
    }
  }
}

pub spec fn Scene.sings(self, choir: Int, lane: Int) -> Bool {
  opaque

  @in_lane(lane).sings(choir)
}

// The song calls for the section, and its choir sings.
pub spec fn Scene.is_due(self, section: Int, lane: Int) -> Bool {
  opaque

  @in_lane(lane).is_called(section) and @in_lane(lane).sings(@stage.roster.sections[section].choir)
}

pub proof fn due_if_choir_sings(scene: Scene, member: Member, parts: [Size]) {
  require scene.has_parts(member, parts)
  claim every lane in 0..key_span {
    scene.is_due(member.section, lane) == (parts.size > 0 and scene.sings(member.choir, lane))
      and if scene.is_due(member.section, lane) { scene.can_sing(member.section, lane) }
  } by {
    prove scene.in_lane(0).is_called(member.section) == (parts.size > 0)
  }
}

// These are the parts that name the member's section, in order.
pub spec fn Scene.has_parts(self, member: Member, parts: [Size]) -> Bool {
  @knows(member)
    and (every part in parts { @is_named(member.section, part) })
    and (every part in 0..@song.parts.size {
      if @is_named(member.section, part) { parts.has(part) }
    })
    and every j in 0..parts.size {
      every i in 0..j { parts[i] < parts[j] }
    }
}

pub proof fn has_its_kinds_parts(scene: Scene, member: Member, called: [[Size]]) {
  require scene.stage.knows(member), are_called(called, scene.song, scene.stage.roster)
  claim scene.has_parts(member, called[member.kind(scene.stage.roster)])
}

// Who's called for doesn't depend on the key.
pub proof fn same_in_lane(scene: Scene, section: Int, lane: Int) {
  claim scene.in_lane(lane).is_called(section) == scene.in_lane(0).is_called(section)
  claim scene.in_lane(lane).is_stuck(section)
    == (scene.in_lane(0).is_called(section) and not scene.can_sing(section, lane))
}

// `most` fits a lane, and rules out just the seats that `max_strain` does.
pub spec fn Scene.is_capped(self) -> Bool {
  0 <= @most < score_limit and @most <= @max_strain and every lane in 0..key_span {
    every section: Size {
      every part: Size {
        if @can_take(section, part, lane) { 0 <= @strain(section, part, lane) <= @most }
      }
    }
  }
}
