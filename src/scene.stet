// One song in 16 keys at once, as the claims of the vector code see it. Each key has a lane, and
// each lane is a semitone lower than the one before. Only the first few lines are ever run.
import ./rules { Casting }
import ./songs { Song }
import ./stage { Member, Stage }
import ./strain { key_span }

pub type Row = [i32; key_span]
pub const zeros: Row = [0; key_span]

// A set of lanes.
pub type Keys = u16

// Scores and their halves are kept below this, so that a few of them fit in a lane.
pub const score_limit = 1 << 29

// `top` is the first lane's shift, and `most` stands in for `max_strain` in the lanes.
pub spec data Scene { song: Song, stage: Stage, top: Int, max_strain: Int, most: Int }

pub spec fn Scene.in_lane(self, lane: Int) -> Casting {
  Casting { song: @song, shift: @top - lane, roster: @stage.roster, max_strain: @max_strain }
}

pub spec fn Scene.knows(self, member: Member) -> Bool {
  opaque

  @stage.knows(member)
}

pub spec fn Scene.is_named(self, section: Int, part: Int) -> Bool {
  opaque

  @in_lane(0).is_named(section, part)
}

pub spec fn Scene.can_take(self, section: Int, part: Int, lane: Int) -> Bool {
  opaque

  @in_lane(lane).can_take(section, part)
}

pub spec fn Scene.strain(self, section: Int, part: Int, lane: Int) -> Int {
  opaque

  @in_lane(lane).strain(section, part)
}

// `most` fits a lane, and rules out just the seats that `max_strain` does.
pub spec fn Scene.is_capped(self) -> Bool {
  0 <= @most < score_limit and @most <= @max_strain and every lane in 0..key_span {
    every section: Size {
      every part: Size {
        if @can_take(section, part, lane) { 0 <= @strain(section, part, lane) <= @most }
      }
    }
  }
}
