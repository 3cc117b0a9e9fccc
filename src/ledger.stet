// The seats that a rehearsal gives out, in each of its lanes. The code keeps only their totals, so
// this is for the proof that those are right, and is never run.
import ./rules { Casting }
import ./scene { Keys, Scene, same_in_lane, score_limit }
import ./stage { Member, max_singers }
import ./strain { key_span }

// For each lane, each section's part if it has one.
pub spec data Ledger { seats: List<List<Size?>> }

pub spec fn Ledger.in_lane(self, lane: Int) -> [Size?] {
  if 0 <= lane < @seats.size { @seats[lane] } else { [] }
}

// Each section that has a seat can take its part.
spec fn are_fair(seats: [Size?], lane: Int, scene: Scene) -> Bool {
  seats.size == scene.stage.roster.sections.size and every s, seat in seats {
    if seat is some(part) {
      scene.can_take(s, part, lane) and 0 <= scene.strain(s, part, lane) < score_limit
    }
  }
}

pub spec fn Ledger.is_valid(self, scene: Scene) -> Bool {
  opaque

  @seats.size == key_span and every lane in 0..key_span { are_fair(@seats[lane], lane, scene) }
}

pub spec fn Ledger.is_seated(self, section: Int, lane: Int) -> Bool {
  opaque

  @in_lane(lane).get(section) is some(some(_))
}

pub spec fn Ledger.voices(self, part: Int, lane: Int, scene: Scene) -> Int {
  opaque

  claim 0 <= result <= max_singers by { voices_fit(scene.in_lane(lane), part, @in_lane(lane)) }

  scene.in_lane(lane).singers_on(part, @in_lane(lane))
}

pub spec fn Ledger.strain(self, lane: Int, scene: Scene) -> Int {
  opaque

  claim if @is_valid(scene) and 0 <= lane < key_span {
    0 <= result <= max_singers * score_limit
  } by {
    strain_fits(@seats[lane], lane, scene)
  }

  scene.in_lane(lane).total_strain(@in_lane(lane))
}

pub spec fn Ledger.empty(scene: Scene) -> Ledger {
  opaque

  claim result.is_valid(scene)
  claim every lane in 0..key_span {
    result.strain(lane, scene) == 0
      and (every part: Size { result.voices(part, lane, scene) == 0 })
      and every section: Size { not result.is_seated(section, lane) }
  }

  Ledger { seats: range_list(0, key_span).map(_ => no_seats(scene.stage.roster.sections.size)) }
}

spec fn no_seats(count: Int) -> [Size?] { range_list(0, count).map(_ => none) }

// Gives the member a seat on the part, in these keys. That's the only way that a ledger changes, so
// no section is seated twice, or on a part that it can't take.
pub spec fn Ledger.with_seat(self, member: Member, part: Size, keys: Keys, scene: Scene) -> Ledger {
  opaque

  require @is_valid(scene), scene.knows(member)
  require every lane in 0..key_span {
    if has_bit(keys, lane) {
      not @is_seated(member.section, lane)
        and scene.can_take(member.section, part, lane)
        and 0 <= scene.strain(member.section, part, lane) < score_limit
    }
  }

  claim result.is_valid(scene)
  claim every lane in 0..key_span {
    every p: Size {
      result.voices(p, lane, scene)
        == @voices(p, lane, scene)
          + if p == part and has_bit(keys, lane) { member.singers } else { 0 }
    }
  } by {
    one_more_seat(scene.in_lane(lane), @seats[lane], member.section, part)
  }

  claim every lane in 0..key_span {
    result.strain(lane, scene)
      == @strain(lane, scene)
        + if has_bit(keys, lane) { scene.strain(member.section, part, lane) } else { 0 }
  } by {
    one_more_seat(scene.in_lane(lane), @seats[lane], member.section, part)
  }

  claim every lane in 0..key_span {
    every s: Size {
      result.is_seated(s, lane)
        == (@is_seated(s, lane) or (s == member.section and has_bit(keys, lane)))
    }
  }

  Ledger {
    seats: range_list(0, key_span).map(lane => if has_bit(keys, lane) {
      @seats[lane].with_item_at(member.section, some(part))
    } else {
      @seats[lane]
    }),
  }
}

// A ledger that has seated everyone who's due has, in each lane, seats that the rules allow.
pub proof fn full_ledger_is_allowed(ledger: Ledger, lane: Int, scene: Scene) {
  require ledger.is_valid(scene), 0 <= lane < key_span
  require every s: Size { ledger.is_seated(s, lane) == scene.is_due(s, lane) }
  claim scene.in_lane(lane).allows(ledger.in_lane(lane))
  claim ledger.strain(lane, scene) == scene.in_lane(lane).total_strain(ledger.in_lane(lane))
  claim every part: Size {
    ledger.voices(part, lane, scene) == scene.in_lane(lane).singers_on(part, ledger.in_lane(lane))
  }
}

proof fn one_more_seat(casting: Casting, seats: [Size?], section: Int, part: Size) {
  require seats.size <= casting.roster.sections.size, 0 <= section < seats.size

  spec after = seats.with_item_at(section, some(part))
  spec singers = casting.roster.sections[section].singers
  claim if seats[section] is none {
    casting.total_strain(after) == casting.total_strain(seats) + casting.strain(section, part)
      and every p: Size {
        casting.singers_on(p, after)
          == casting.singers_on(p, seats) + if p == part { singers } else { 0 }
      }
  }

  last = seats.size - 1
  last_seat_adds(casting, seats)
  last_seat_adds(casting, after)
  if section < last { one_more_seat(casting, seats[..last], section, part) }
}

proof fn last_seat_adds(casting: Casting, seats: [Size?]) {
  require 0 < seats.size <= casting.roster.sections.size

  spec last = seats.size - 1
  claim casting.total_strain(seats)
    == casting.total_strain(seats[..last])
      + if seats[last] is some(part) { casting.strain(last, part) } else { 0 }
  claim every p: Size {
    casting.singers_on(p, seats)
      == casting.singers_on(p, seats[..last])
        + if seats[last] == p { casting.roster.sections[last].singers } else { 0 }
  }
}

proof fn voices_fit(casting: Casting, part: Int, seats: [Size?]) {
  spec sections = casting.roster.sections
  claim 0 <= casting.singers_on(part, seats) <= sections.sum(section => section.singers)

  prove every n in 0..=min(seats.size, sections.size) {
    0
      <= range_list(0, n)
        .sum(s => if seats[s] is some(own) and own == part { sections[s].singers } else { 0 })
      <= sections[..n].sum(section => section.singers)
  }
}

proof fn strain_fits(seats: [Size?], lane: Int, scene: Scene) {
  require are_fair(seats, lane, scene)
  claim 0 <= scene.in_lane(lane).total_strain(seats) <= max_singers * score_limit

  prove seats.size <= scene.stage.roster.sections.sum(section => section.singers)
  prove every s, seat in seats {
    if seat is some(part) { 0 <= scene.in_lane(lane).strain(s, part) < score_limit }
  }
}
