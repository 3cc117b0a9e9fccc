// Who may sing what, in the words that the claims use. Nothing here is ever run, and none of it
// calls the code that it judges.
import ./choirs { Roster }
import ./songs { Part, Song }
import ./strain { is_within_limits, plain_strain }

// One song in one key, for these choirs. Sections, choirs and parts are named by their positions.
pub spec data Casting { song: Song, shift: Int, roster: Roster, max_strain: Int }

// The part's `sung by` covers this one of the roster's kinds of section.
pub spec fn is_sung_by(part: Part, roster: Roster, kind: Int) -> Bool {
  opaque

  0 <= kind < roster.kinds.size
    and any name in part.sung_by { name == roster.kinds[kind] or name == "*" }
}

pub spec fn Casting.is_named(self, section: Int, part: Int) -> Bool {
  0 <= section < @roster.sections.size
    and 0 <= part < @song.parts.size
    and is_sung_by(@song.parts[part], @roster, @roster.sections[section].kind)
}

// The part names the section, and has no note outside its limits.
pub spec fn Casting.can_reach(self, section: Int, part: Int) -> Bool {
  @is_named(section, part)
    and is_within_limits(@song.parts[part].notes, @shift, @roster.sections[section].range)
}

pub spec fn Casting.strain(self, section: Int, part: Int) -> Int {
  if not (0 <= section < @roster.sections.size and 0 <= part < @song.parts.size) { return 0 }
  plain_strain(@song.parts[part].notes, @shift, @roster.sections[section].range)
}

pub spec fn Casting.can_take(self, section: Int, part: Int) -> Bool {
  @can_reach(section, part) and @strain(section, part) <= @max_strain
}

pub spec fn Casting.is_called(self, section: Int) -> Bool {
  any part in 0..@song.parts.size { @is_named(section, part) }
}

// The song calls for the section, but it can take no part.
pub spec fn Casting.is_stuck(self, section: Int) -> Bool {
  @is_called(section) and not any part in 0..@song.parts.size { @can_take(section, part) }
}

// A choir sings unless it has cause to rest.
pub spec fn Casting.sings(self, choir: Int) -> Bool {
  (any s, section in @roster.sections { section.choir == choir and @is_called(s) })
    and not any s, section in @roster.sections { section.choir == choir and @is_stuck(s) }
}

// `seats` has each section's part, if it sings, so nobody can be in two places. Each section that
// sings can take its part, and only a choir with cause to rest has a called section left out.
pub spec fn Casting.allows(self, seats: [Size?]) -> Bool {
  seats.size == @roster.sections.size and every s, seat in seats {
    (seat is not none) == (@is_called(s) and @sings(@roster.sections[s].choir))
      and if seat is some(part) { @can_take(s, part) }
  }
}

pub spec fn Casting.singers_on(self, part: Int, seats: [Size?]) -> Int {
  range_list(0, min(seats.size, @roster.sections.size))
    .sum(s => if seats[s] is some(own) and own == part { @roster.sections[s].singers } else { 0 })
}

pub spec fn Casting.total_strain(self, seats: [Size?]) -> Int {
  range_list(0, seats.size).sum(s => if seats[s] is some(part) { @strain(s, part) } else { 0 })
}

// A choir counts as singing just when one of its sections has a seat.
pub proof fn singers_have_seats(casting: Casting, seats: [Size?], choir: Int) {
  require casting.allows(seats)
  claim casting.sings(choir)
    == any s, section in casting.roster.sections { section.choir == choir and seats[s] is not none }
}
