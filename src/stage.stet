// A roster's sections, packed and sorted for the vector code that tries songs on them.
import ./choirs { Roster }
import ./pitch { pitch_count }

pub type SmallPitch = u8 where it < pitch_count

// An easy range. Many sections have the same one.
pub data Band { low: SmallPitch, high: SmallPitch }

// `band` is the position of `easy` in the stage's `bands`.
pub data Member {
  choir: u32,
  singers: i32,
  band: u16,
  easy: Band,
  lowest: SmallPitch,
  highest: SmallPitch,
  // Its position in the roster.
  section: ProofOnly<Size>,
}

pub spec fn Member.is_from(self, roster: Roster) -> Bool {
  roster.sections.get(@section) is some(section)
    and @choir == section.choir
    and @singers == section.singers
    and @easy.low == section.range.easy_low
    and @easy.high == section.range.easy_high
    and @lowest == section.range.lowest
    and @highest == section.range.highest
}

pub spec fn Member.kind(self, roster: Roster) -> Int { roster.sections.get(@section)?.kind else -1 }

pub spec fn are_distinct(members: [Member]) -> Bool {
  every j in 0..members.size {
    every i in 0..j { members[i].section != members[j].section }
  }
}

pub spec fn has_section(members: [Member], section: Int) -> Bool {
  any member in members { member.section == section }
}

// The sections of one of the roster's kinds, and the bands that they have.
pub data Kind { members: List<Member> = [], bands: List<u16> = [] }

// Members are in the order in which those that have a choice are seated, which is largest first.
pub type Stage {
  pub readonly roster: ProofOnly<Roster>,
  pub readonly kinds: List<Kind>,
  pub readonly bands: List<Band>,
  // The most semitones that any section can go outside its easy range.
  pub readonly widest_margin: Int,
  pub readonly members: List<Member>,
  pub readonly kind_of: List<u32>,
  pub readonly choir_count: Size,
}
  claim @is_sound()

// The singers of a stage can be counted in 32 bits.
pub const max_singers = 1 << 30

// The member has its section's numbers, and its band is among its kind's.
pub spec fn Stage.knows(self, member: Member) -> Bool {
  member.is_from(@roster)
    and @bands.get(member.band) == member.easy
    and @kinds.get(member.kind(@roster)) is some(kind)
    and kind.bands.has(member.band)
}

// The members are all the sections of these kinds, once each.
pub spec fn Stage.lists(self, members: [Member], kinds: [Int]) -> Bool {
  (every member in members { @knows(member) and kinds.has(member.kind(@roster)) })
    and are_distinct(members)
    and every s, section in @roster.sections {
      if kinds.has(section.kind) { has_section(members, s) }
    }
}

pub spec fn Stage.is_sound(self) -> Bool {
  @roster.sections.sum(section => section.singers) <= max_singers
    and @kinds.size == @roster.kinds.size
    and (every v, kind in @kinds { @lists(kind.members, [v]) })
    and @kind_of.size == @members.size
    and (every at, member in @members { @knows(member) and @kind_of[at] == member.kind(@roster) })
    and are_distinct(@members)
    and every s, section in @roster.sections {
      has_section(@members, s)
        and section.kind < @kinds.size
        and section.range.easy_low - section.range.lowest <= @widest_margin
        and section.range.highest - section.range.easy_high <= @widest_margin
    }
}

// Returns the sections as members, largest first, with their kinds and their different bands.
fn line_up(roster: Roster) -> (List<Member>, List<u32>, List<Band>) {
  spec members = result.0
  spec kind_of = result.1
  spec bands = result.2
  claim kind_of.size == members.size and are_distinct(members)
  claim every at, member in members {
    member.is_from(roster)
      and kind_of[at] == member.kind(roster)
      and bands.get(member.band) == member.easy
  }

  claim every s in 0..roster.sections.size { has_section(members, s) }

  var order = List.filled_by(roster.sections.size, at => u32(at))
  order.sort_by_int(at => -roster.sections[at].singers)

  var lined_up = List<Member>(), kinds = List<u32>(), easy_ranges = List<Band>()
  var band_after = List.filled(pitch_count * pitch_count, u16(0))
  lined_up.reserve(order.size)
  kinds.reserve(order.size)
  for done, at in order {
    invariant lined_up.size == done and kinds.size == done
    invariant every i, member in lined_up {
      member.section == order[i]
        and member.is_from(roster)
        and kinds[i] == member.kind(roster)
        and easy_ranges.get(member.band) == member.easy
    }

    invariant every slot, after in band_after {
      after == 0
        or (easy_ranges.get(after - 1) is some(band)
          and Int(band.low) * pitch_count + band.high == slot)
    }

    section = roster.sections[at]
    range = section.range
    easy = Band { low: u8(range.easy_low), high: u8(range.easy_high) }
    edit after = band_after[range.easy_low * pitch_count + range.easy_high]
    if after == 0 {
      easy_ranges.push(easy)
      after = u16(easy_ranges.size)
    }

    lined_up.push(Member {
      choir: u32(section.choir),
      singers: i32(section.singers),
      band: after - 1,
      easy,
      lowest: u8(range.lowest),
      highest: u8(range.highest),
      section: proof_only(at),
    })

    kinds.push(u32(section.kind))
  }

  (lined_up, kinds, easy_ranges)
}

// Returns each kind's members, in order.
fn split_by_kind(members: [Member], kind_of: [u32], kind_count: Size) -> List<Kind> {
  proved require kind_of.size == members.size and are_distinct(members)
  claim result.size == kind_count
  claim every at, member in members {
    kind_of[at] < kind_count and result[kind_of[at]].members.has(member)
  }

  claim every v, kind in result {
    are_distinct(kind.members) and every own in kind.members {
      any at, member in members { member == own and kind_of[at] == v }
    }
  }

  var kinds = List.filled(kind_count, Kind {})
  for at, member in members {
    invariant every v, kind in kinds {
      every own in kind.members {
        any i in 0..at { members[i] == own and kind_of[i] == v }
      }
    }

    kinds[kind_of[at]].members.push(member)
  }

  kinds
}

// Returns the members' bands, once each. `is_listed` has a false for each band, before and after.
fn bands_of(members: [Member], edit is_listed: [Bool]) -> List<u16> {
  proved require every listed in is_listed { not listed }
  claim every listed in is_listed { not listed }
  claim every member in members { result.has(member.band) }

  var bands = List<u16>()
  for member in members {
    invariant every band, listed in is_listed {
      if listed {
        any own in bands { own == band }
      }
    }

    if not replace(edit is_listed[member.band], true) { bands.push(member.band) }
  }

  for band in bands { is_listed[band] = false }

  bands
}

// Returns none if there are too many singers.
pub fn Stage.of(roster: Roster) -> Stage? {
  claim if result is some(stage) { stage.roster == roster }

  if roster.sections.sum(section => Int(section.singers)) > max_singers { return none }
  (members, kind_of, bands) = line_up(roster)
  var kinds = split_by_kind(members, kind_of, roster.kinds.size)
  var is_listed = List.filled(bands.size, false)
  for at in 0..kinds.size {
    kinds[at].bands = bands_of(kinds[at].members, edit is_listed)
  }

  var widest_margin = 0
  for section in roster.sections {
    range = section.range
    widest_margin =
      max(widest_margin, max(range.easy_low - range.lowest, range.highest - range.easy_high))
  }

  Stage {
    roster: proof_only(roster),
    kinds,
    bands,
    widest_margin,
    members,
    kind_of,
    choir_count: roster.choirs.size,
  }
}

// Returns the members of several kinds, in order.
pub fn Stage.members_of(self, kinds: [Size]) -> List<Member> {
  claim @lists(result, kinds)

  var is_wanted = List.filled(@kinds.size, false)
  for kind in kinds { is_wanted[kind] = true }
  prove every kind, wanted in is_wanted { wanted == kinds.has(kind) }

  var members = List.filled(kinds.sum(kind => @kinds[kind].members.size) + 1, @members[0])
  var size: Size = 0
  for at, kind in @kind_of {
    invariant every own in members[..size] {
      kinds.has(own.kind(@roster)) and any i in 0..at { @members[i] == own }
    }

    invariant every i in 0..at {
      if kinds.has(@kind_of[i]) { members[..size].has(@members[i]) }
    }

    members[size] = @members[at]
    size += Int(is_wanted[kind])
  }

  members.truncate(size)
  members
}
