// A roster's sections, packed and sorted for the vector code that tries songs on them.
import ./choirs { Roster }
import ./pitch { pitch_count }

pub type SmallPitch = u8 where it < pitch_count

// An easy range. Many sections have the same one.
pub data Band { low: SmallPitch, high: SmallPitch }

// `band` is the position of `easy` in the stage's `bands`.
pub data Member {
  choir: u32,
  singers: i32,
  band: u16,
  easy: Band,
  lowest: SmallPitch,
  highest: SmallPitch,
}

// The sections of one of the roster's voices, and the bands that they have.
pub data Voice { members: List<Member> = [], bands: List<u16> = [] }

// Members are in the order in which those that have a choice are seated, which is largest first.
pub type Stage {
  pub readonly voices: List<Voice>,
  pub readonly bands: List<Band> = [],
  // The most semitones that any section can go outside its easy range.
  pub readonly widest_margin: Int = 0,
  pub readonly members: List<Member> = [],
  pub readonly voice_of: List<u32> = [],
  pub readonly choir_count: Size,
}

// Returns none if there are too many singers to count in 32 bits.
pub fn Stage.of(roster: Roster) -> Stage? {
  if roster.sections.sum(section => Int(section.singers)) > 1 << 30 { return none }
  var order = List.filled_by(roster.sections.size, at => u32(at))
  order.sort_by_int(at => -roster.sections[at].singers)

  var stage = Stage {
    voices: List.filled(roster.voices.size, Voice {}),
    choir_count: roster.choirs.size,
  }

  var band_after = List.filled(pitch_count * pitch_count, u16(0))
  stage.members.reserve(order.size)
  for at in order {
    section = roster.sections[at]
    range = section.range
    easy = Band { low: u8(range.easy_low), high: u8(range.easy_high) }
    edit after = band_after[range.easy_low * pitch_count + range.easy_high]
    if after == 0 {
      stage.bands.push(easy)
      after = u16(stage.bands.size)
    }

    member = Member {
      choir: u32(section.choir),
      singers: i32(section.singers),
      band: after - 1,
      easy,
      lowest: u8(range.lowest),
      highest: u8(range.highest),
    }

    stage.members.push(member)
    stage.voice_of.push(u32(section.voice))
    stage.voices[section.voice].members.push(member)
    margin = max(range.easy_low - range.lowest, range.highest - range.easy_high)
    stage.widest_margin = max(stage.widest_margin, margin)
  }

  var last_voice = List.filled(stage.bands.size, -1)
  for at in 0..stage.voices.size {
    edit voice = stage.voices[at]
    for member in voice.members {
      if replace(edit last_voice[member.band], at) != at { voice.bands.push(member.band) }
    }
  }

  stage
}

// Returns the members of several voices, in order.
pub fn Stage.members_of(self, voices: [Size]) -> List<Member> {
  var is_wanted = List.filled(@voices.size, false)
  for voice in voices { is_wanted[voice] = true }

  var members = List.filled(voices.sum(voice => @voices[voice].members.size) + 1, @members[0])
  var size: Size = 0
  for at, voice in @voice_of {
    members[size] = @members[at]
    size += Int(is_wanted[voice])
  }

  members.truncate(size)
  members
}
