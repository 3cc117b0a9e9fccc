// Who sings which part of one song in one key, and which choirs rest.
import ./choirs { Roster }
import ./seating { Candidate, Choice }
import ./songs { Song }
import ./strain { Scores }

// Why a choir rests. The last two have the position of the first section that can't take a part.
pub type Rest = not_called | out_of_reach(section: Size) | strained(section: Size)

pub data Seat { part: Size, strain: Int }

pub type Lineup {
  // A position in the song's `shifts`.
  pub readonly key: Size,
  // For each section, its part if it sings.
  pub readonly seats: List<Seat?>,
  // For each part, its singers.
  pub readonly voices: List<Int>,
  // For each choir, why it rests, or none if it sings.
  pub readonly rests: List<Rest?>,
}

// What all the keys of one song share.
pub type Audition {
  song: read Song,
  roster: read Roster,
  max_strain: Int,
  scores: Scores,
  parts_by_voice: List<List<Size>>,
}

pub fn Audition.new(song: Song, roster: Roster, max_strain: Int) -> Audition {
  var parts_by_voice = List.filled(roster.voices.size, List<Size>())
  for v, voice in roster.voices {
    for p, part in song.parts {
      if part.calls_for(voice) { parts_by_voice[v].push(p) }
    }
  }

  Audition { song, roster, max_strain, scores: Scores.of(song, roster.sections), parts_by_voice }
}

// A choir sings only if the song calls for it, and each section that's called for can take a part.
fn Audition.find_candidates(
  self,
  key: Size,
  edit rests: [Rest?],
  edit choices: List<Choice>,
) -> List<Candidate> {
  var candidates = List<Candidate>()
  for s, section in @roster.sections {
    parts = @parts_by_voice[section.voice]
    if parts.is_empty() or rests[section.choir] is some(:out_of_reach(_) | :strained(_)) {
      continue
    }

    first = choices.size
    var is_in_reach = false
    for part in parts {
      strain = @scores.strain(key, part, s) else continue
      is_in_reach = true
      if strain <= @max_strain { choices.push(Choice { part, strain }) }
    }

    if choices.size > first {
      rests[section.choir] = none
      candidates.push(Candidate { section: s, singers: section.singers, first, end: choices.size })
    } else {
      rests[section.choir] = if is_in_reach { Rest.strained(s) } else { Rest.out_of_reach(s) }
    }
  }

  candidates.retain(candidate => rests[@roster.sections[candidate.section].choir] is none)
  candidates
}

pub fn Audition.lineup(self, key: Size) -> Lineup {
  var rests = List<Rest?>.filled(@roster.choirs.size, :not_called), choices = List<Choice>()
  candidates = @find_candidates(key, edit rests, edit choices)
  part_of = seating.seat(candidates, choices, @song.parts.map(part => part.needs))

  var seats = List<Seat?>.filled(@roster.sections.size, none)
  var voices = List.filled(@song.parts.size, 0)
  for at, candidate in candidates {
    part = part_of[at]
    strain = @scores.strain(key, part, candidate.section)
      else panic("a section is only seated on one of its choices")
    seats[candidate.section] = Seat { part, strain }
    voices[part] += candidate.singers
  }

  Lineup { key, seats, voices, rests }
}

pub fn Lineup.singers(self) -> Int { @voices.sum() }

pub fn Lineup.strain(self) -> i128 {
  var total: i128 = 0
  for seat in @seats {
    if seat is some(taken) { total += taken.strain }
  }

  total
}

// Returns the first part that has fewer voices than it needs. With none, the key can be sung.
pub fn Lineup.thin_part(self, song: Song) -> Size? {
  for p, part in song.parts {
    if @voices[p] < part.needs { return p }
  }

  none
}
