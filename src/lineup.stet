// Who sings which part of one song in one key, and which choirs rest.
import ./choirs { Roster, Section }
import ./pitch { Shift }
import ./seating { Candidate, Choice }
import ./songs { Song }
import ./strain { Curve, is_within_limits, plain_strain }

// Why a choir rests. The last two have the position of the first section that can't take a part.
pub type Rest = not_called | out_of_reach(section: Size) | strained(section: Size)

pub data Seat { part: Size, strain: Int }

pub type Lineup {
  // A position in the song's `shifts`.
  pub readonly key: Size,
  // For each section, its part if it sings.
  pub readonly seats: List<Seat?>,
  // For each part, its singers.
  pub readonly voices: List<Int>,
}

// The seat's part has no note outside the section's limits, and its strain is the plain one.
pub spec fn Seat.suits(self, section: Section, song: Song, shift: Int) -> Bool {
  @part < song.parts.size
    and is_within_limits(song.parts[@part].notes, shift, section.range)
    and @strain == plain_strain(song.parts[@part].notes, shift, section.range)
}

pub spec fn singers_on(part: Int, seats: [Seat?], sections: [Section]) -> Int {
  if seats.is_empty() or seats.size > sections.size { return 0 }
  last = seats.size - 1
  singers = if seats[last] is some(seat) and seat.part == part { sections[last].singers } else { 0 }
  singers_on(part, seats[..last], sections) + singers
}

// Every seat suits its section, and the totals add up.
pub spec fn Lineup.is_sound(self, song: Song, roster: Roster) -> Bool {
  @key < song.shifts.size
    and @seats.size == roster.sections.size
    and @voices.size == song.parts.size
    and (every s, seat in @seats {
      if seat is some(taken) { taken.suits(roster.sections[s], song, song.shifts[@key]) }
    })
    and (every part, voices in @voices { voices == singers_on(part, @seats, roster.sections) })
}

// For each of the roster's voices, returns the parts that call for it.
pub fn parts_by_voice(song: Song, roster: Roster) -> List<List<Size>> {
  var parts = List.filled(roster.voices.size, List<Size>())
  for v, voice in roster.voices {
    for p, part in song.parts {
      if part.calls_for(voice) { parts[v].push(p) }
    }
  }

  parts
}

// One song in one key, ready to be tried on any section.
pub type Audition {
  pub readonly song: read Song,
  pub readonly roster: read Roster,
  pub readonly shift: Shift,
  max_strain: Int,
  curves: List<Curve>,
  called: List<List<Size>>,
}
  claim @curves.size == @song.parts.size
    and every p, curve in @curves { curve.is_for(@song.parts[p].notes, @shift) }

pub fn Audition.new(song: Song, shift: Shift, roster: Roster, max_strain: Int) -> Audition {
  claim result.song == song and result.shift == shift and result.roster == roster

  var curves = List<Curve>()
  curves.reserve(song.parts.size)
  for part in song.parts {
    // allow(slow-guard): it adds one pass over the notes for each part, and not for each section.
    curves.push(Curve.of(part.notes, shift))
  }

  Audition { song, roster, shift, max_strain, curves, called: parts_by_voice(song, roster) }
}

// Returns why a choir rests, given the positions of its sections, or none if it sings.
pub fn Audition.rest(self, sections: [Size]) -> Rest? {
  var is_called = false
  for s in sections {
    section = @roster.sections[s]
    parts = @called[section.voice]
    if parts.is_empty() { continue }

    var least: Int? = none
    for part in parts {
      score = @curves[part].strain(section.range) else continue
      least = min(least else score, score)
    }

    if (least else return Rest.out_of_reach(s)) > @max_strain { return Rest.strained(s) }
    is_called = true
  }

  if is_called { none } else { Rest.not_called }
}

// Returns each section's part, if it sings. A choir sings only if each of its sections that the
// song calls for can take a part.
fn Audition.assign_parts(self) -> List<Size?> {
  var candidates = List<Candidate>(), choices = List<Choice>()
  var must_rest = List.filled(@roster.choirs.size, false)
  candidates.reserve(@roster.sections.size)
  choices.reserve(2 * @roster.sections.size)
  for s, section in @roster.sections {
    parts = @called[section.voice]
    if parts.is_empty() or must_rest[section.choir] { continue }

    first = choices.size
    for part in parts {
      score = @curves[part].strain(section.range) else continue
      if score <= @max_strain { choices.push(Choice { part, strain: score }) }
    }

    if choices.size > first {
      candidates.push(Candidate { section: s, singers: section.singers, first, end: choices.size })
    } else {
      must_rest[section.choir] = true
    }
  }

  candidates.retain(candidate => not must_rest[@roster.sections[candidate.section].choir])
  var parts = List<Size?>.filled(@roster.sections.size, none)
  for at, part in seating.seat(candidates, choices, @song.parts.map(part => part.needs)) {
    parts[candidates[at].section] = part
  }

  parts
}

fn Audition.seat(self, part: Size, section: Section) -> Seat {
  require part < @song.parts.size
  claim result.part == part and result.suits(section, @song, @shift)

  proof strain.scores_are_plain(@curves[part], @song.parts[part].notes, @shift, section.range)
  score =
    @curves[part].strain(section.range) else panic("a section was given a part beyond its limits")
  Seat { part, strain: score }
}

pub fn Lineup.of(song: Song, key: Size, roster: Roster, max_strain: Int) -> Lineup {
  require key < song.shifts.size
  claim result.key == key and result.is_sound(song, roster)

  audition = Audition(song, song.shifts[key], roster, max_strain)
  parts = audition.assign_parts()
  var seats = List<Seat?>(), voices = List.filled(song.parts.size, 0)
  seats.reserve(roster.sections.size)
  for s, section in roster.sections {
    invariant seats.size == s and voices.size == song.parts.size

    if parts[s] is some(part) {
      seats.push(audition.seat(part, section))
      voices[part] += section.singers
    } else {
      seats.push(none)
    }
  }

  Lineup { key, seats, voices }
}

pub fn Lineup.singers(self) -> Int { @voices.sum() }

pub fn Lineup.strain(self) -> i128 {
  var total: i128 = 0
  for seat in @seats {
    if seat is some(taken) { total += taken.strain }
  }

  total
}

// Returns the first part that has fewer voices than it needs. With none, the key can be sung.
pub fn Lineup.thin_part(self, song: Song) -> Size? {
  require @voices.size == song.parts.size
  claim (result is none) == every p, part in song.parts { @voices[p] >= part.needs }

  for p, part in song.parts {
    if @voices[p] < part.needs { return p }
  }

  none
}
