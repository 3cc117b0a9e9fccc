// Who sings which part of one song in one key, and which choirs rest.
import ./bits { Block }
import ./choirs { Roster }
import ./pitch { Shift }
import ./rules { Casting, is_sung_by }
import ./seating { Candidate, Choice }
import ./songs { Song }
import ./strain { Curve }

// Why a choir rests. The last two have the position of the first section that can't take a part.
pub type Rest = not_called | out_of_reach(section: Size) | strained(section: Size)

pub spec fn Rest.is_true_of(self, choir: Int, casting: Casting) -> Bool {
  sections = casting.roster.sections
  match self {
    :not_called => every s, section in sections {
      section.choir != choir or not casting.is_called(s)
    }
    :out_of_reach(s) | :strained(s) => casting.is_stuck(s)
      and sections[s].choir == choir
      and (self is :strained(_))
        == any part in 0..casting.song.parts.size { casting.can_reach(s, part) }
  }
}

pub data Seat { part: Size, strain: Int }

pub type Lineup {
  // A position in the song's `shifts`.
  pub readonly key: Size,
  // For each section, its part if it sings.
  pub readonly seats: List<Seat?>,
  // For each part, its singers.
  pub readonly voices: List<Int>,
  // A part is short, but other seats might have met every need.
  pub readonly is_in_doubt: Bool,
}

pub spec fn Lineup.parts(self) -> [Size?] { @seats.map(seat => seat?.part) }

// The rules allow the seats, each strain is the plain one, and the totals add up.
pub spec fn Lineup.is_sound(self, casting: Casting) -> Bool {
  casting.allows(@parts())
    and (every s, seat in @seats {
      if seat is some(taken) { taken.strain == casting.strain(s, taken.part) }
    })
    and @voices.size == casting.song.parts.size
    and every part, voices in @voices { voices == casting.singers_on(part, @parts()) }
}

// These are the parts that call for the kind, in order, and no others.
pub spec fn are_parts_for(parts: [Size], kind: Int, song: Song, roster: Roster) -> Bool {
  (every p in parts {
    p < song.parts.size and is_sung_by(song.parts[p], roster, kind)
  })
    and (every p, part in song.parts {
      if is_sung_by(part, roster, kind) { parts.has(p) }
    })
    and every j in 0..parts.size {
      every i in 0..j { parts[i] < parts[j] }
    }
}

pub spec fn are_called(called: [[Size]], song: Song, roster: Roster) -> Bool {
  called.size == roster.kinds.size
    and every kind, parts in called { are_parts_for(parts, kind, song, roster) }
}

fn parts_for(kind: Size, song: Song, roster: Roster) -> List<Size> {
  require kind < roster.kinds.size
  claim are_parts_for(result, kind, song, roster)

  var parts = List<Size>()
  for p, part in song.parts {
    if part.calls_for(roster.kinds[kind]) { parts.push(p) }
  }

  parts
}

// For each of the roster's kinds of section, returns the parts that call for it.
pub fn parts_by_kind(song: Song, roster: Roster) -> List<List<Size>> {
  claim are_called(result, song, roster)

  var called = List<List<Size>>()
  called.reserve(roster.kinds.size)
  for kind in 0..roster.kinds.size { called.push(parts_for(kind, song, roster)) }
  called
}

// One song in one key, ready to be tried on any section.
pub type Audition {
  pub readonly song: read Song,
  pub readonly roster: read Roster,
  pub readonly shift: Shift,
  pub readonly max_strain: Int,
  curves: List<Curve>,
  called: List<List<Size>>,
}
  claim @curves.size == @song.parts.size
    and every p, curve in @curves { curve.is_for(@song.parts[p].notes, @shift) }
  claim are_called(@called, @song, @roster)

pub spec fn Audition.casting(self) -> Casting {
  Casting { song: @song, shift: @shift, roster: @roster, max_strain: @max_strain }
}

pub fn Audition.new(song: Song, shift: Shift, roster: Roster, max_strain: Int) -> Audition {
  claim result.casting() == Casting { song, shift, roster, max_strain }

  var curves = List<Curve>()
  curves.reserve(song.parts.size)
  for part in song.parts {
    // allow(slow-guard): it adds one pass over the notes for each part, and not for each section.
    curves.push(Curve.of(part.notes, shift))
  }

  Audition { song, roster, shift, max_strain, curves, called: parts_by_kind(song, roster) }
}

// Returns the parts that call for a section.
inline fn Audition.parts_of(self, s: Size) -> [Size] {
  require s < @roster.sections.size
  claim every part in result { @casting().is_named(s, part) }
  claim every part in 0..@song.parts.size {
    if @casting().is_named(s, part) { result.has(part) }
  }

  claim result.is_empty() == not @casting().is_called(s)

  @called[@roster.sections[s].kind]
}

// Returns a section's strain on a part that calls for it, or none if that's out of its reach.
inline fn Audition.score(self, s: Size, part: Size) -> Int? {
  proved require @casting().is_named(s, part)
  claim (result is not none) == @casting().can_reach(s, part)
  claim if result is some(score) { score == @casting().strain(s, part) }

  range = @roster.sections[s].range
  proof strain.scores_are_plain(@curves[part], @song.parts[part].notes, @shift, range)
  @curves[part].strain(range)
}

// Returns the least strain of any of the parts, or none if they're all out of the section's reach.
inline fn Audition.least_strain(self, s: Size, parts: [Size]) -> Int? {
  proved require every part in parts { @casting().is_named(s, part) }
  claim (result is not none) == any part in parts { @casting().can_reach(s, part) }
  claim (result is some(least) and least <= @max_strain)
    == any part in parts { @casting().can_take(s, part) }

  var least: Int? = none
  for part in parts {
    score = @score(s, part) else continue
    least = min(least else score, score)
  }

  least
}

// Returns why a choir rests, given the positions of its sections, or none if it sings.
pub fn Audition.rest(self, choir: Size, sections: [Size]) -> Rest? {
  proved require @roster.has_sections(choir, sections)
  claim (result is none) == @casting().sings(choir)
  claim if result is some(rest) { rest.is_true_of(choir, @casting()) }

  var is_called = false
  for done, s in sections {
    invariant every t in sections[..done] { not @casting().is_stuck(t) }
    invariant is_called == any t in sections[..done] { @casting().is_called(t) }

    parts = @parts_of(s)
    if parts.is_empty() { continue }

    least = @least_strain(s, parts) else return Rest.out_of_reach(s)
    if least > @max_strain { return Rest.strained(s) }
    is_called = true
  }

  if is_called { none } else { Rest.not_called }
}

// The same, for a choir that's known to rest.
pub inline fn Audition.reason(self, choir: Size, sections: [Size]) -> Rest {
  proved require @roster.has_sections(choir, sections) and not @casting().sings(choir)
  claim result.is_true_of(choir, @casting())

  rest = @rest(choir, sections)
  prove rest is not none  // So the next line can't panic.
  rest else never
}

// Adds the parts that a section can take, and returns false if there are none.
inline fn Audition.add_choices(self, s: Size, parts: [Size], edit choices: List<Choice>) -> Bool {
  proved require every part in parts { @casting().is_named(s, part) }
  claim (old choices).is_prefix_of(choices)
  claim every at in (old choices).size..choices.size { @casting().can_take(s, choices[at].part) }
  claim result == (choices.size > (old choices).size)
  claim result == any part in parts { @casting().can_take(s, part) }

  first = choices.size
  for part in parts {
    score = @score(s, part) else continue
    if score <= @max_strain { choices.push(Choice { part, strain: score }) }
  }

  choices.size > first
}

// The section can take each of the candidate's choices.
spec fn is_fair(candidate: Candidate, choices: [Choice], casting: Casting) -> Bool {
  candidate.section < casting.roster.sections.size
    and casting.is_called(candidate.section)
    and candidate.end <= choices.size
    and every at in candidate.first..candidate.end {
      casting.can_take(candidate.section, choices[at].part)
    }
}

// Returns the sections that sing, and their choices. A choir sings only if each of its sections
// that the song calls for can take a part.
fn Audition.candidates(self) -> (List<Candidate>, List<Choice>) {
  spec casting = @casting()
  claim every candidate in result.0 {
    is_fair(candidate, result.1, casting)
      and casting.sings(@roster.sections[candidate.section].choir)
  }

  claim every s, section in @roster.sections {
    if casting.is_called(s) and casting.sings(section.choir) {
      any candidate in result.0 { candidate.section == s }
    }
  }

  var candidates = List<Candidate>(), choices = List<Choice>()
  var must_rest = List.filled(@roster.choirs.size, false)
  candidates.reserve(@roster.sections.size)
  choices.reserve(2 * @roster.sections.size)
  for s, section in @roster.sections {
    invariant every candidate in candidates { is_fair(candidate, choices, casting) }
    invariant every choir, rests in must_rest {
      rests == any t in 0..s { @roster.sections[t].choir == choir and casting.is_stuck(t) }
    }

    invariant every t in 0..s {
      if casting.is_called(t) and casting.sings(@roster.sections[t].choir) {
        any candidate in candidates { candidate.section == t }
      }
    }

    parts = @parts_of(s)
    if parts.is_empty() or must_rest[section.choir] { continue }

    first = choices.size
    if @add_choices(s, parts, edit choices) {
      prove not casting.is_stuck(s)
      candidates.push(Candidate { section: s, singers: section.singers, first, end: choices.size })
    } else {
      must_rest[section.choir] = true
    }
  }

  candidates.retain(candidate => not must_rest[@roster.sections[candidate.section].choir])
  (candidates, choices)
}

// Returns each section's part, if it sings, and whether the key is in doubt.
fn Audition.assign_parts(self) -> (List<Size?>, Bool) {
  claim @casting().allows(result.0)

  (candidates, choices) = @candidates()
  seats = seating.seat(candidates, choices, @song.parts.map(part => part.needs))
  var parts = List<Size?>.filled(@roster.sections.size, none)
  for at, part in seats.parts {
    invariant every s, seat in parts {
      if seat is some(own) {
        @casting().can_take(s, own) and @casting().sings(@roster.sections[s].choir)
      }
    }

    invariant every done in 0..at { parts[candidates[done].section] is not none }

    parts[candidates[at].section] = part
  }

  (parts, seats.is_in_doubt)
}

pub fn Lineup.of(song: Song, key: Size, roster: Roster, max_strain: Int) -> Lineup {
  require key < song.shifts.size
  spec casting = Casting { song, shift: song.shifts[key], roster, max_strain }
  claim result.key == key and result.is_sound(casting)

  audition = Audition(song, song.shifts[key], roster, max_strain)
  (parts, is_in_doubt) = audition.assign_parts()
  var seats = List<Seat?>(), voices = List.filled(song.parts.size, 0)
  seats.reserve(roster.sections.size)
  for s, section in roster.sections {
    invariant seats.size == s and voices.size == song.parts.size

    invariant every part, total in voices { total == casting.singers_on(part, parts[..s]) }

    if parts[s] is some(part) {
      score = audition.score(s, part)
      prove score is not none  // No seat is beyond its section's limits.
      seats.push(Seat { part, strain: score else never })
      voices[part] += section.singers
    } else {
      seats.push(none)
    }
  }

  prove seats.map(seat => seat?.part) == parts
  Lineup { key, seats, voices, is_in_doubt }
}

pub fn Lineup.singers(self) -> Int { @voices.sum() }

pub fn Lineup.strain(self) -> i128 {
  claim every casting: Casting {
    if @is_sound(casting) { result == casting.total_strain(@parts()) }
  }

  var total: i128 = 0
  for s, seat in @seats {
    invariant every casting: Casting {
      if @is_sound(casting) { total == casting.total_strain(@parts()[..s]) }
    }

    if seat is some(taken) { total += taken.strain }
  }

  total
}

// Returns the choirs that have a section with a seat.
pub fn Lineup.choirs(self, roster: Roster) -> List<Block> {
  claim every choir: Size {
    bits.holds(result, choir) == @has_choir(choir, @seats.size, roster)
  }

  var choirs = bits.empty_set(roster.choirs.size)
  for s, seat in @seats {
    if seat is not none { bits.add(edit choirs, roster.sections[s].choir) }
  }

  choirs
}

// One of the first `count` sections is the choir's, and has a seat.
pub spec fn Lineup.has_choir(self, choir: Int, count: Int, roster: Roster) -> Bool {
  any s in 0..min(count, min(@seats.size, roster.sections.size)) {
    roster.sections[s].choir == choir and @seats[s] is not none
  }
}

// It's a part that has fewer voices than it needs, and is none only if there's no such part.
pub spec fn is_thin_part(thin: Size?, voices: [Int], song: Song) -> Bool {
  voices.size == song.parts.size and match thin {
    some(p) => p < voices.size and voices[p] < song.parts[p].needs
    none => every p, part in song.parts { voices[p] >= part.needs }
  }
}

// Returns the first part that has fewer voices than it needs. With none, the key can be sung.
pub fn thin_part(voices: [Int], song: Song) -> Size? {
  require voices.size == song.parts.size
  claim is_thin_part(result, voices, song)

  for p, part in song.parts {
    if voices[p] < part.needs { return p }
  }

  none
}
