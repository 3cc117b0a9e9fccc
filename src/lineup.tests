import random
import ./choirs
import ./samples
import ./songs
import ./song_file

const choirs_text = """
  choir,promised,section,singers,lowest,easy_low,easy_high,highest
  Wide,0,Alto,10,F3,A3,D5,E5
  Wide,,Bass,5,E2,G2,A3,D4
  Wide,,Treble,3,C5,C5,C5,C5
  Narrow,0,Bass,2,E2,G2,A3,D4
  Narrow,,Alto,7,G3,A3,A4,C5
  Children,0,Treble,30,C4,D4,C5,E5
  """

const song_text = """
  song: Koit
  length: 2:00
  tempo: 60
  key: C
  allowed: C D
  part: Alto
  needs: 17
  notes: C5:2
  part: Bass
  notes: C3:2
  """

fn lineup_of(key: Size, max_strain: Int) -> Lineup {
  (song, roster) = (song_file.parse(song_text)[0], choirs.parse(choirs_text))
  Lineup.of(song, key, roster, max_strain)
}

fn rests_in(song: Song, key: Size, roster: Roster, max_strain: Int) -> List<Rest?> {
  (audition, sections) =
    (Audition(song, song.shifts[key], roster, max_strain), roster.sections_by_choir())
  List.filled_by(roster.choirs.size, choir => audition.rest(choir, sections[choir]))
}

fn rests_of(key: Size, max_strain: Int) -> List<Rest?> {
  rests_in(song_file.parse(song_text)[0], key, choirs.parse(choirs_text), max_strain)
}

test "a choir sings without the sections that the song doesn't call for" {
  lineup = lineup_of(0, max_strain: 18_000)
  expect rests_of(0, 18_000) == [none, none, some(:not_called)]
  expect lineup.voices == [17, 7] and lineup.singers() == 24 and lineup.strain() == 18_000
  expect thin_part(lineup.voices, song_file.parse(song_text)[0]) is none
}

test "a whole choir rests if one section would strain too much" {
  lineup = lineup_of(0, max_strain: 17_999)
  expect rests_of(0, 17_999)[1] == some(:strained(4)) and lineup.voices == [10, 5]
  expect thin_part(lineup.voices, song_file.parse(song_text)[0]) == 0
}

test "no allowance for strain lets a section past its limits" {
  lineup = lineup_of(1, max_strain: Int.max_value())
  expect rests_of(1, Int.max_value())[1] == some(:out_of_reach(4)) and lineup.voices == [10, 5]
}

test "a lineup matches a plain calculation" (seed: u64, max_strain: u16) {
  var rng = random.new(seed)
  roster = samples.any_roster(edit rng, 6)
  song = samples.any_song(edit rng, "Song", max_parts: 4, max_keys: 3)
  for key, shift in song.shifts {
    lineup = Lineup.of(song, key, roster, max_strain)
    rests = rests_in(song, key, roster, max_strain)
    var voices = List.filled(song.parts.size, 0)
    for s, section in roster.sections {
      choir_sings = samples.plain_choir_sings(song, shift, roster, section.choir, max_strain)
      is_called = song.parts.any(part => part.sung_by.has(section.name))
      expect (rests[section.choir] is none) == choir_sings
      expect (lineup.seats[s] is not none) == (choir_sings and is_called)

      seat = lineup.seats[s] else continue
      part = song.parts[seat.part]
      expect part.sung_by.has(section.name) and seat.strain <= max_strain
      expect samples.plain_strain(part.notes, shift, section.range) == seat.strain
      voices[seat.part] += section.singers
    }

    expect lineup.voices == voices
  }
}
