# reach: festival songs within reach

`reach` checks every song in every allowed key against every choir's voices. It recommends keys and
a program, with the voices on each part, the choirs that rest in each song, and any choir that's left
below its promised number of songs.

    stet build -o tmp/reach
    tmp/reach plan example/choirs.csv example/songs.txt --time 10m --gap 30s

That prints, among the rest:

    2. Väike kägu in F, 1:50
      124 singers from 4 choirs, with a strain of 2140
      Melody: 78, Alto: 46
      Resting:
        Pärnu Meeskoor  no part is for its sections

    Choirs below their promise:
      Pärnu Meeskoor  sings 2 of 3 promised  4 songs are within its reach

| Command | What it prints |
|-|-|
| `plan CHOIRS SONGS --time T` | The program. `--gap` is the pause between songs. |
| `parts CHOIRS SONGS --time T` | Each section's part in each song of that same program, as CSV. |
| `keys CHOIRS SONGS` | Each song's voices and strain in each allowed key, and its best key by itself. |
| `strain CHOIRS SONGS` | The score of every part in every key against every section, as CSV. |

It exits with 1 for a mistake in a file, and with 2 for a wrong option or a file that can't be read.

## The two files
Both are UTF-8. A pitch is an English name, such as `C4` (middle C), `F#3` or `Bb2`, or a MIDI
number. **B is the Estonian H, and Bb is the Estonian B.**

The choirs are in a CSV file, separated by commas or semicolons, with a row for each section. A
section is comfortable from `easy_low` to `easy_high`, and can't go past `lowest` or `highest`.
`promised` is the choir's number of songs, and only its first row needs it.

    choir,promised,section,singers,lowest,easy_low,easy_high,highest
    Pärnu Meeskoor,3,Tenor,22,A2,C3,F4,A4
    Pärnu Meeskoor,,Bass,26,D2,F2,B3,E4

The songs are in a text file, where a line that starts with `#` is a comment.

    song: Meremeeste laul
    length: 2:40
    tempo: 96
    key: Dm
    allowed: Cm Dm +2

    part: Melody
      sung by: Tenor
      needs: 10
      notes: D4:1.5 E4:0.5 F4:2 | G4:1/3 F4:2/3 r:1 D4:2
    part: Bass
      notes: D3:4 | G2:2 A2:2

- `length` is the song's time on stage, and `tempo` is in beats a minute.
- `key` is the written key. `allowed` lists keys, or moves in semitones. Without it, only the written
  key is allowed.
- `sung by` lists the sections that may take the part, or is `*` for any. By default it's the part's
  own name. `needs` is the fewest voices that the part can do with, and is 1 by default.
- A note is a pitch, or `r` for a rest, and its beats. Bar lines are ignored. Use as many `notes`
  lines as you like, and write out every verse, since strain adds up over time.

## How it chooses
- A note's **strain** is its milliseconds times the square of its semitones outside the section's
  comfortable pitches. A section can take a part if every note is within its limits, and the notes'
  strain adds up to at most `--max-strain`. That's 120000 by default, or 30 seconds at two semitones.
- A **choir rests** if the song calls for none of its sections, or for one that can take no part.
- A **key can be sung** if every part has the voices that it needs.
- The **best program** gives the most promised songs. Ties go to the most singers times seconds, then
  the least strain, and then the least transposing.

With up to 200,000 candidate programs it tries them all, and says "The best program". Otherwise it
searches, and says "The best program that was found", since a better one may exist.

## Speed
On four cores with AVX-512, for festivals that `bench/make_festival.py FOLDER CHOIRS SONGS` writes:

| | 1,000 choirs, 200 songs | 5,000 choirs, 1,000 songs |
|-|-|-|
| `plan`, for one to four hours | 6 to 8 ms, 6 MB | 25 to 30 ms, 15 MB |
| `parts`, for two hours | 8 ms, 7 MB | 32 ms, 20 MB |
| `keys` | 3 ms, 5 MB | 17 ms, 10 MB |
| `strain`, which prints 1 GB or 27 GB | 60 ms, 5 MB | 1.3 s, 10 MB |

Those times are with the output thrown away. A file or a pipe adds 0.1 to 0.3 s for each GB. A
long program with a promise that can't be kept takes two or three times as long to plan.

## What's proved, and what isn't
The proofs cover the values that are worked out from the two files. Reading the files, which includes
adding up a part's time on each pitch, and printing the results are only tested.

Proved:
- The tables that the vector code makes for a part give exactly the strain that a plain calculation
  does. They call it out of reach just when a note is outside the section's limits.
- The program has no song twice, and has the right running time.
- The program's shortfalls are all the choirs below their promise and no others, each with its number
  of songs, given which choirs sing in each song.

Checked on every run, with a proof that the check isn't skipped:
- The program fits its time limit and uses only allowed keys, and the voices shown on each part are
  at least those that it needs.
- `parts` puts no section on a part that has a note outside its limits.

Only tested, by examples, by plain versions on generated festivals, and by a script on a festival of
1,000 choirs:
- The voices, total strain and resting choirs that `plan` and `keys` show. They come from vector code
  that tries all of a song's keys at once, and are compared with the section-by-section lineup that
  `parts` prints. So for those two commands, it's only tested that no section is counted outside its
  limits and that the totals add up.
- That each row of `strain` has the score that belongs to it.
- `sung by`, `--max-strain`, the sharing out of sections among parts, and how good the program is.
