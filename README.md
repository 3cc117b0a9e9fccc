# reach: festival songs within reach

`reach` helps the committee of a song festival to choose a program that the massed choirs can manage.
You give it one file of choirs and one of songs, and it checks every song in every allowed key against
every section of every choir. It recommends the songs and their keys, shows the voices on each part and
the choirs that rest, and names any choir that's left below its promised number of songs.

It's proved never to count a section on a part that's outside its limits, and to add up the singers and
the strain exactly. That the program is the best one is only tested, and so are reading the files and
most of the printing. The last section of this page has the details.

## Planning a program
From this folder, these commands build `reach` and plan three minutes of the example's songs, with 15
seconds between one song and the next.

    stet build -o tmp/reach
    tmp/reach plan example/choirs.csv example/songs.txt --time 3m --gap 15s

The second command prints this:

    The best program has 3 songs, and takes 2:50 of 3:00.

    1. Hommikutuul in E (-3), 1:05
      203 singers from 5 choirs, with a strain of 117000
      Soprano: 78, Alto: 46, Tenor: 35, Bass: 44
      No choir rests.

    2. Väike kägu in F, 0:30
      124 singers from 4 choirs, with a strain of 8560
      Melody: 78, Alto: 46
      Resting:
        Pärnu Meeskoor  no part is for its sections

    3. Kodutee in C (-2), 0:45
      169 singers from 4 choirs, with a strain of 164970
      High voices: 100, Low voices: 69
      Resting:
        Võru Kirikukoor  too much strain for its Tenor

    Songs left out:
      Meremeeste laul  no time for it
      Põhjatäht        too few voices on a part, in every allowed key

    Choirs below their promise:
      Pärnu Meeskoor  sings 2 of 3 promised  3 songs are within its reach

"E (-3)" means that the song is sung in E, three semitones below its written key. Strain measures how
long and how far the sections sing outside their comfortable pitches, so less is better.

## The two files
Both files are in UTF-8. A pitch is an English name, such as `C4` (middle C), `F#3` or `Bb2`, or a MIDI
number. **B is the Estonian H, and Bb is the Estonian B.** Names are matched whatever their case, and
any run of spaces in one, even no-break spaces, counts as one space. A tab in a name is a mistake.

The choirs are in a CSV file, separated by commas or semicolons, with a row for each section. A
section is comfortable from `easy_low` to `easy_high`, and can't go past `lowest` or `highest`.
`promised` is the choir's number of songs, and only its first row needs it. **A choir is known by its
name alone, so two choirs need two names,** even if another column gives their towns.

    choir,promised,section,singers,lowest,easy_low,easy_high,highest
    Pärnu Meeskoor,3,Tenor,22,A2,C3,F4,A4
    Pärnu Meeskoor,,Bass,26,D2,F2,B3,E4

The songs are in a text file, where a line that starts with `#` is a comment. Lines end in LF or
CR LF. A CR that isn't followed by an LF is a mistake, even in a comment.

    song: Meremeeste laul
    length: 2:40
    tempo: 96
    key: Dm
    allowed: Cm Dm +2

    part: Melody
      sung by: Tenor
      needs: 10
      notes: D4:1.5 E4:0.5 F4:2 | G4:1/3 F4:2/3 r:1 D4:2
    part: Bass
      notes: D3:4 | G2:2 A2:2

- `length` is the song's time on stage, and `tempo` is in beats a minute.
- `required` is `yes` for a song that the program has to have, `first` for the one that opens it,
  `last` for the one that closes it, or `no`, which is the default.
- `key` is the written key. `allowed` lists keys, or moves in semitones. Without it, only the written
  key is allowed. A key is printed as `allowed` first names it, or else as `key` does, in any octave,
  so `+12` from Gb is "Gb (+12)". One that neither names gets its usual name.
- `sung by` lists the sections that may take the part, or is `*` for any. By default it's the part's
  own name. `needs` is the fewest voices that the part can do with, and is 1 by default.
- A part for `Soprano` isn't for a `Soprano 1` section, nor the other way round. But those names are
  **alike**, since one is the other, a space, and something more. If a song calls for one and not the
  other, every command warns of it on standard error. To have both sing, list both in `sung by`.
  **`S1` and `First Soprano` aren't like `Soprano`,** so they can sit out its song with no warning.
- A note is a pitch, or `r` for a rest, and its beats. Use as many `notes` lines as you like, and
  write out every verse, since strain adds up over time.
- A bar line is a lone `|` between spaces, and is ignored. `||` and `C4:2|D4:2` are mistakes.
- **Write a dotted note's whole length.** Two beats with a dot are `F5:3`, and `F5:2.` is a mistake.
- If a part's notes and rests last **less than half** of its song's `length`, verses may be missing, so
  every command warns of that song on standard error, and names its shortest part.

## Commands and options
| Command | What it does |
|-|-|
| `plan CHOIRS SONGS --time T` | It prints the program. |
| `parts CHOIRS SONGS --time T` | It prints each section's part in each song of that same program, as CSV. |
| `timetable CHOIRS SONGS --time T --start 19:00` | It prints when each song and interval of that same program starts, and when it ends. |
| `keys CHOIRS SONGS` | It prints each song's voices and strain in each allowed key, and marks its best key by itself. |
| `strain CHOIRS SONGS` | It prints the score of every part in every key against every section, as CSV. |

For the first three, `--time` is the program's time limit, and `--gap` is the pause between songs. For a
concert with intervals, they also take `--stretch`, which is the longest that songs may run with no
interval, and `--interval`, which is how long one lasts.

    tmp/reach timetable example/choirs.csv example/songs.txt --time 5m --gap 15s \
      --stretch 90s --interval 1m --start 19:00

That prints this timetable:

    19:00:00  Hommikutuul in E (-3)
    19:01:05  Interval
    19:02:05  Väike kägu in F
    19:02:50  Kodutee in C (-2)
    19:03:35  End

`parts` and `timetable` also warn on standard error of each choir that's below its promise. Here there's
one warning:

    reach: warning: Pärnu Meeskoor sings 2 of 3 promised

For a plan that's short enough to read at a meeting, give `plan` the option `--rows N`, where N is a
whole number, 1 or more. Each song's `Resting:`, and `Songs left out:`, then shows its first N rows and
counts any others. With `--rows 1`, the first example's list of songs becomes this:

    Songs left out:
      Meremeeste laul  no time for it
      and 1 more

The program is the same, with all of its songs, voices and intervals. **The choirs below their promise
and the keys in doubt are never cut,** since each of those has to be named.

The CSV that's printed has no byte-order mark. **In a spreadsheet, import it as UTF-8,** or letters such
as õ may be garbled.

`reach` exits with 1 for a mistake in a file, with 2 for a wrong option or a file that can't be read,
with 3 if the required songs can't be sung or don't fit the time, and with 101 if its output can't be
written.

## How it chooses
- A note's **strain** is its milliseconds times the square of its semitones outside the section's
  comfortable pitches. A section can take a part if every note is within its limits, and the notes'
  strain adds up to at most `--max-strain`. That's 120000 by default, or 30 seconds at two semitones.
- A **choir rests** if the song calls for none of its sections, or for one that can take no part.
- A **key can be sung** if the sections can be shared out so that every part has the voices that it
  needs. Where parts compete for nearly every voice that they could have, the search for a way may give
  up. That key is **in doubt**: it isn't used, and `plan` and `keys` say that another seating might meet
  its needs.
- The **best program** gives the most promised songs. Ties go to the most singers times seconds, then
  the least strain, and then the least transposing. Only programs with every **required song** count,
  and its key is chosen with the rest.
- The **running order** is the file's, apart from the first and last songs.
- A **stretch** is a run of songs and their gaps, and lasts at most `--stretch`. An **interval** takes
  the place of a gap, so it can't be shorter than one, and it counts toward `--time`. A program has as
  few as its order allows. They're placed to keep the longest stretch short, and then as late as can be.

With up to 200,000 candidate programs it tries them all, and says "The best program". With more, or
if a key is in doubt, it says "The best program that was found", since a better one may exist.

## Limits
- **In "the best program that was found", a shortfall may be avoidable.** Another program might keep
  that promise. More time may not help, and can even give a worse program.
- **A key can be in doubt where only some of its parts are tight,** however many voices the others have
  to spare. That can get a required song refused, even one that could be sung. Lowering the tight parts'
  `needs` a little usually settles it.
- **A song is within a choir's reach only in a key that has enough voices on every part.** So a choir
  may be told that a song isn't within its reach, though it could sing its own parts with ease.
- **A file that's cut short may be read as a whole one,** with no warning. The last song may then lack a
  part, or the last section may have 4 singers and not 40.

## Speed
These times were measured on four cores with AVX-512, for festivals that
`bench/make_festival.py FOLDER CHOIRS SONGS` writes.

| | 1,000 choirs, 200 songs | 5,000 choirs, 1,000 songs |
|-|-|-|
| `plan`, for one to four hours | 6 to 8 ms, 6 MB | 25 to 30 ms, 15 MB |
| `parts`, for two hours | 8 ms, 7 MB | 32 ms, 20 MB |
| `keys` | 3 ms, 5 MB | 17 ms, 10 MB |
| `strain`, which prints 1 GB or 27 GB | 60 ms, 5 MB | 1.3 s, 10 MB |

Those times are with the output thrown away. A file or a pipe adds 0.1 to 0.3 s for each GB. A
long program with a promise that can't be kept takes two or three times as long to plan. A key whose
parts compete for nearly every voice can take some 50 ms more of one core.

With intervals, `plan` takes about 50 ms for four hours of the smaller festival. The slowest cases
that we found took 0.5 s for that festival, and 4.5 s for the larger one, with promises of 500 songs and
seven hours with intervals. Trying nearly 200,000 candidates for 1,000 choirs and 200 songs, with
required songs in several keys, takes up to 0.2 s.

## What's proved, and what isn't
The proofs start from the choirs and songs as they were read, with each note's length rounded down to a
whole millisecond. They end at the answers that are handed over to be printed. **Reading and printing
are only tested,** apart from the scores that `strain` prints. The rules that the proofs use are written
out in src/rules.stet, src/program.stet and src/schedule.stet, and at the top of src/strain.stet.

These rules are proved for every key that `keys` shows, and every song that `plan` or `parts` does:
- The voices on each part, the singers and the strain are exactly the plain totals of one way to seat
  the sections, in which nobody is counted twice. That holds however large the totals are.
- In that seating, a section is only on a part that names it in `sung by`, has no note outside its
  limits, and is within `--max-strain`.
- A choir counts as singing just when one of its sections has a seat. Then all of its sections that
  the song calls for have one.
- A choir rests only if the song calls for none of its sections, or for one that can take no part.
  The reason that `plan` gives is true.
- A key is marked as short of voices just when that seating leaves a part below its `needs`.
- The seats that `parts` is given to print keep those rules too, and each has its plain strain.

These are proved of the program:
- Without `--stretch`, it fits its time limit, with the gaps.
- It has no song twice, and each is in an allowed key, with the voices that each part needs.
- A first song opens it, a last song closes it, and the others are in the file's order.
- No stretch passes `--stretch`. There are as few intervals as the running order allows. They're placed
  to make the longest stretch as short as it can be, and then as late as they can be.
- Each song starts exactly a gap or an interval after the one before ends, and the running time is
  the sum of the songs, gaps and intervals.
- It's only refused for one of two reasons:
  - No usable key was found for a required song, or the song is longer than a stretch. Just those songs
    are listed, in the file's order. **That no usable key is missed is only tested.**
  - The required songs alone pass the time limit. The time that's reported for them is exact.
- Every choir that's below its promise is listed, with the number of songs that it sings, and no other.
- It isn't marked as the best if any key is listed as in doubt.

These are proved of keys' names and unfinished parts:
- The name that's chosen for a key reads back as the key that's sung, however it's spelled.
- A song counts as unfinished just when one of its parts lasts less than half of it. The part that's
  picked is the shortest, or the first of equals.

This is proved of `--rows`:
- When a list is cut, the rows that are picked are its first N, and they and the count of the others add
  up to the whole list.

This is proved of `strain`:
- Each row ends in exactly the score that a plain calculation gives for its section. It says "out of
  reach" instead just when a note is outside that section's limits.

These rules are checked on every run instead, and the command stops if one is broken. It's proved that
the check is never skipped:
- The program has every required song, and with `--stretch`, it still fits its time limit. The search
  is only tested to keep to those two rules.
- The seats that `parts` prints add up to the voices and strain that `plan` shows, and so meet
  `needs`. They're worked out by different code, which is only tested to choose alike.

The proofs are about runs that finish, and don't rule out every crash.

The rest is only tested, by examples, by plain versions on generated festivals, and by a script on a
festival of 1,000 choirs:
- Reading the files and the options is only tested. That includes line endings, numbers of beats,
  matching names whatever their spaces, the warnings about names, alike or not, and adding up a part's
  time, both on each pitch and in all.
- So is printing, apart from the scores above. That includes the names in each row of `strain`, that it
  goes through every song, key, part and run of sections, and the count under "Choirs" in `keys`.
- Tests check that `plan`, `parts` and `timetable` print the same program and name the same choirs as
  below their promise. They check a timetable's lines too, which includes when each interval starts.
- They check which lists `--rows` cuts, and that it changes nothing else in the plan.
- They check which spelling a key gets, that its name is printed for the right song and shift, and that
  each unfinished song's warning is printed.
- They check which part a section gets when it could take several, and that no other seating would meet
  the `needs` of a key that's ruled out.
- They check that "The best program" is the best, and that "no time for it" is true, by trying every song
  in every key. A program of just the required songs would satisfy the proofs.
- They check the best key, how good "The best program that was found" is, which keys are in doubt, which
  reason is given for a song that's left out or refused, and how many songs are within a choir's reach.

To run the proofs and the tests, use `stet prove` and `stet test --scripts`. If you're going to change
the code, start with [ARCHITECTURE.md](ARCHITECTURE.md) and the rules in [NOTES.md](NOTES.md).
