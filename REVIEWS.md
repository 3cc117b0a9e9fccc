# Reviews

## 2027-01-09, of 068af03

**No bug was found.**

### What was tried
- About 12,000 random festivals, compared with a separate plain model: voices, strain, seats, required
  songs, refusals, intervals, shortfalls, "no time for it" and `--rows`. The 10,500 small ones were also
  checked by trying every seating of a key that's ruled out, and every program.
- About 2,500 seatings and 200 programs that were built from a known answer.
- Odd text: quotes, byte-order marks, line endings, separators, accents, formulas, names of a megabyte,
  and the same content twice. Also the edges of the options, pitches, lengths and singers.
- Files that were cut short, linked, piped, or replaced while being read, and the program's own output
  as its input. 150 large songs files gave the same output from a file as from a pipe.
- 5,000 choirs and 1,000 songs, with high promises, high `needs`, 255 keys a song, or 60 hours with
  intervals. The slowest plan took 1.4 s.

### For the owner to decide
None of these is counted as a bug, since the documents allow it or the program says what's wrong. But
each could hurt a user. The worst come first.

1. **A promise can be broken though some program keeps them all.** In 175 festivals that were too large
   to try in full, the promises and `--time` were set to just what a hidden program gives. 40 of the
   plans left choirs short, and one of those had only 30 choirs and 55 songs. Each did say "that was
   found", but "Choirs below their promise" doesn't say that the shortfall may be avoidable.
2. **A songs file that's cut short between parts or songs gets no warning.** Without the last five
   lines of example/songs.txt, Kodutee has no low voices, and `keys` calls C its best key, for 124
   singers and not 169. Should the plan say how many songs it read, or the file have a closing line?
3. **`timetable` and `parts` don't name the choirs below their promise.** With the example files and
   `--time 3m --gap 15s`, only `plan` says that Pärnu Meeskoor is one song short.
4. **One small section decides for its whole choir.** 60 altos rest because their 2 basses can't reach
   a note. The other way round, a promise counts as kept when 2 altos sing and 60 basses don't.
5. **Strain can be at the limit in every song.** One section was given 120000 in each of five songs in
   a row. And for balance, a section was given 120000 though another part would have cost it 0, and
   every part would still have had its `needs`.
6. **The file's order can get required songs refused.** Songs of 6, 6, 4 and 4 minutes, with
   `--time 30m --stretch 10m --interval 10m`, exit with 3 and "take 40:00". As 6, 4, 6, 4 they'd take
   30:00. The message doesn't mention the order or the intervals.
7. **`--rows` can leave a long plan,** which is NOTES.md's open question. For
   `bench/make_festival.py FOLDER 800 200`, `--time 20m --rows 3` prints 376 lines, and 286 of them are
   choirs below their promise.
8. **"Within its reach" leaves out songs that have too few voices.** A lone choir of 10 that can sing a
   song with no strain is told "0 songs are within its reach" if the part needs 11. That reads as a
   fault in its range. Neither README.md nor NOTES.md gives this rule.
9. **A key can be in doubt with thousands of voices to spare.** Take 300 Alto sections, Trebles of 9, 8
   and 3, two parts for `*` that need 1000 each, and two for Trebles that need 10 each. No seating
   works, but `keys` says that another "might". README.md expects doubt only where many parts compete
   for nearly every voice.
10. **A part that's exactly half of its song can be warned of.** Seven notes of one beat at a tempo of
    70 last 6 seconds. In a song of 0:12 they're "written out for only 0:05", since each is rounded
    down. Written as one note of seven beats, they get no warning.
11. **"Bar lines are ignored" holds only for a lone `|` between spaces.** `C4:2|D4:2` and a closing
    `||` are refused, with their line's number.

## 2027-01-09, a second review, of cf7e20d

**No bug was found.**

### What was tried
- 6,000 extreme festivals: sections of a million singers, day-long songs, pitches of 0 and 127, moves
  of up to 127 semitones, 70 kinds of section, 17 parts, huge gaps, promises and `--max-strain`, and
  numbers of choirs on either side of 64, 256 and 512. None crashed. In the 4,730 that weren't refused,
  the seats, strain, times, shortfalls and "no time for it" matched plain sums, and `plan`, `parts` and
  `timetable` agreed.
- The same output on one core or three, and without AVX-512 (under valgrind).
- 4,000 sets of odd names, in files with four separators, read back from the CSV of `parts` and `strain`.
- Parts that overlap, such as a middle line for sopranos and altos, canons of up to 40 parts, and songs
  of 5 seconds beside songs of 50 minutes. The slowest run took 4.5 s, for 5,000 choirs, 1,000 songs,
  promises of 500 and seven hours with intervals. README.md's slowest case is 2.3 s.
- Changing one thing: 3,200 plans with `--time` rising by a minute, and the choirs sorted by name.
- Lone CRs, files that aren't UTF-8, ways to write a time, and output that's full or closed.

### For the owner to decide
These are new, and the worst come first. None is counted as a bug, since the documents allow it or
leave it open.

12. **A comment that ends in a lone CR hides the songs after it, with no warning.** Put
    `# Avalaul\rsong: Koit\rrequired: first\r…`, with old Mac line endings, in front of
    example/songs.txt. The plan is just as it was without Koit, and exits with 0. It takes a file with
    mixed endings, since one with only CRs is refused. Should the songs file refuse a lone CR, as the
    choirs file does?
13. **Two choirs with one name become one, and a stray space makes one into two.** Take Kaja of Tartu
    with a Soprano, and Kaja of Võru with a Bass, told apart by a `town` column and promised the same.
    The basses rest because the other choir's sopranos can't reach a note. The other way round, with
    two spaces in one of Tartu Koor's rows and its promise on both, the plan says that Tartu Koor rests,
    and counts its 30 basses. Neither gets a warning.
14. **Sections can be left out of a song for their names, under "No choir rests."** Kaja has a
    `Soprano 1` and a `Soprano 2` of 30 each, and an `Alto` of 5. In a song for `Soprano` and `Alto`,
    only its 5 altos sing, and that counts toward its promise. There's no warning if another song names
    `Soprano 1` and `Soprano 2`, and another choir has a `Soprano`. Only `parts` shows it.
15. **A required song that can be sung may be refused, even in a small festival.** For 24 sections and
    a canon of 8 parts, with `needs` taken from a known seating, 46 of 60 runs exited with 3 and "no key
    is known to have enough voices". With `needs` 2% lower it was 5, and with 5% lower it was 1. With 4
    parts it never happened. The message doesn't say that lowering `needs` may help.
16. **A dotted note loses its dot.** `A5:2.` is read as 2 beats, with no warning. A musician who means
    3 gets two thirds of the strain.
17. **A choirs file that's cut short gets no warning either** (see 2). If `singers` is its last column,
    a last row that's cut from 40 to 4 is read as 4 singers.
18. **"The best program that was found" can get worse with more time.** For
    `bench/make_festival.py FOLDER 800 200 2` and `--gap 20s`, 35 minutes leave 84 choirs short by 165
    songs, and 36 minutes leave 85 short by 169. That was the only such step in the 3,200 plans. Also,
    sorting the choirs by name changed one song's key in 3 of 40 one-hour plans.
