# Notes

## Open questions about the spec
- Should a warning keep the stray spaces in a section's name? Names are to be "printed as now", but a
  warning stands for every spelling of a name, and gives it as it's matched, in lower case. So **it has
  single spaces too.** Everywhere else, names keep the spaces that were typed.

## Rules that must always hold
1. No section is counted on a part that has a note outside its stated limits, in the key that's sung.
2. Every strain score is exactly what a plain calculation, note by note, gives.
3. The voices shown on a part are exactly the singers of the sections on it, and nobody is counted
   twice in a song.
4. The program fits its time limit, with its gaps and intervals, and no stretch passes `--stretch`.
5. Every choir that's left below its promised number of songs is named, and no other.
6. A song is sung at most once, in a key that's allowed, and with the voices that each part needs.
7. A section is only counted on a part that names it, and within `--max-strain`.
8. A choir is credited with a song just when it has a section on a part, and rests only for cause.
9. A key is only ruled out if no way to seat the sections meets its needs. A key in doubt is named.
10. A printed key is always the key that's sung, however it's spelled.
11. A song is warned of as unfinished just when one of its parts lasts less than half of it, however
    large the file is.
12. A program has every required song, with the first and last in their places. It's only refused if
    a required song has no usable key or is longer than a stretch, or the required songs alone overrun.
13. A song only has "no time for it" if adding it would pass `--time`, with the intervals then needed.
14. `plan`, `parts` and `timetable` show the same program, and the timetable's times add up exactly.
15. If `plan` says "The best program", with no "that was found", then no program that has every
    required song and fits the time is better, in any of its songs' usable keys.
16. `--rows` never changes the program: its songs, keys, intervals, times and totals are the same.
17. Where a list is cut, the rows that are shown and the number in its closing line add up to the whole
    list.
18. No line ending can hide a song: it's read, or the file is refused.
19. The spaces between a name's words never change who sings.
20. `plan`, `parts` and `timetable` name the same choirs as below their promise.

## Other rules that a user would notice
- A choir rests as a whole. If a song calls for one of its sections, and that section can manage no
  part, none of its sections sing.
- A note's strain is its milliseconds times the square of its semitones outside the comfortable
  pitches. It's limited in each song, and not over the program, so a choir may be at the limit in all.
- A better program keeps more of the promises, and then has more singing. So several short songs may
  displace a long one that more people could sing.
- A choir's "strengths" are the sizes of its sections.
- Apart from the first and the last, songs keep the file's order, even if another order would save an
  interval.
- A vertical tab, a form feed, U+0085, U+2028 and U+2029 don't end a line, though an editor may show
  them so. A comment in which one is followed by a field, such as `song:`, is a mistake, by rule 18.
- The value of `required` is in lower case, so `Yes` is a mistake.
- The 200,000 candidate programs are counted among those that have every required song, and that fit
  with their intervals.
- A song counts as within a choir's reach even if it's longer than a stretch or than `--time`.
- `timetable` doesn't say whether its program is the best, or which keys are in doubt. `plan` does.
- A key's name means the nearest such key, and a tritone goes down. Write `+6` or `+7` to go up.
- A key is printed as its song's `allowed` line first names it, or else as its `key` line does, or
  else by its usual name. Keys that are whole octaves apart are spelled alike.
- A note's length is rounded down to a whole millisecond, so 30 seconds of triplets at a tempo of 70
  score 119700 and not 120000. A note of under a millisecond is refused, as is a part that lasts
  longer than its song.
- A part's rests count toward its length. Each unfinished song gets one warning, in the file's order
  and after those about names. It names the shortest part, or the first of equals, and gives times
  rounded down to a second. It changes neither the output nor the exit code.
- A song lasts at most a day, and a section has at most a million singers, so that sums can't overflow.
- A space in a name is any that Unicode counts as white space, which leaves out the zero-width ones. A
  choir is printed as its first row has it.
- A section's name that's in only one file gets a warning, unless every part is sung by `*`.
- A song gets a warning for each section's name that it doesn't call for, if it calls for one that's
  alike, and the warning gives its first such name. `Soprano 1` isn't like `Soprano 2`, and a part for
  `*` calls for everyone. These come after the other warnings about names, in the songs' order and then
  as the choirs file first has the names. They change neither the output nor the exit code.
- A section is never split, and balance comes before comfort. Of those that can take several parts,
  the largest is seated first. Each goes where the fewest voices are to spare, even if another part
  would strain it less. Balance counts no further, so use `needs` for it.
- A way to share out the sections is always found if there's one that leaves each part with as many
  voices to spare as the largest section has, if each part needs one voice, or if the sections are all
  of one size. A tighter way is searched for, and only then can a key be left in doubt.
- A choir is credited with a song even if the song calls for only some of its sections.
- A broken promise or an empty program is a result, and exits with 0. `parts` and `timetable` warn of
  broken promises in `plan`'s order, after all other warnings and before their output.
- A `--rows` too large for a 64-bit integer is a wrong option.
- The CSV that's printed has no byte-order mark.
- The same files and options always give the same program.
