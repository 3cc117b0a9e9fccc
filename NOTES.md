# Notes

## Rules that must always hold
1. A section is only counted on a part that names it, has no note outside its stated limits in the key
   that's sung, and is within `--max-strain`.
2. Every strain score is exactly what a plain calculation, note by note, gives.
3. The voices shown on a part are exactly the singers of the sections on it, and nobody is counted
   twice in a song.
4. A choir is credited with a song just when it has a section on a part, and rests only for cause.
5. A key is only ruled out if no way to seat the sections meets its needs. A key in doubt is named.
6. A song is sung at most once, in a key that's allowed, and with the voices that each part needs.
7. A printed key is always the key that's sung, however it's spelled.
8. The program fits its time limit, with its gaps and intervals, and no stretch passes `--stretch`. The
   timetable's times add up exactly.
9. A program has every required song, with the first and last in their places. It's only refused if
   a required song has no usable key or is longer than a stretch, or the required songs alone overrun.
10. A song only has "no time for it" if adding it would pass `--time`, with the intervals then needed.
11. If `plan` says "The best program", with no "that was found", then no program that has every
    required song and fits the time is better, in any of its songs' usable keys.
12. The same files and options always give the same program, in `plan`, `parts` and `timetable` alike,
    and whatever `--rows` is.
13. Each of those three commands names every choir that's left below its promised number of songs, and
    no other.
14. Where a list is cut, the rows that are shown and the number in its closing line add up to the whole
    list.
15. A song is warned of as unfinished just when one of its parts lasts less than half of it, however
    large the file is.
16. No line ending can hide a song: it's read, or the file is refused.
17. The spaces between a name's words never change who sings.

## Other rules that a user would notice
### Reading the files and options
- A vertical tab, a form feed, U+0085, U+2028 and U+2029 don't end a line, though an editor may show
  them so. A comment in which one is followed by a field, such as `song:`, is a mistake, by rule 16.
- A space in a name is any that Unicode counts as white space, which leaves out the zero-width ones.
- The value of `required` is in lower case, so `Yes` is a mistake.
- A key's name means the nearest such key, and a tritone goes down. Write `+6` or `+7` to go up.
- A note's length is rounded down to a whole millisecond, so 30 seconds of triplets at a tempo of 70
  score 119700 and not 120000, and a part that's exactly half of its song can be warned of.
- A note of under a millisecond is refused, as is a part that lasts longer than its song.
- A song lasts at most a day, and a section has at most a million singers, so that sums can't overflow.
- A `--rows` too large for a 64-bit integer is a wrong option.

### Who sings
- A choir's "strengths" are the sizes of its sections.
- A choir rests as a whole, however small the section that can manage no part. And it's credited with a
  song even if the song calls for only some of its sections.
- Strain is limited in each song, and not over the program, so a choir may be at the limit in all.
- A section is never split, and balance comes before comfort. Of those that can take several parts,
  the largest is seated first. Each goes where the fewest voices are to spare, even if another part
  would strain it less. Balance counts no further, so use `needs` for it.
- A way to share out the sections is always found if there's one that leaves each part with as many
  voices to spare as the largest section has, if each part needs one voice, or if the sections are all
  of one size. A tighter way is searched for, and only then can a key be left in doubt.

### The program
- Several short songs may displace a long one that more people could sing, if they keep more promises.
- Songs aren't reordered to save an interval, even if that gets the required songs refused.
- The 200,000 candidate programs are counted among those that have every required song, and that fit
  with their intervals.
- A broken promise or an empty program is a result, and exits with 0.

### What's printed
- A song counts as within a choir's reach even if it's longer than a stretch or than `--time`.
- `timetable` doesn't say whether its program is the best, or which keys are in doubt. `plan` does.
- A name is printed with the spaces that were typed, and a choir as its first row has it. But a warning
  gives a section's name as it's matched, in lower case and with single spaces.

### Warnings
Warnings change neither the output nor the exit code. They come before the output, in this order:
1. A section's name that's in only one file gets a warning, unless every part is sung by `*`.
2. A song's warning for a name that it doesn't call for gives its first name that's alike. `Soprano 1`
   isn't like `Soprano 2`, and a part for `*` calls for everyone. These are in the songs' order, and
   then as the choirs file first has the names.
3. Each unfinished song gets one warning, in the file's order. It names the first of equally short
   parts, and gives times rounded down to a second.
4. `parts` and `timetable` warn of broken promises, in `plan`'s order.
