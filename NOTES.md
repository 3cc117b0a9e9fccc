# Notes

## Open questions about the spec
- **Does a choir rest as a whole?** Taken as yes. If a song calls for one of its sections, and that
  section can manage no part, the whole choir rests. Letting the others sing would add voices.
- **What is strain?** The spec gives no formula. It's taken as each note's milliseconds times the
  square of its semitones outside the comfortable pitches. A choirmaster should review that, and the
  default limit.
- **What makes one program better than another?** Taken as keeping promises first, and then the most
  singing. So several short songs may displace a long one that more people could sing.
- **What are a choir's "strengths"?** Taken as the sizes of its sections.
- **Should an even balance come before comfort?** Taken as yes. The largest section is seated first, on
  the thinnest part, so it may get the most strain that's allowed where a swap would strain nobody.
- **Should strain be limited over the whole program too?** Taken as no, so a choir may be at the limit
  in every song.
- **Should a part that's much shorter than its song get a warning?** Taken as no, so a phrase will do.
  But then missing verses, or a songs file that's cut short, can hide strain and notes out of reach.
- **Are whole milliseconds exact enough?** Taken as yes. Each note is rounded down, so 30 seconds of
  triplets at a tempo of 70 score 119700 and not 120000.
- **Should a key keep the committee's spelling?** Taken as no, so Gb is printed as F#, and C# as Db.
- **Should the CSV start with a byte-order mark?** Taken as no, which suits scripts. Excel needs one
  to show letters such as õ, unless the file is imported as UTF-8.

## Rules that must always hold
1. No section is counted on a part that has a note outside its stated limits, in the key that's sung.
2. Every strain score is exactly what a plain calculation, note by note, gives.
3. The voices shown on a part are exactly the singers of the sections on it, and nobody is counted
   twice in a song.
4. The program fits its time limit, with the gaps between songs.
5. Every choir that's left below its promised number of songs is named, and no other.
6. A song is sung at most once, in a key that's allowed, and with the voices that each part needs.
7. A section is only counted on a part that names it, and within `--max-strain`.
8. A choir is credited with a song just when it has a section on a part, and rests only for cause.
9. A key is only ruled out if no way to seat the sections meets its needs. A key in doubt is named.

## Other rules that a user would notice
- Songs are listed in the order of the songs file. No running order is suggested.
- A key's name means the nearest such key, and a tritone goes down. Write `+6` or `+7` to go up.
- A note's length is rounded down to a whole millisecond. One that's shorter than that is refused,
  as is a part that lasts longer than its song.
- A song lasts at most a day, and a section has at most a million singers, so that sums can't overflow.
- Names are matched whatever their case. A section's name that's in only one file gets a warning,
  unless every part is sung by `*`.
- A section is never split. One that can take several parts goes where the fewest voices are to
  spare, even if another part would strain it less. Balance counts no further, so use `needs` for it.
- A way to share out the sections is always found if there's one that leaves each part with as many
  voices to spare as the largest section has, if each part needs one voice, or if the sections are all
  of one size. A tighter way is searched for, and only then can a key be left in doubt.
- A choir is credited with a song even if the song calls for only some of its sections.
- A broken promise or an empty program is a result, and exits with 0.
- The same files and options always give the same program.
