# Notes

## Open questions about the spec
- **Does a choir rest as a whole?** Taken as yes. If a song calls for one of its sections, and that
  section can manage no part, the whole choir rests. Letting the others sing would add voices.
- **What is strain?** The spec gives no formula. It's taken as each note's milliseconds times the
  square of its semitones outside the comfortable pitches. A choirmaster should review that, and the
  default limit.
- **What makes one program better than another?** Taken as keeping promises first, and then the most
  singing. So several short songs may displace a long one that more people could sing.
- **What are a choir's "strengths"?** Taken as the sizes of its sections.

## Rules that must always hold
1. No section is counted on a part that has a note outside its stated limits, in the key that's sung.
2. Every strain score is exactly what a plain calculation, note by note, gives.
3. The voices shown on a part are exactly the singers of the sections on it, and nobody is counted
   twice in a song.
4. The program fits its time limit, with the gaps between songs.
5. Every choir that's left below its promised number of songs is named, and no other.
6. A song is sung at most once, in a key that's allowed, and with the voices that each part needs.
