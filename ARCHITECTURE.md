# A map of the code
**Start with `run` and `read_and_plan` in src/main.stet,** which call each step below in turn. Then
read src/rules.stet, which says who may sing what, and `Program.is_right` in src/program.stet, which
says what a program has to be. Much of the other code is a faster way to meet those two.

`stet doc FILE --code` prints a file without its proofs. All the modules named here are in src/.

## From the files to the output
| Step | What it makes | Start in | Then |
|-|-|-|-|
| Read the choirs | a `Roster` | choirs | simple_csv, input, pitch |
| Read the songs | each `Song`, in songs | song_file | text_lines, song_fields, profile, notes |
| Put them together | a `Festival`, and its warnings | festival | parallel_read, for a large file |
| Try every key | each `Version`, and the `Shortlist` | survey | See "Who sings what" |
| Choose | a `Program` | program | See "Choosing a program", and schedule |
| Print | text or CSV | report, timetable, sheets | scores, page, times |

## Words
| Word | What it means |
|-|-|
| section | One row of the choirs file, such as one choir's altos. |
| kind | A section's name as it's matched, such as "alto". A part calls for kinds. |
| voices | The number of singers on a part. |
| seat | A section's place on a part. |
| shift | The semitones by which a song is moved. A `key` that's a number is a position in its `shifts`. |
| version | One song in one key, with its voices, its strain and the choirs that sing. |
| entry | A version on the shortlist, as the search sees it. Its cost is its time and one gap. |
| piece | A version that's in the program. |
| chunk | A slice of a large songs file, which one core reads. |

## Who sings what
There are two ways to work out a version, and `survey.versions_of` chooses between them.

A **lineup** is the simple way. It takes one key, and keeps every section's seat. Its `Audition` scores
the sections with the tables in strain. Then seating shares out those that have a choice, and turns to
tight_fit if a part is still short. `parts` prints lineups.

A **rehearsal** is the fast way. It takes 16 keys at once, with one in each vector lane, and keeps only
the totals. A key that it can't settle gets a lineup. It has these steps:
1. The **stage** has the roster's sections, packed and sorted. It's made once, for all the songs.
2. Each part of the song becomes a **line**, whose tables say in which keys a section can take the
   part, and at what strain.
3. The **roll call** goes through the stage with those lines, to find the keys that each choir sings in.
4. The **tally** seats those choirs' sections, and adds up each part's voices and the strain.

Two more things are only there for the proof of a rehearsal, and are never built.
- The **scene** is the song, the stage and the 16 keys. `Scene.in_lane` turns a lane into the `Casting`
  that src/rules.stet judges.
- The **ledger** has the seats that the tally gives out but doesn't keep. The tally is proved to add
  up to the ledger, and the ledger to keep the rules.

## Choosing a program
The search only proposes songs and keys. `program.plan` works out the times and the shortfalls again,
and schedule places the intervals.

- draft has the `Problem`, the `Merit` that programs are compared by, and the `Draft` that a search
  adds entries to. Sets of choirs are in bits.
- A draft's `time_left` leaves out intervals. Everything that the search knows about them is in room.
- search counts the programs, and if there are few enough, `try_all` tries each of them.
- Otherwise `search.climb` keeps changing a draft. A shake forces an entry in, and takes out songs that
  it draws from a deck. The screen skips shakes that can't help. The picker fills the time that's left,
  and weighs all the entries at once by catalog and gains.

## Tests
- x.tests tests x.stet. main.tests and the files in src/commands run the whole command on a simulated
  machine, and src/commands/texts.tests writes their files.
- samples.tests makes up festivals. Its `plain_` helpers, the others like them, plain_search.tests and
  src/rules.stet say the same things as the code in a slow and obvious way. **Keep them apart from the
  code that they check,** or one slip would change both.
- The scripts in test/ run the built program, on README.md's examples and on festivals of full size.
