// Reads the two files on all cores, with the songs file cut into chunks between its songs.
import cores
import io
import ./choirs { Roster }
import ./festival { Festival }
import ./song_file
import ./songs { Song }

// A heading is looked for only in this much of a line, so that a chunk needn't read any more to see
// where it starts. One that's missed just stays in the chunk before.
const heading_size = 32

// Returns where the first "song:" line starts that follows a line ending at or after `from`.
fn find_heading(bytes: [u8], from: Size) -> Size? {
  var at: Size = from
  while at < bytes.size {
    at += 1 + try bytes[at..].find('\n')
    line = bytes[at..].first_items(heading_size).cut('\n').0
    if line.trim_start().starts_with_no_case_ascii("song:") { return at }
  }

  none
}

type Unreadable {}

fn read_up_to(file: io.File, file_size: Size, at: Size, size: Size) -> List<u8> {
  file.read_exact(at, min(size, file_size - at)) else fail Unreadable {}
}

// Reads the songs whose headings follow a line ending in this range of the file. The first chunk
// also has whatever comes before them.
fn read_chunk(file: io.File, file_size: Size, start: Size, size: Size) -> List<Song> {
  var bytes = read_up_to(file, file_size, start, size + size / 4 + heading_size)
  first = if start == 0 { 0 } else { find_heading(bytes, 0) else return [] }
  if first > size { return [] }

  var end = find_heading(bytes, size)
  while end is none and start + bytes.size < file_size {
    bytes.append(read_up_to(file, file_size, start + bytes.size, bytes.size - size))
    end = find_heading(bytes, size)
  }

  song_file.parse_some(bytes[first..(end else bytes.size)].utf8() else fail Unreadable {})
}

// What one job has read: the whole choirs file, or a chunk of the songs file.
type Parsed = roster(Roster) | songs(List<Song>)

fn read_on_all_cores(choirs_path: Path, songs_path: Path, chunk_size: Size) -> List<Parsed> {
  require chunk_size > 0

  file = io.open(songs_path)
  file.fail_if_changed(() => {
    size = file.size()
    cores.map(List.filled_by(size.ceil_div(chunk_size) + 1, job => job), job => {
      if job == 0 {
        return Parsed.roster(choirs.parse(io.read_text(choirs_path)))
      }

      Parsed.songs(read_chunk(file, size, (job - 1) * chunk_size, chunk_size))
    })
  })
}

fn size_of_file(path: Path) -> Int? {
  stat = try (io.stat(path) catch _ { none })
  if stat.kind is :file { stat.size } else { none }
}

// Returns none if the files should be read whole instead. That's so if one is a pipe, or the songs
// are too few to share out, or anything is wrong, since only reading in order finds the first
// mistake.
pub fn read_festival(
  choirs_path: Path,
  songs_path: Path,
  chunk_size: Size = 64 * 1024,
) -> Festival? {
  require chunk_size > 0

  if size_of_file(choirs_path) is none or (try size_of_file(songs_path)) <= 2 * chunk_size {
    return none
  }

  var roster: Roster? = none, all_songs = List<Song>()
  for parsed in take (read_on_all_cores(choirs_path, songs_path, chunk_size) catch _ {
    return none
  }) {
    match take parsed {
      :roster(found) => roster = found
      :songs(found) => all_songs.append(found)
    }
  }

  if all_songs.is_empty() or not song_file.go_together(all_songs) { return none }
  Festival { roster: try roster, songs: all_songs }
}
