// The sheet of scores, which has a row for every part in every allowed key against every section.
part of sheets

// The end of a section's row: the plain calculation's score, if the part is within its limits.
spec fn plain_ending(notes: [Note], shift: Int, range: Range, is_quoted: Bool) -> [u8] {
  opaque

  if is_within_limits(notes, shift, range) {
    last_cell(signed_decimal(plain_strain(notes, shift, range)), is_quoted)
  } else {
    last_cell("out of reach", is_quoted)
  }
}

table out_of_reach(is_quoted: Bool) -> Str {
  false => "out of reach\n"
  true  => "\"out of reach\"\n"
}

// What the rows of scores need to know about the sections.
type Strains {
  sections: Labels,
  has_quotes: Bool,
  // One range for each different easy range, with the widest limits of the sections that have it.
  ranges: List<Range>,
  // Each section's limits, and its position among a column's joints if the part is within them.
  lowest: List<i16>,
  highest: List<i16>,
  joint_of: List<u16>,
}

// The joint is for a range that has the section's easy range, and limits that are no narrower.
spec fn is_joint_for(joint: Int, own: Range, starts_quotes: Bool, ranges: [Range]) -> Bool {
  (joint % 2 == 1) == starts_quotes
    and ranges.get(joint / 2 - 1) is some(range)
    and range.easy_low == own.easy_low
    and range.easy_high == own.easy_high
    and range.lowest <= own.lowest
    and own.highest <= range.highest
}

spec fn Strains.is_for(self, roster: Roster) -> Bool {
  @joint_of.size == roster.sections.size and every s, section in roster.sections {
    @lowest.get(s) == section.range.lowest
      and @highest.get(s) == section.range.highest
      and @sections.starts_quotes.get(s) is some(starts_quotes)
      and (@has_quotes or not starts_quotes)
      and is_joint_for(@joint_of[s], section.range, starts_quotes, @ranges)
  }
}

fn Strains.of(roster: Roster) -> Strains {
  claim result.is_for(roster)

  sections = section_labels(roster, with_singers: false)
  var ranges = List<Range>(), range_at = Map<(Int, Int), Size>(), joint_of = List<u16>()
  for at, section in roster.sections {
    invariant every easy, position in range_at {
      ranges.get(position) is some(known) and easy == (known.easy_low, known.easy_high)
    }

    invariant joint_of.size == at and at <= sections.starts_quotes.size
    invariant every s, joint in joint_of {
      is_joint_for(joint, roster.sections[s].range, sections.starts_quotes[s], ranges)
    }

    own = section.range
    shared = range_at.get_or_insert((own.easy_low, own.easy_high), ranges.size)
    if shared == ranges.size { ranges.push(own) }
    edit range = ranges[shared]
    range = Range {
      ..own,
      lowest: min(range.lowest, own.lowest),
      highest: max(range.highest, own.highest),
    }

    joint_of.push(u16(2 * (shared + 1) + Int(sections.starts_quotes[at])))
  }

  lowest = roster.sections.map(section => i16(section.range.lowest))
  highest = roster.sections.map(section => i16(section.range.highest))
  Strains {
    has_quotes: sections.starts_quotes.has(true),
    sections,
    ranges,
    lowest,
    highest,
    joint_of,
  }
}

// What the rows of one part in one key have in common.
//
// A *joint* is the end of one row and the start of the next, so a row takes just two copies. The
// first joints are for rows that are out of reach, and the rest for each range. They're in pairs,
// whose second is for a section whose own cells start the quotes.
data Column {
  is_quoted: Bool,
  lowest: i16,
  highest: i16,
  joints: List<u8>,
  joint_sizes: List<u32>,
  joint_stride: u32,
}

spec fn has_joint(joints: [u8], sizes: [u32], stride: Int, at: Int, text: [u8]) -> Bool {
  sizes.get(at) == text.size
    and text.size <= stride
    and 0 <= at * stride
    and at * stride + stride <= joints.size
    and joints[at * stride..at * stride + text.size] == text
}

// The end of a row that a joint starts with, or none if no row needs that joint.
spec fn Strains.ending(self, joint: Int, curve: Curve, is_quoted: Bool) -> [u8]? {
  if joint % 2 == 1 and not @has_quotes { return none }
  if joint < 2 {
    return last_cell("out of reach", is_quoted or joint % 2 == 1)
  }

  range = try @ranges.get(joint / 2 - 1)
  if curve.lowest < range.lowest or curve.highest > range.highest { return none }
  score = curve.below[range.easy_low] + curve.above[range.easy_high]
  last_cell(signed_decimal(score), is_quoted or joint % 2 == 1)
}

// Puts a joint at the start of `out`, and returns its size.
inline fn Strains.put_joint(self, joint: Size, cells: Cells, curve: Curve, edit out: [u8]) -> Size {
  claim if @ending(joint, curve, cells.starts_quotes) is some(ending) {
    result <= out.size and out[..result] == ending + cells.bare
  }

  if joint % 2 == 1 and not @has_quotes { return 0 }
  (start, is_quoted) = (cells.bare[..], cells.starts_quotes or joint % 2 == 1)
  var size: Size = 0
  if joint < 2 {
    ending = out_of_reach(is_quoted)
    out[..ending.size].copy_from(ending)
    size = ending.size
  } else {
    score = curve.strain(@ranges[joint / 2 - 1]) else return 0
    put_score(score, is_quoted, edit out, edit size)
  }

  out[size..size + start.size].copy_from(start)
  size + start.size
}

// A section's joint, given whether the part is within its limits.
spec fn Strains.pick(self, s: Int, column: Column) -> Int {
  require 0 <= s < min(@joint_of.size, min(@lowest.size, @highest.size))

  if @lowest[s] <= column.lowest and column.highest <= @highest[s] {
    @joint_of[s]
  } else {
    @joint_of[s] % 2
  }
}

// One part in one key, and the cells that start each of its rows.
spec data Subject { cells: Cells, notes: List<Note>, shift: Int, roster: Roster }

// A section's row, after the cells that it shares with the others.
spec fn Strains.own_cells(self, s: Int, subject: Subject) -> [u8] {
  labels = if subject.cells.starts_quotes { @sections.quoted } else { @sections.bare }
  labels.item(s) + @own_ending(s, subject)
}

spec fn Strains.own_ending(self, s: Int, subject: Subject) -> [u8] {
  section = subject.roster.sections.get(s) else return []
  is_quoted = subject.cells.starts_quotes or @sections.starts_quotes.get(s) == true
  plain_ending(subject.notes, subject.shift, section.range, is_quoted)
}

// Each section's joint has that section's own score.
spec fn Column.is_for(self, subject: Subject, strains: Strains) -> Bool {
  @is_quoted == subject.cells.starts_quotes
    and strains.is_for(subject.roster)
    and every s in 0..subject.roster.sections.size {
      has_joint(
        @joints,
        @joint_sizes,
        @joint_stride,
        strains.pick(s, self),
        strains.own_ending(s, subject) + subject.cells.bare,
      )
    }
}

fn Strains.column(self, cells: Cells, notes: [Note], shift: Shift, roster: Roster) -> Column {
  proved require @is_for(roster)
  claim result.is_for(Subject { cells, notes, shift, roster }, self)

  // allow(slow-guard): it adds one pass over the notes, and the curve takes several.
  curve = Curve.of(notes, shift)
  (count, stride) = (2 * @ranges.size + 2, (score_size + cells.bare.size).round_up(step))
  var joints = List.filled(count * stride, u8(0)), joint_sizes = List.filled(count, u32(0))
  for at in 0..count {
    invariant every done in 0..at {
      if @ending(done, curve, cells.starts_quotes) is some(ending) {
        has_joint(joints, joint_sizes, stride, done, ending + cells.bare)
      }
    }

    joint_sizes[at] =
      u32(@put_joint(at, cells, curve, edit joints[at * stride..at * stride + stride]))
  }

  column = Column {
    is_quoted: cells.starts_quotes,
    lowest: i16(curve.lowest),
    highest: i16(curve.highest),
    joints,
    joint_sizes,
    joint_stride: u32(stride),
  }

  spec subject = Subject { cells, notes, shift, roster }
  prove every s in 0..roster.sections.size {
    @ending(@pick(s, column), curve, cells.starts_quotes) == @own_ending(s, subject)
  } by {
    strain.lower_keys_are_plain(curve, notes, shift, 0, roster.sections[s].range)
    unfold plain_ending
  }

  column
}

// The rows of a run of the sections.
spec fn Strains.rows(self, from: Int, to: Int, subject: Subject) -> [u8] {
  decreases to - from

  if to <= from { return [] }
  @rows(from, to - 1, subject) + subject.cells.bare + @own_cells(to - 1, subject)
}

// Puts the label of each of a run of the sections and the joint after it, and returns their size.
// That's their rows, but with the cells that start the first one moved to the end.
simd fn Strains.put_rows(
  self,
  column: Column,
  from: Size,
  to: Size,
  edit out: [u8],
  subject: ProofOnly<Subject>,
) -> Size {
  require from <= to <= from + run
  proved require column.is_for(subject, self)
  spec start = subject.cells.bare
  claim result <= out.size and start + out[..result] == @rows(from, to, subject) + start

  simd512.enable()

  // Whether a part is in reach is hard to predict, so it's settled here without a branch.
  var picks = [u16(0); run]
  (lowest, highest, joint_of) = (@lowest[from..to], @highest[from..to], @joint_of[from..to])
  (low, high) = (column.lowest, column.highest)
  for k in 0..to - from {
    invariant every done in 0..k { picks[done] == @pick(from + done, column) }

    picks[k] = joint_of[k] & if (lowest[k] <= low) & (high <= highest[k]) { 0xffff } else { 1 }
  }

  labels = @sections.form(column.is_quoted)
  (bytes, joints, sizes) = (labels.bytes[..], column.joints[..], column.joint_sizes[..])
  stride = column.joint_stride
  var at: Size = 0, first: Size = labels.ends[from]
  ends = labels.ends[from + 1..to + 1]
  if labels.longest <= step and stride == step {
    for k, end in ends {
      invariant first == labels.ends[from + k]
      invariant at <= out.size and start + out[..at] == @rows(from, from + k, subject) + start

      put_short(bytes, first, end - first, edit out, edit at)
      put_short(joints, Int(picks[k]) * step, sizes[picks[k]], edit out, edit at)
      first = end
    }
  } else {
    for k in 0..ends.size {
      invariant at <= out.size and start + out[..at] == @rows(from, from + k, subject) + start

      labels.put(from + k, edit out, edit at)
      put_span(joints, Int(picks[k]) * stride, sizes[picks[k]], edit out, edit at)
    }
  }

  at
}

// Adds the rows of a run of the sections, each with its own score.
inline fn Strains.add_rows(
  self,
  column: Column,
  cells: Cells,
  from: Size,
  to: Size,
  edit page: Page,
  subject: ProofOnly<Subject>,
) {
  proved require column.is_for(subject, self) and cells == subject.cells
  claim page.text() == (old page).text() + @rows(from, to, subject)

  most = (to - from) * column.joint_stride + @sections.quoted.size_of(from, to)
  page.add(cells.bare)
  page.add_with(most, (edit out) => @put_rows(column, from, to, edit out, subject))
  page.drop_last(cells.bare.size)
}

// Writes a row for every part in every allowed key against every section.
pub fn write_strains<E>(festival: Festival, print: fn([u8]) fails E) {
  (strains, section_count) = (Strains.of(festival.roster), festival.roster.sections.size)
  var page = Page(), writer = new_writer()
  page.add("song,key,shift,part,choir,section,strain\n")
  for song in festival.songs {
    names = song.parts.map(part => Cells.of(part.name, edit writer))
    for shift in song.shifts {
      key = key_cells(song, shift, edit writer)
      for at, part in song.parts {
        var cells = copy key
        cells.add(names[at])

        column = strains.column(cells, part.notes, shift, festival.roster)
        spec subject = Subject { cells, notes: part.notes, shift, roster: festival.roster }
        for from in 0..section_count by run {
          strains.add_rows(
            column,
            cells,
            from,
            min(from + run, section_count),
            edit page,
            proof_only(subject),
          )
          page.print_if_full(print)
        }
      }
    }
  }

  print(page.text())
}
