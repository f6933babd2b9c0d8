// Reads a WAV file's track table (its chna chunk), written as text. Its references aren't followed
// here.
import ./adm { Key, Kind, Reference }
import ./problem { Location, Problem, has_error }

pub type TrackNumber = Int where 1 <= it <= 65535

pub data Row { at: Location, number: TrackNumber, references: List<Reference> }

// All the rows of one UID. Only the first is allowed.
pub type Rows = List<Row> where it.size > 0

pub type TrackTable {
  pub readonly rows: Map<Key, Rows> = Map(),  // By UID, in the order of their first rows.
  pub readonly problems: List<Problem> = [],
}
  claim every track, rows in @rows {
    track.kind is :track
      and (rows.size == 1 or has_error(@problems))
      and rows[0].at.source is :tracks
  }

pub spec fn rows_name(rows: [Row], target: Key) -> Bool {
  any row in rows {
    any link in row.references { link.target == target }
  }
}

// Whether one of the UID's rows refers to `target`.
pub spec fn TrackTable.names(self, track: Key, target: Key) -> Bool {
  @rows.get(track) is some(rows) and rows_name(rows, target)
}

const blanks = ascii_set(" \t")

// A word of a line. Its column counts bytes, since a row is all ASCII.
data Field { text: Str, at: Location }

fn fields_of(line: Str, line_start: Location) -> List<Field> {
  from line

  var fields = List<Field>(), column = 1
  for text in line.split_in(blanks) {
    if not text.is_empty() {
      fields.push(Field { text, at: Location { ..line_start, column } })
    }

    column = column.checked_add(text.size + 1) else panic("a field lies within its line")
  }

  fields
}

fn key_of(kind: Kind, written: Str) -> Key? {
  id = adm.canonical_id(written)
  if adm.has_form(id, kind.id_form) { Key { kind, id } } else { none }
}

// The chunk pads a channel's ID to the length of a track format's.
fn format_of(written: Str) -> Key? {
  key_of(:track_format, written) else key_of(:channel, written.trim_suffix("_00"))
}

// Returns the row and its UID, or none if the line isn't a row.
fn read_row(line: Str, at: Location) -> (Key, Row)? {
  claim if result is some((track, row)) { track.kind is :track and row.at == at }

  fields = fields_of(line, at)
  if fields.size is not 3 | 4 { return none }

  number = try TrackNumber.of(try fields[0].text.parse_digits(10))
  track = try key_of(:track, fields[1].text)
  if track.id == adm.silent_track_id { return none }

  var references = List<Reference>()
  references.push(Reference { target: try format_of(fields[2].text), at: fields[2].at })
  if fields.get(3) is some(pack) {
    references.push(Reference { target: try key_of(:pack, pack.text), at: pack.at })
  }

  (track, Row { at, number, references })
}

fn TrackTable.add(edit self, track: Key, take row: Row) {
  proved require track.kind is :track, row.at.source is :tracks

  if edit @rows.get(track) is some(rows) {
    @problems.push(row.at.error("{track.id} already has a row on line {rows[0].at.line}"))
    rows.push(row)
  } else {
    @rows[track] = [row]
  }
}

pub fn read(bytes: [u8]) -> TrackTable {
  claim terminates

  var found = TrackTable {}
  text = bytes.utf8_lossy()
  for index, line in text.lines() {
    if line.starts_with("#") or line.skip(0, blanks) == line.size { continue }

    at = Location { source: :tracks, line: index + 1, column: 1 }
    if read_row(line, at) is some((track, row)) {
      found.add(track, row)
    } else {
      found.problems.push(at.error("a row should be NUMBER UID FORMAT [PACK]"))
    }
  }

  found
}

pub spec fn TrackTable.has_number(self, track: Key) -> Bool {
  @rows.get(track) is some(rows) and rows.size == 1
}

// Returns none if the UID has no row, or has several, since neither of those wins.
pub fn TrackTable.row_of(self, track: Key) -> read Row? {
  from self
  claim (result is not none) == @has_number(track)

  rows = try @rows.get(track)
  if rows.size == 1 { rows[0] } else { none }
}

pub spec fn TrackTable.has_link(self, track: Key, link: Reference) -> Bool {
  @rows.get(track) is some(rows) and any row in rows { row.references.has(link) }
}

// Every reference in the table, with the UID of its row.
pub fn TrackTable.links(self) -> List<(Key, Reference)> {
  claim every track: Key {
    every link: Reference { result.has((track, link)) == @has_link(track, link) }
  }

  var found = List<(Key, Reference)>()
  for owner, rows in @rows {
    invariant every track: Key {
      every link: Reference {
        found.has((track, link)) == (@has_link(track, link) and not _rest.has(track))
      }
    }

    own = rows.flat_map(row => row.references)
    prove every link: Reference { own.has(link) == @has_link(owner, link) }
    found.append(own.map(link => (owner, link)))
  }

  found
}
