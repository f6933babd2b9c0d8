// The part of the Audio Definition Model (ITU-R BS.2076) that this program understands.
import ./block { Block }
import ./format_type { FormatType }
import ./problem { Location, Problem, Source, has_error }
import ./times { Times }

// In an ID's form, each x is a hexadecimal digit.
pub table Kind | element: Str         | id_attribute: Str      | id_form: Str {
  programme    | "audioProgramme"     | "audioProgrammeID"     | "APR_xxxx"
  content      | "audioContent"       | "audioContentID"       | "ACO_xxxx"
  object       | "audioObject"        | "audioObjectID"        | "AO_xxxx"
  pack         | "audioPackFormat"    | "audioPackFormatID"    | "AP_xxxxxxxx"
  channel      | "audioChannelFormat" | "audioChannelFormatID" | "AC_xxxxxxxx"
  stream       | "audioStreamFormat"  | "audioStreamFormatID"  | "AS_xxxxxxxx"
  track_format | "audioTrackFormat"   | "audioTrackFormatID"   | "AT_xxxxxxxx_xx"
  track        | "audioTrackUID"      | "UID"                  | "ATU_xxxxxxxx"
}

// The kind that a child element of this name refers to, if the standard allows it in `owner`.
pub table referenced_kind(owner: Kind, element: Str) -> Kind? {
  :programme                            | "audioContentIDRef"             => :content
  :content or :object                   | "audioObjectIDRef"              => :object
  :object                               | "audioComplementaryObjectIDRef" => :object
  :object                               | "audioTrackUIDRef"              => :track
  :object or :pack or :stream or :track | "audioPackFormatIDRef"          => :pack
  :pack or :stream or :track            | "audioChannelFormatIDRef"       => :channel
  :stream or :track                     | "audioTrackFormatIDRef"         => :track_format
  :track_format                         | "audioStreamFormatIDRef"        => :stream
  _                                     | _                               => none
}

// What a reference has to match to find a definition.
pub data Key { kind: Kind, id: Text }

// A complementary object is an alternative to the one that names it, and isn't nested in it.
pub data Reference { target: Key, at: Location, is_complement: Bool = false }

pub data Definition {
  key: Key,
  name: Text,
  at: Location,
  references: List<Reference> = [],
  silent_tracks: Int = 0,  // How often an object names ATU_00000000, which needs no definition.
  times: Times = Times {},  // For a programme or an object.
  format_type: FormatType? = none,  // For a pack or a channel.
  blocks: List<Block> = [],  // For a channel of a type that's covered.
  is_coded: Bool = false,  // For a stream that holds a whole pack, as Dolby E does.

  // What was wrong with the element as it was read. Unknown names are kept apart from the rest,
  // since repeats.stet has a rule for each.
  problems: List<Problem> = [],
  unknown_names: List<Problem> = [],
}

pub spec fn are_from(definitions: [Definition], source: Source) -> Bool {
  every definition in definitions { definition.at.source == source }
}

// Whether each is the mix's own, from its XML or from its track table.
pub spec fn are_own(definitions: [Definition]) -> Bool {
  every definition in definitions { definition.at.source is not :common }
}

// A time that can't be read is left out of the timing checks, so it needs an error of its own.
pub spec fn Definition.hides_no_time(self) -> Bool {
  has_error(@problems)
    or @times.is_readable() and every block in @blocks { block.times.is_readable() }
}

pub spec fn hide_no_time(definitions: [Definition]) -> Bool {
  every definition in definitions { definition.hides_no_time() }
}

pub const block_id_form = "AB_xxxxxxxx_xxxxxxxx"
pub const silent_track_id = "ATU_00000000"

// The digits of an ID are hexadecimal, so their case doesn't matter.
pub fn canonical_id(written: Str) -> Text {
  (prefix, some(digits)) = written.cut('_') else return written
  "{prefix}_{digits.upper_ascii()}"
}

pub fn has_form(id: Str, form: Str) -> Bool {
  if id.size != form.size { return false }
  for at, wanted in form.bytes {
    fits = if wanted == 'x' { id[at].to_digit(16) is not none } else { id[at] == wanted }
    if not fits { return false }
  }

  true
}

// The standard keeps the formats that are numbered below 1000 for its common definitions.
pub fn Key.is_common(self) -> Bool {
  @kind is :pack | :channel | :stream | :track_format
    and has_form(@id, @kind.id_form)
    and @id[7] == '0'
}

// What the definition refers to of one kind, in order and with any repeats.
pub fn Definition.targets(self, kind: Kind) -> List<Key> {
  claim every key: Key { result.has(key) == (key.kind == kind and @names(key)) }

  @references.filter_map(link => {
    if link.target.kind == kind and not link.is_complement { link.target } else { none }
  })
}

// Returns none if the type is unknown, or is one whose blocks aren't read.
pub fn Definition.covered_type(self) -> FormatType? {
  stated = try @format_type
  if stated.is_covered { stated } else { none }
}

pub fn Definition.refers_to(self, kind: Kind) -> Bool { not @targets(kind).is_empty() }

// Whether the definition holds or leads to `key`, which an alternative object doesn't.
pub spec fn Definition.names(self, key: Key) -> Bool {
  any link in @references { link.target == key and not link.is_complement }
}

spec fn Definition.link_list(self) -> List<(Int, Text, Bool)> {
  @references.map(link => (Int(link.target.kind), link.target.id, link.is_complement))
}

// Whether two definitions differ at most in their names and where they're written.
pub spec fn Definition.is_like(self, other: Definition) -> Bool {
  opaque

  @key == other.key
    and @times.is_like(other.times)
    and @format_type == other.format_type
    and @is_coded == other.is_coded
    and @silent_tracks == other.silent_tracks
    and is_permutation(@link_list(), other.link_list())
    and @blocks.size == other.blocks.size
    and every at, block in @blocks { block.is_like(other.blocks[at]) }
}

pub proof fn is_like_itself(a: Definition) { claim a.is_like(a) }

pub proof fn likeness_is_mutual(a: Definition, b: Definition) { claim a.is_like(b) == b.is_like(a) }

pub proof fn likeness_is_transitive(a: Definition, b: Definition, c: Definition) {
  claim if a.is_like(b) and b.is_like(c) { a.is_like(c) }

  if a.is_like(b) and b.is_like(c) {
    times.likeness_is_transitive(a.times, b.times, c.times)
    prove every at, block in a.blocks { block.is_like(c.blocks[at]) } by {
      times.likeness_is_transitive(block.times, b.blocks[at].times, c.blocks[at].times)
    }
  }
}

pub proof fn like_definitions_name_the_same(a: Definition, b: Definition) {
  claim if a.is_like(b) {
    a.key == b.key and every key: Key { a.names(key) == b.names(key) }
  }
}

pub fn Definition.means_the_same_as(self, other: Definition) -> Bool {
  claim result == @is_like(other)

  if @blocks.size != other.blocks.size { return false }
  for at, block in @blocks {
    if not block.means_the_same_as(other.blocks[at]) { return false }
  }

  @key == other.key
    and @times.means_the_same_as(other.times)
    and @format_type == other.format_type
    and @is_coded == other.is_coded
    and @silent_tracks == other.silent_tracks
    and @has_the_links_of(other)
}

fn Definition.has_the_links_of(self, other: Definition) -> Bool {
  claim result == is_permutation(@link_list(), other.link_list())

  @links() == other.links()
}

fn Definition.links(self) -> List<(Int, Text, Bool)> {
  claim is_permutation(result, @link_list()) and result.is_sorted()

  @references.map(link => (Int(link.target.kind), link.target.id, link.is_complement)).sorted()
}
