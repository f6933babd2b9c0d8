// What each track carries, in words. Nothing here depends on where a definition was written.
import ./adm { Definition, Key }
import ./block
import ./catalog { Catalog }
import ./chain
import ./holders { Holders }
import ./nesting { Nesting }
import ./numbering { Number, number_of }
import ./routes { carries, is_settled }
import ./track_table { TrackTable }

pub data Assignment {
  track: Text,
  number: Number,
  in_use: List<Text>,  // Only if the number is shared.
  channel: Text,
  sound: Text?,  // None if the channel or its type is unknown.
  packs: List<Text>,
  objects: List<Text>,    // Those that name the track.
  enclosing: List<Text>,  // Those that these are nested in, at any depth.
  contents: List<Text>,
  programmes: List<Text>,
}

fn label(catalog: Catalog, nesting: Nesting, key: Key) -> Text {
  claim if is_settled(catalog.definitions, key) { result.starts_with("{key.id} \"") }

  definition = chain.look_up(catalog, key) catch cause { return "unresolved: {cause.describe()}" }
  circular = if nesting.circular.has(key) { " (circular)" } else { "" }
  "{key.id} \"{definition.name}\"{circular}"
}

fn labels(catalog: Catalog, nesting: Nesting, keys: [Key]) -> List<Text> {
  Set.of(keys).keys().sorted_by(key => key.id[..]).map(key => label(catalog, nesting, key))
}

// Whether the rows name the channel that the track carries, or else say that it's unresolved.
spec fn tells_the_truth(rows: Assignment, catalog: Catalog, track: Key) -> Bool {
  opaque

  rows.track == track.id
    and (every channel: Key {
      if carries(catalog.definitions, track, channel) {
        rows.channel.starts_with("{channel.id} \"")
      }
    })
    and ((any channel: Key { carries(catalog.definitions, track, channel) })
      or rows.channel.starts_with("unresolved: ") and rows.sound is none)
}

fn sound_of(catalog: Catalog, track: Key) -> Text? {
  channel = try catalog.get(chain.channel_of(catalog, track) catch _ { return none })
  block.describe(channel.blocks, try channel.format_type)
}

fn assignment_of(
  catalog: Catalog,
  nesting: Nesting,
  table: TrackTable?,
  in_use: Map<Key, List<Text>>,
  track: Key,
) -> Assignment {
  claim tells_the_truth(result, catalog, track)

  Holders { objects, enclosing, contents, programmes } = Holders(catalog, track)
  channel = label(catalog, nesting, chain.channel_of(catalog, track)) catch cause {
    "unresolved: {cause.describe()}"
  }

  Assignment {
    track: track.id,
    number: number_of(table, track),
    in_use: in_use.get(track) else [],
    channel,
    sound: sound_of(catalog, track),
    packs: labels(catalog, nesting, catalog.get(track)?.targets(:pack) else []),
    objects: labels(catalog, nesting, objects),
    enclosing: labels(catalog, nesting, enclosing),
    contents: labels(catalog, nesting, contents),
    programmes: labels(catalog, nesting, programmes),
  }
}

spec fn mentions_track(owner: Definition, track: Key) -> Bool {
  track.kind is :track and (owner.key == track or owner.names(track) and track.id.size > 0)
}

spec fn is_track_of(catalog: Catalog, track: Key) -> Bool {
  any owner in catalog.definitions { mentions_track(owner, track) }
}

fn tracks_of(catalog: Catalog) -> Set<Key> {
  claim every track: Key { result.has(track) == is_track_of(catalog, track) }

  var tracks = Set<Key>()
  for at, definition in catalog.definitions {
    invariant every track: Key {
      tracks.has(track) == any owner in catalog.definitions[..at] { mentions_track(owner, track) }
    }

    if definition.key.kind is :track { tracks.add(definition.key) }
    tracks.extend(definition.targets(:track).filter(track => not track.id.is_empty()))
  }

  tracks
}

pub spec fn lists_the_tracks(listed: [Assignment], catalog: Catalog) -> Bool {
  (every track: Key {
    if is_track_of(catalog, track) {
      any rows in listed { tells_the_truth(rows, catalog, track) }
    }
  })
    and every rows in listed {
      any track: Key {
        is_track_of(catalog, track) and tells_the_truth(rows, catalog, track)
      }
    }
}

// One for each track that's defined or referred to, in order of their numbers and then their IDs.
pub fn assignments(
  catalog: Catalog,
  nesting: Nesting,
  table: TrackTable?,
  in_use: Map<Key, List<Text>>,
) -> List<Assignment> {
  claim lists_the_tracks(result, catalog)

  tracks = tracks_of(catalog).keys().sorted_by(key => (number_of(table, key).place(), key.id[..]))
  prove every track: Key { tracks.has(track) == is_track_of(catalog, track) }
  tracks.map(track => assignment_of(catalog, nesting, table, in_use, track))
}
