// What each track carries, in words. Nothing here depends on where a definition was written.
import graph
import ./adm { Key, Kind }
import ./block
import ./catalog { Catalog }
import ./chain
import ./nesting { Nesting }

pub data Assignment {
  track: Text,
  channel: Text,
  sound: Text?,  // None if the channel or its type is unknown.
  packs: List<Text>,
  objects: List<Text>,    // Those that name the track.
  enclosing: List<Text>,  // Those that these are nested in, at any depth.
  contents: List<Text>,
  programmes: List<Text>,
}

fn label(catalog: Catalog, nesting: Nesting, key: Key) -> Text {
  definition = chain.look_up(catalog, key) catch cause { return "unresolved: {cause.describe()}" }
  circular = if nesting.circular.has(key) { " (circular)" } else { "" }
  "{key.id} \"{definition.name}\"{circular}"
}

fn labels(catalog: Catalog, nesting: Nesting, keys: [Key]) -> List<Text> {
  Set.of(keys).keys().sorted_by(key => key.id[..]).map(key => label(catalog, nesting, key))
}

// The way up stops at an ambiguous ID, since only one of its definitions may hold the track.
fn referrers_of(catalog: Catalog, keys: [Key], kind: Kind) -> List<Key> {
  keys.filter(key => catalog.get(key) is not none).flat_map(key => catalog.referrers(key, kind))
}

fn sound_of(catalog: Catalog, track: Key) -> Text? {
  channel = try catalog.get(chain.channel_of(catalog, track) catch _ { return none })
  block.describe(channel.blocks, try channel.format_type)
}

fn assignment_of(catalog: Catalog, nesting: Nesting, track: Key) -> Assignment {
  objects = catalog.referrers(track, :object)
  parents = referrers_of(catalog, objects, :object)
  enclosing = graph.reachable(parents, object => referrers_of(catalog, [object], :object)).keys()
  contents = referrers_of(catalog, objects + enclosing, :content)
  channel = label(catalog, nesting, chain.channel_of(catalog, track)) catch cause {
    "unresolved: {cause.describe()}"
  }

  Assignment {
    track: track.id,
    channel,
    sound: sound_of(catalog, track),
    packs: labels(catalog, nesting, catalog.get(track)?.targets(:pack) else []),
    objects: labels(catalog, nesting, objects),
    enclosing: labels(catalog, nesting, enclosing),
    contents: labels(catalog, nesting, contents),
    programmes: labels(catalog, nesting, referrers_of(catalog, contents, :programme)),
  }
}

// One for each track that's defined or referred to, in the order of their IDs.
pub fn assignments(catalog: Catalog, nesting: Nesting) -> List<Assignment> {
  var tracks = Set<Key>()
  for definition in catalog.definitions {
    if definition.key.kind is :track { tracks.add(definition.key) }
    tracks.extend(definition.targets(:track).filter(track => not track.id.is_empty()))
  }

  tracks.keys().sorted_by(key => key.id[..]).map(track => assignment_of(catalog, nesting, track))
}
