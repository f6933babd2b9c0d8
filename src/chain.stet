// Follows a track to its channel, either directly or through a track format and a stream format.
import ./adm { Definition, Key }
import ./catalog { Catalog, is_referrer, model_speaks_for_all }
import ./problem { Problem }
import ./routes { carries, format_carries, is_only_stream_of, is_settled, is_stream_of, names_only }

// Why a chain can't be followed, and at which ID.
pub type Break =
  | missing(Key)
  | ambiguous(Key)
  | dead_end(Key)
  | fork(Key, branches: List<Key>)
  | coded(Key)

pub fn Break.describe(self) -> Text {
  match self {
    :missing(key) => if key.id.is_empty() {
      "a reference is empty"
    } else {
      "{key.id} isn't defined"
    }
    :ambiguous(key) => "{key.id} has conflicting definitions"
    :dead_end(key) => {
      "{key.id} leads to no {if key.kind is :track_format { "stream format" } else { "channel" }}"
    }
    :fork(key, branches) => {
      // Sorted, so that the words don't depend on which file each branch is in.
      ids = Set.of(branches.map(branch => branch.id)).keys().sorted()
      "{key.id} leads to {if ids.size == 2 { "both " } else { "" }}{ids.join(" and ")}"
    }
    :coded(key) => "{key.id} is a coded stream, whose channels aren't checked"
  }
}

pub fn look_up(catalog: Catalog, key: Key) -> read Definition {
  from catalog
  claim succeeds == is_settled(catalog.definitions, key)
  claim if succeeds {
    result.key == key and every target: Key {
      result.names(target) == is_referrer(catalog.definitions, key, target)
    }
  }

  found = catalog.get(key)
    else fail if catalog.defines(key) { Break.ambiguous(key) } else { Break.missing(key) }
  proof model_speaks_for_all(catalog.definitions, found)
  found
}

spec fn is_only(keys: [Key], key: Key) -> Bool {
  keys.has(key) and every other: Key {
    if keys.has(other) { other == key }
  }
}

fn only(owner: Key, keys: [Key]) -> Key {
  claim every key: Key { is_only(keys, key) == (succeeds and result == key) }

  first = keys.first() else fail Break.dead_end(owner)
  if keys.any(key => key != first) { fail Break.fork(owner, keys) }
  first
}

// The standard lets the link between a track format and its stream be written at either end.
fn stream_of(catalog: Catalog, format: Key) -> Key {
  claim every stream: Key {
    is_only_stream_of(catalog.definitions, format, stream) == (succeeds and result == stream)
  }

  streams = look_up(catalog, format).targets(:stream) + catalog.referrers(format, :stream)
  prove every stream: Key {
    streams.has(stream) == is_stream_of(catalog.definitions, format, stream)
  }

  only(format, streams)
}

fn stream_channel(catalog: Catalog, key: Key) -> Key {
  claim every channel: Key {
    names_only(catalog.definitions, key, :channel, channel) == (succeeds and result == channel)
  }

  stream = look_up(catalog, key)
  channels = stream.targets(:channel)
  if channels.is_empty() and stream.is_coded { fail Break.coded(key) }
  only(key, channels)
}

fn format_channel(catalog: Catalog, key: Key) -> Key {
  claim every channel: Key {
    format_carries(catalog.definitions, key, channel) == (succeeds and result == channel)
  }

  stream_channel(catalog, stream_of(catalog, key))
}

// Returns the channel that a track carries, or fails with a Break.
pub fn channel_of(catalog: Catalog, key: Key) -> Key {
  claim every channel: Key {
    carries(catalog.definitions, key, channel) == (succeeds and result == channel)
  }

  track = look_up(catalog, key)
  formats = track.targets(:track_format)
  var channels = track.targets(:channel)
  if not formats.is_empty() { channels.push(format_channel(catalog, only(key, formats))) }
  channel = only(key, channels)
  _ = look_up(catalog, channel)
  channel
}

fn break_from(catalog: Catalog, key: Key) -> Break? {
  _ = match key.kind {
    :track => channel_of(catalog, key)
    :track_format => format_channel(catalog, key)
    :stream => stream_channel(catalog, key)
    else => return none
  } catch found {
    return found
  }

  none
}

// A break is reported once, at the definition that causes it. A missing or an ambiguous ID has its
// own error elsewhere.
fn break_problem(catalog: Catalog, owner: Definition) -> Problem? {
  cause = try break_from(catalog, owner.key)
  match cause {
    :dead_end(key) | :fork(key, _) if key == owner.key => owner.at.error(cause.describe())
    :coded(key) if key == owner.key => owner.at.warning(cause.describe())
    else => none
  }
}

pub fn problems(catalog: Catalog) -> List<Problem> {
  var found = catalog.definitions.filter_map(owner => break_problem(catalog, owner))
  for stream in catalog.definitions {
    if stream.key.kind is :stream and stream.refers_to(:channel) and stream.refers_to(:pack) {
      found.push(stream.at.warning("{stream.key.id} should name a channel or a pack, and not both"))
    }
  }

  found
}
