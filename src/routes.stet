// What it means for a track to carry a channel. This is only for claims. It's stated on a plain
// list of definitions, without the catalog's indexes, and ignores their order and where they're
// written.
import ./adm { Definition, Key, Kind }
import ./catalog { all_are_like, is_referrer }

// Whether the ID is defined, and has only one meaning.
pub spec fn is_settled(all: [Definition], key: Key) -> Bool {
  any definition in all { definition.key == key and all_are_like(all, definition) }
}

pub spec fn names_none(all: [Definition], owner: Key, kind: Kind) -> Bool {
  every other: Key {
    if is_referrer(all, owner, other) { other.kind != kind }
  }
}

pub spec fn names_no_other(all: [Definition], owner: Key, target: Key) -> Bool {
  every other: Key {
    if other.kind == target.kind and is_referrer(all, owner, other) { other == target }
  }
}

pub spec fn names_only(all: [Definition], owner: Key, kind: Kind, target: Key) -> Bool {
  is_settled(all, owner)
    and target.kind == kind
    and is_referrer(all, owner, target)
    and names_no_other(all, owner, target)
}

// The link between a track format and its stream may be written at either end.
pub spec fn is_stream_of(all: [Definition], format: Key, stream: Key) -> Bool {
  stream.kind is :stream and (is_referrer(all, format, stream) or is_referrer(all, stream, format))
}

pub spec fn is_only_stream_of(all: [Definition], format: Key, stream: Key) -> Bool {
  is_settled(all, format) and is_stream_of(all, format, stream) and every other: Key {
    if is_stream_of(all, format, other) { other == stream }
  }
}

pub spec fn format_carries(all: [Definition], format: Key, channel: Key) -> Bool {
  any stream: Key {
    is_only_stream_of(all, format, stream) and names_only(all, stream, :channel, channel)
  }
}

// Whether the track has a route to this channel, and all of its routes end there.
pub spec fn carries(all: [Definition], track: Key, channel: Key) -> Bool {
  is_settled(all, channel)
    and if names_none(all, track, :track_format) {
      names_only(all, track, :channel, channel)
    } else {
      names_no_other(all, track, channel) and any format: Key {
        names_only(all, track, :track_format, format) and format_carries(all, format, channel)
      }
    }
}
