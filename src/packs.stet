// Checks that tracks, packs and objects agree about which channels there are.
import graph
import ./adm { Definition, Key, Kind, Reference }
import ./catalog { Catalog, is_referrer }
import ./chain
import ./nesting { Nesting }
import ./problem { Problem }
import ./routes { is_settled }

// A pack's position in the catalog. Deep nesting puts millions of packs in the layouts, where their
// IDs would take several times the memory.
type PackNumber = Size

// All that's in a pack at any depth, including the pack itself. If some of it is missing, ambiguous
// or circular, it isn't whole, and nothing is concluded from what it lacks.
pub data Layout {
  number: PackNumber?,  // None if the pack isn't defined.
  packs: Set<PackNumber>,
  is_whole: Bool,

  // Each channel, with the packs that list it directly. Each of those has one place for it, however
  // often it's reached.
  channels: Map<Key, List<PackNumber>>,
}

fn Layout.holds(self, inner: Layout) -> Bool { inner.number is some(number) and @packs.has(number) }

// Whether the path leads down through packs, none of them ambiguous, to the channel at its end.
pub spec fn is_way_down(all: [Definition], path: [Key]) -> Bool {
  path.size >= 2 and path[path.size - 1].kind is :channel and every i in 1..path.size {
    path[i - 1].kind is :pack
      and is_settled(all, path[i - 1])
      and is_referrer(all, path[i - 1], path[i])
  }
}

// Whether `packs` has every pack that's in one of them, and the layout has every channel.
spec fn is_closed(packs: Set<Key>, layout: Layout, all: [Definition]) -> Bool {
  every outer in packs {
    every inner: Key {
      if is_settled(all, outer) and is_referrer(all, outer, inner) {
        (inner.kind is not :pack or packs.has(inner))
          and (inner.kind is not :channel or layout.channels.has(inner))
      }
    }
  }
}

pub spec fn has_the_channels_of(layout: Layout, all: [Definition], pack: Key) -> Bool {
  opaque

  every path: List<Key> {
    if is_way_down(all, path) and path[0] == pack { layout.channels.has(path[path.size - 1]) }
  }
}

proof fn way_down_stays_inside(
  packs: Set<Key>,
  layout: Layout,
  all: [Definition],
  path: [Key],
  step: Int,
) {
  require is_closed(packs, layout, all), is_way_down(all, path), packs.has(path[0])
  require 0 <= step < path.size
  claim if step < path.size - 1 { packs.has(path[step]) } else { layout.channels.has(path[step]) }

  decreases step

  if step > 0 { way_down_stays_inside(packs, layout, all, path, step - 1) }
}

fn contents_of(catalog: Catalog, pack: Key, kind: Kind) -> List<Key> {
  claim every inner: Key {
    result.has(inner)
      == (inner.kind == kind
        and is_settled(catalog.definitions, pack)
        and is_referrer(catalog.definitions, pack, inner))
  }

  chain.look_up(catalog, pack).targets(kind) catch _ { [] }  // That has its own error.
}

fn Layout.add_pack(edit self, number: PackNumber, channels: [Key]) {
  claim every channel: Key {
    if channels.has(channel) or (old @channels).has(channel) { @channels.has(channel) }
  }

  @packs.add(number)
  for channel in channels {
    edit listed_by = @channels.get_or_insert(channel, [])
    if listed_by.last() != number { listed_by.push(number) }
  }
}

fn layout_of(catalog: Catalog, nesting: Nesting, pack: Key) -> Layout {
  claim has_the_channels_of(result, catalog.definitions, pack)

  packs = graph.reachable([pack], key => contents_of(catalog, key, :pack))
  var layout = Layout {
    number: catalog.position(pack),
    packs: Set(),
    is_whole: false,
    channels: Map(),
  }

  layout.packs.reserve(packs.size)
  for key in packs {
    number = catalog.position(key) else continue  // A missing pack holds nothing.
    layout.add_pack(number, contents_of(catalog, key, :channel))
  }

  layout.channels.shrink_to_fit()  // Thousands of layouts may be kept at once.
  layout.is_whole = packs.all(key => catalog.get(key) is not none and not nesting.circular.has(key))
    and layout.channels.all((key, _) => catalog.get(key) is not none)
  prove every outer in packs {
    every inner in contents_of(catalog, outer, :channel) { layout.channels.has(inner) }
  }

  prove every outer in packs {
    every inner in contents_of(catalog, outer, :pack) { packs.has(inner) }
  }

  prove is_closed(packs, layout, catalog.definitions)
  prove every path: List<Key> {
    if is_way_down(catalog.definitions, path) and path[0] == pack {
      layout.channels.has(path[path.size - 1])
    }
  } by {
    way_down_stays_inside(packs, layout, catalog.definitions, path, path.size - 1)
  }

  layout
}

pub spec fn are_layouts_of(found: Map<Key, Layout>, all: [Definition]) -> Bool {
  every pack, layout in found { has_the_channels_of(layout, all, pack) }
}

// The layout of each pack that an object or a track names.
pub fn layouts(catalog: Catalog, nesting: Nesting) -> Map<Key, Layout> {
  claim are_layouts_of(result, catalog.definitions)

  var found = Map<Key, Layout>()
  for owner in catalog.definitions {
    if owner.key.kind is not :object | :track { continue }
    for pack in owner.targets(:pack) {
      if not found.has(pack) { found[pack] = layout_of(catalog, nesting, pack) }
    }
  }

  found
}

pub fn layout_in(layouts: Map<Key, Layout>, pack: Key) -> read Layout {
  from layouts

  layouts.get(pack) else panic("each pack that an object or a track names has a layout")
}

fn check_pack(catalog: Catalog, pack: Definition, edit problems: List<Problem>) {
  var seen = Set<Key>()
  for Reference { target, at, .. } in pack.references {
    if seen.has(target) {
      problems.push(at.error("{pack.key.id} lists {target.id} twice"))
    }

    seen.add(target)

    if pack.format_type is some(outer)
        and catalog.get(target)?.format_type is some(inner)
        and inner != outer {
      problems.push(
        at.error("{pack.key.id} is of type {outer.title}, but {target.id} is {inner.title}")
      )
    }
  }
}

fn check_track(
  catalog: Catalog,
  layouts: Map<Key, Layout>,
  track: Definition,
  edit problems: List<Problem>,
) {
  id = track.key.id
  match track.targets(:pack) {
    [] => problems.push(track.at.warning("{id} names no pack"))
    [pack] => {
      channel = chain.channel_of(catalog, track.key) catch _ { return }  // That has its own error.
      if layout_in(layouts, pack).is_whole and not layout_in(layouts, pack).channels.has(channel) {
        problems.push(
          track.at.error("{id} carries {channel.id}, which isn't in its pack {pack.id}")
        )
      }
    }
    else => problems.push(track.at.error("{id} names more than one pack"))
  }
}

// An object may name a pack several times, and then has each of its places as often.
fn room_in(layouts: Map<Key, Layout>, packs: [Key]) -> Map<Key, Int> {
  var room = Map<Key, Int>()
  for pack in packs {
    for channel, listed_by in layout_in(layouts, pack).channels {
      for _ in listed_by { room.increment(channel) }
    }
  }

  room
}

// What a track fills. `pack` lists the channel directly, and is or is nested in `outer`, which is
// one that the object names.
data Place { outer: Key, pack: PackNumber, channel: Key }

// The pack that a track names, and the channel that it carries. Several places may suit it.
data Request { pack: Key, channel: Key }

// An object's references to tracks, by what each track asks for.
type Requests = Map<Request, List<Reference>>

// The packs in `outer` whose place for `channel` a track may fill: `own`, which is the one that it
// names, and those nested in that. If they lack its channel, which has its own error, it may fill
// any.
fn packs_open_to(outer: Layout, own: Layout, channel: Key) -> List<PackNumber> {
  if not outer.holds(own) { return [] }
  all = outer.channels.get(channel) else return []
  if own.channels.has(channel) { all.filter(pack => own.packs.has(pack)) } else { all }
}

data Edge { from: Int, to: Int, room: Int }

// Returns how many of each request's tracks find a place in `packs`, when as many as can be placed
// are. Counting isn't enough, since different requests may compete for a place. A pack may be
// nested in several of the object's packs, and may itself nest several that list the same channel.
fn placed_counts(layouts: Map<Key, Layout>, packs: [Key], requests: Requests) -> List<u32> {
  var copies = Map<Key, Int>(), packs_with = Map<Key, List<Key>>()
  for pack in packs { copies.increment(pack) }
  for pack, _ in copies {
    for channel, _ in layout_in(layouts, pack).channels {
      packs_with.get_or_insert(channel, []).push(pack)
    }
  }

  // Tracks flow from the source to their request, then to a place, and on to the sink.
  sizes = requests.map((_, links) => links.size)
  (source, sink) = (sizes.size, sizes.size + 1)
  var edges =
    List.filled_by(sizes.size, index => Edge { from: source, to: index, room: sizes[index] })
  var nodes = Map<Place, Int>()
  for index, wanted in requests.keys() {
    own = layout_in(layouts, wanted.pack)
    for outer in packs_with.get(wanted.channel) else panic("a requested channel is in a pack") {
      for pack in packs_open_to(layout_in(layouts, outer), own, wanted.channel) {
        place = Place { outer, pack, channel: wanted.channel }
        room = copies.get(outer) else panic("each pack was counted")
        node = nodes.get(place) else (sink + 1 + nodes.size)
        if not nodes.has(place) {
          nodes[place] = node
          edges.push(Edge { from: node, to: sink, room })
        }

        edges.push(Edge { from: index, to: node, room })
      }
    }
  }

  network = graph.Network.from_edges(sink + 1 + nodes.size, edges.map(edge => (edge.from, edge.to)))
    else panic("an object has under 2^30 pairs of a track and a place")
  capacities =
    edges.map(edge => u32.of(edge.room) else panic("an object has under 2^32 references"))
  network.max_flow(source, sink, capacities).edge_flows[..requests.size]
}

fn unplaced_errors(
  layouts: Map<Key, Layout>,
  object: Definition,
  requests: Requests,
) -> List<Problem> {
  counts = placed_counts(layouts, object.targets(:pack), requests)
  var found = List<Problem>()
  for index, request in requests.keys() {
    for number, Reference { target, at, .. } in requests[request] {
      if number < counts[index] { continue }
      found.push(
        at.error("{target.id} belongs to {request.pack.id}, for which {object.key.id} has no place")
      )
    }
  }

  found
}

// Each track has to fill one place in the object's packs, and silent tracks have to fill the rest.
fn check_object(
  catalog: Catalog,
  layouts: Map<Key, Layout>,
  object: Definition,
  edit problems: List<Problem>,
) {
  id = object.key.id
  packs = object.targets(:pack)
  if not packs.all(pack => layout_in(layouts, pack).is_whole) { return }

  room = room_in(layouts, packs)
  var filled = Map<Key, Int>(), requests = Requests(), seen = Set<Key>()
  var knows_all_tracks = true
  for link in object.references {
    Reference { target: track, at, .. } = link
    if track.kind is not :track { continue }
    if seen.has(track) {
      problems.push(at.error("{id} lists {track.id} twice"))
      continue
    }

    seen.add(track)
    channel = chain.channel_of(catalog, track) catch _ {
      knows_all_tracks = false
      continue
    }

    filled.increment(channel)
    if filled[channel] > (room.get(channel) else 0) {
      problems.push(
        at.error("{track.id} carries {channel.id}, for which the packs of {id} have no place")
      )
    } else if catalog.get(track)?.targets(:pack) is some([pack])
        and layout_in(layouts, pack).is_whole {
      requests.get_or_insert(Request { pack, channel }, []).push(link)
    }
  }

  problems.append(unplaced_errors(layouts, object, requests))

  if knows_all_tracks and unfilled_error(object, room, filled) is some(problem) {
    problems.push(problem)
  }
}

fn unfilled_error(object: Definition, room: Map<Key, Int>, filled: Map<Key, Int>) -> Problem? {
  var unfilled = List<Str>()
  for key, places in room {
    for _ in (filled.get(key) else 0)..places { unfilled.push(key.id) }
  }

  if unfilled.size == object.silent_tracks { return none }
  silent = object.silent_tracks.with_noun("silent track", "silent tracks")
  channels = unfilled.size.with_noun("channel", "channels")
  object.at.error(
    if object.silent_tracks == 0 {
      "{object.key.id} has no track for {unfilled.join(", ")}"
    } else {
      "{object.key.id} has {silent} for {channels} without a track"
    }
  )
}

pub fn problems(catalog: Catalog, layouts: Map<Key, Layout>) -> List<Problem> {
  var found = List<Problem>()
  for definition in catalog.definitions {
    match definition.key.kind {
      :pack => check_pack(catalog, definition, edit found)
      :track => check_track(catalog, layouts, definition, edit found)
      :object => check_object(catalog, layouts, definition, edit found)
      :programme | :content | :channel | :stream | :track_format => {}
    }
  }

  found
}
