// Works out when each object takes its tracks and frees them.
//
// A way to an object runs from a programme, through a content and any groups, and ends at the
// earliest stated end along it. An object with no duration keeps its tracks until the last way
// ends, since it's still playing while any one of them is. containment.stet holds the same object
// to the first end around it, since its blocks have to fit everywhere that it plays.
import ./adm { Definition, Key }
import ./catalog { Catalog }
import ./nesting { Nesting }
import ./seconds { Seconds, is_before }
import ./stretches { Period }

// A way is untraced if it leads up to an ID with two meanings or a circle, behind which there may
// be a programme. Each origin outranks those before it.
type Origin = no_programme | untraced | programme

type Ending = at(Seconds) | endless | unknown
data Way { origin: Origin, end: Ending }

const untraced = Way { origin: :untraced, end: :unknown }

fn later(take one: Ending, other: Ending) -> Ending {
  claim (result is :unknown) == (one is :unknown or other is :unknown)
  claim (result is :at(_)) == (one is :at(_) and other is :at(_))
  claim if result is :at(last) and one is :at(a) and other is :at(b) {
    (last == a or last == b) and not is_before(last, a) and not is_before(last, b)
  }

  if one is :at(a) and other is :at(b) {
    return if a.compare(b) < 0 { other } else { one }
  }

  if one is :unknown or other is :unknown { :unknown } else { :endless }
}

fn Way.along_with(take self, other: Way) -> Way {
  if @origin == other.origin { return Way { origin: @origin, end: later(@end, other.end) } }

  counted = if Int(@origin) > Int(other.origin) { self } else { other }

  // An untraced way with no stated end could come from a programme, and outlast any other.
  if self == untraced or other == untraced { Way { ..counted, end: :unknown } } else { counted }
}

// One way that stands for all those to a content or an object. If there are none, one starts there.
fn last_of(all: [Way]) -> Way {
  var last = all.first() else return Way { origin: :no_programme, end: :endless }
  for way in all[1..] { last = last.along_with(way) }
  last
}

// Goes on through a group that states its end. That stands even if the end so far is unknown, since
// the group has to lie within all that contains it.
fn Way.stopped_at(self, stated: Seconds) -> Way {
  if @end is :at(time) and time.compare(stated) < 0 { return self }
  Way { origin: @origin, end: :at(stated) }
}

fn way_from(catalog: Catalog, programme: Key) -> Way {
  found = catalog.get(programme) else return untraced
  match found.times.duration {
    :absent => Way { origin: :programme, end: :endless }
    :unreadable => Way { origin: :programme, end: :unknown }
    :given(length) => Way { origin: :programme, end: :at(length) }
  }
}

fn way_through_content(catalog: Catalog, content: Key) -> Way {
  if catalog.get(content) is none { return untraced }
  last_of(catalog.referrers(content, :programme).map(key => way_from(catalog, key)))
}

fn way_through_object(way: Way, object: Definition) -> Way {
  if object.times.duration is :absent { return way }
  end = object.times.end() else return Way { ..way, end: :unknown }
  way.stopped_at(end)
}

// `through` has the last way through each object that contains this one, unless it's on a circle.
fn last_way_to(catalog: Catalog, nesting: Nesting, through: Map<Key, Way>, object: Key) -> Way {
  var found = catalog.referrers(object, :content).map(key => way_through_content(catalog, key))
  if nesting.circular.has(object) { found.push(untraced) }
  for parent in nesting.parents_of(catalog, object) {
    found.push(through.get(parent) else panic("an outer object comes first"))
  }

  last_of(found)
}

fn period_of(object: Definition, last_way: Way) -> Period? {
  start = try object.times.start_or_zero()
  if object.times.duration is not :absent { return Period { start, end: try object.times.end() } }

  match last_way.end {
    :at(end) => Period { start, end }
    :endless => Period { start, end: none }
    :unknown => none
  }
}

// When each object takes its tracks and frees them, if that can be worked out.
pub fn periods(catalog: Catalog, nesting: Nesting) -> Map<Key, Period> {
  var found = Map<Key, Period>(), through = Map<Key, Way>()
  for key in nesting.outermost_first {
    if key.kind is not :object { continue }
    object = catalog.get(key) else {
      through[key] = untraced
      continue
    }

    way = last_way_to(catalog, nesting, through, key)
    if period_of(object, way) is some(period) { found[key] = period }
    through[key] = way_through_object(way, object)
  }

  found
}
