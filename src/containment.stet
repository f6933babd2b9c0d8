// Checks that an object lies within what contains it, and works out how long it lasts. Every
// object's start is measured from the start of the programme, even if it's nested.
//
// An object has to fit everything around it, so one with no duration lasts until the first of those
// ends. It may keep its tracks for longer, as ways.stet explains.
import ./adm { Definition, Key }
import ./catalog { Catalog }
import ./nesting { Nesting }
import ./problem { Problem }
import ./seconds { Seconds, is_before, order_is_transitive }
import ./timecode { length_text }

// When something has to be over, and the programme or object whose times say so.
data Deadline { time: Seconds, owner: Key }

pub type Containment {
  deadlines: Map<Key, Deadline>,  // For each object whose end is known.
  pub readonly problems: List<Problem>,
}

fn programme_ends(catalog: Catalog, object: Key) -> List<Deadline> {
  programmes = catalog.holders_of(catalog.referrers(object, :content), :programme)
  programmes.filter_map(key => {
    :given(length) = (try catalog.get(key)).times.duration else return none
    Deadline { time: length, owner: key }
  })
}

fn earliest(ends: [Deadline]) -> Deadline? {
  claim (result is none) == ends.is_empty()
  claim if result is some(found) {
    ends.has(found) and every end in ends { not is_before(end.time, found.time) }
  }

  var first = try ends.first()
  for at, end in ends {
    order = end.time.compare(first.time)
    if order < 0 or order == 0 and end.owner.id < first.owner.id {
      prove every done in ends[..at] { not is_before(done.time, end.time) } by {
        order_is_transitive(end.time, first.time, done.time)
      }

      first = end
    }
  }

  first
}

fn check_start(object: Definition, parent: Definition) -> Problem? {
  claim if object.times.start_or_zero() is some(start)
      and parent.times.start_or_zero() is some(limit) {
    (result is not none) == is_before(start, limit)
  }

  claim if result is some(problem) { problem.at == object.at and problem.severity is :error }

  early = try (try parent.times.start_or_zero()).excess_over(try object.times.start_or_zero())
  object.at.error(
    "{object.key.id} starts {length_text(early)} before {parent.key.id}, which contains it"
  )
}

fn check_end(object: Definition, limit: Deadline) -> Problem? {
  claim if object.times.end() is some(end) { (result is not none) == is_before(limit.time, end) }

  claim if object.times.duration is :absent and object.times.start_or_zero() is some(start) {
    (result is not none) == is_before(limit.time, start)
  }

  claim if result is some(problem) { problem.at == object.at and problem.severity is :error }

  (verb, time) = if object.times.end() is some(end) {
    ("ends", end)
  } else {
    ("starts", try object.times.start_or_zero())
  }

  late = try time.excess_over(limit.time)
  object.at.error(
    "{object.key.id} {verb} {length_text(late)} after the end of {limit.owner.id}, which contains it"
  )
}

pub fn Containment.new(catalog: Catalog, nesting: Nesting) -> Containment {
  var deadlines = Map<Key, Deadline>(), problems = List<Problem>()
  for key in nesting.outermost_first {
    if key.kind is not :object { continue }
    object = catalog.get(key) else continue

    parents = nesting.parents_of(catalog, key)
    problems.append(parents.filter_map(parent => check_start(object, try catalog.get(parent))))

    group_ends = parents.filter_map(parent => deadlines.get(parent))
    limit = earliest(group_ends + programme_ends(catalog, key))
    if limit is some(outer) and check_end(object, outer) is some(problem) { problems.push(problem) }

    if object.times.end() is some(time) {
      deadlines[key] = Deadline { time, owner: key }
    } else if object.times.duration is :absent and limit is some(inherited) {
      deadlines[key] = inherited
    }
  }

  Containment { deadlines, problems }
}

// Returns none if the length is unknown, or the object starts after its end.
pub fn Containment.length_of(self, object: Definition) -> Seconds? {
  if object.times.duration is :given(duration) { return duration }
  (try @deadlines.get(object.key)).time.since(try object.times.start_or_zero())
}
