// The time attributes of a programme, an object or a block.
import ./problem { Location, Problem, has_error }
import ./seconds { Seconds, is_same, is_sum }
import ./timecode
import ./xml

// An absent time may have a default, but an unreadable one never does.
pub type Stated = absent | unreadable | given(Seconds)
pub data Times { start: Stated = :absent, duration: Stated = :absent }

spec fn Stated.is_like(self, other: Stated) -> Bool {
  match self {
    :absent => other is :absent
    :unreadable => other is :unreadable
    :given(a) => other is :given(b) and is_same(a, b)
  }
}

pub spec fn Times.is_like(self, other: Times) -> Bool {
  @start.is_like(other.start) and @duration.is_like(other.duration)
}

pub proof fn likeness_is_transitive(a: Times, b: Times, c: Times) {
  claim if a.is_like(b) and b.is_like(c) { a.is_like(c) }
}

fn Stated.is_same_as(self, other: Stated) -> Bool {
  if self is :given(a) and other is :given(b) { a.compare(b) == 0 } else { self == other }
}

pub fn Times.means_the_same_as(self, other: Times) -> Bool {
  claim result == @is_like(other)

  @start.is_same_as(other.start) and @duration.is_same_as(other.duration)
}

pub spec fn Times.is_readable(self) -> Bool {
  @start is not :unreadable and @duration is not :unreadable
}

pub spec fn Times.is_complete(self) -> Bool { @start is :given(_) and @duration is :given(_) }

// Whether this is the stated time, where an absent one counts as 0.
pub spec fn Stated.means(self, time: Seconds) -> Bool {
  match self {
    :absent => time.count.value() == 0 and time.rate.value() == 1
    :unreadable => false
    :given(stated) => time == stated
  }
}

pub fn Times.start_or_zero(self) -> Seconds? {
  claim (result is none) == (@start is :unreadable)
  claim if result is some(start) { @start.means(start) }

  match @start {
    :absent => Seconds.of(0)
    :unreadable => none
    :given(start) => start
  }
}

// Returns none if there's no duration, or either time is unreadable.
pub fn Times.end(self) -> Seconds? {
  claim (result is not none) == (@duration is :given(_) and @is_readable())
  claim if result is some(end) and @duration is :given(length) {
    any start: Seconds { @start.means(start) and is_sum(start, length, end) }
  }

  :given(duration) = @duration else return none
  (try @start_or_zero()).plus(duration)
}

fn read_one(
  tag: xml.Tag,
  attribute: Str,
  id: Str,
  at: Location,
  edit problems: List<Problem>,
) -> Stated {
  claim has_error(problems) == (has_error(old problems) or result is :unreadable)

  text = tag.attribute(attribute) else return :absent
  time = timecode.parse(text.trim()) catch e {
    problems.push(at.error("the {attribute} of {id}, \"{text}\", isn't a time: {e.reason}"))
    return :unreadable
  }

  :given(time)
}

// Reads `duration`, and a start from the attribute of the given name.
pub fn read(
  tag: xml.Tag,
  start_attribute: Str,
  id: Str,
  at: Location,
  edit problems: List<Problem>,
) -> Times {
  claim has_error(problems) == (has_error(old problems) or not result.is_readable())

  Times {
    start: read_one(tag, start_attribute, id, at, edit problems),
    duration: read_one(tag, "duration", id, at, edit problems),
  }
}

// A programme has an end in place of a duration.
pub fn read_programme(tag: xml.Tag, id: Str, at: Location, edit problems: List<Problem>) -> Times {
  claim result.is_readable() or has_error(problems)

  var found = Times { start: read_one(tag, "start", id, at, edit problems), duration: :unreadable }
  match read_one(tag, "end", id, at, edit problems) {
    :absent => found.duration = :absent
    :unreadable => {}
    :given(end) => if found.start_or_zero() is some(start) {
      if end.since(start) is some(length) {
        found.duration = :given(length)
      } else {
        problems.push(at.error("{id} ends before it starts"))
      }
    }
  }

  found
}
