// A way to an object runs from a programme, through a content and any groups, and ends at the
// earliest stated end along it. An object with no duration keeps its track until the last one ends.
import ./seconds { Seconds, is_before }

// A way is untraced if it leads up to an ID with two meanings or a circle, behind which there may
// be a programme. Each origin outranks those before it.
pub type Origin = no_programme | untraced | programme

pub type Ending = at(Seconds) | endless | unknown
pub data Way { origin: Origin, end: Ending }

pub const untraced = Way { origin: :untraced, end: :unknown }

fn later(take one: Ending, other: Ending) -> Ending {
  claim (result is :unknown) == (one is :unknown or other is :unknown)
  claim (result is :at(_)) == (one is :at(_) and other is :at(_))
  claim if result is :at(last) and one is :at(a) and other is :at(b) {
    (last == a or last == b) and not is_before(last, a) and not is_before(last, b)
  }

  if one is :at(a) and other is :at(b) {
    return if a.compare(b) < 0 { other } else { one }
  }

  if one is :unknown or other is :unknown { :unknown } else { :endless }
}

fn Way.along_with(take self, other: Way) -> Way {
  if @origin == other.origin { return Way { origin: @origin, end: later(@end, other.end) } }

  counted = if Int(@origin) > Int(other.origin) { self } else { other }

  // An untraced way with no stated end could come from a programme, and outlast any other.
  if self == untraced or other == untraced { Way { ..counted, end: :unknown } } else { counted }
}

// One way that stands for all those to a content or an object. If there are none, one starts there.
pub fn last_of(all: [Way]) -> Way {
  var last = all.first() else return Way { origin: :no_programme, end: :endless }
  for way in all[1..] { last = last.along_with(way) }
  last
}

// Goes on through a group that states its end. That stands even if the end so far is unknown, since
// the group has to lie within all that contains it.
pub fn Way.stopped_at(self, stated: Seconds) -> Way {
  if @end is :at(time) and time.compare(stated) < 0 { return self }
  Way { origin: @origin, end: :at(stated) }
}
