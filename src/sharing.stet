// Checks that the UIDs which have one track number take turns.
import ./adm { Key }
import ./catalog { Catalog }
import ./holders { Holders }
import ./nesting { Nesting }
import ./object_timing
import ./problem { Location, Problem }
import ./seconds { Seconds }
import ./stretches { Period, Scale, Stretch, first_together }
import ./timecode { length_text, time_text }
import ./track_table { TrackNumber, TrackTable }

pub data Sharing { in_use: Map<Key, List<Text>> = Map(), problems: List<Problem> = [] }

// A UID that has just one row, which is at `at`.
data User { track: Key, at: Location, programmes: Set<Key>, periods: List<Period> }

fn periods_of(catalog: Catalog, object_periods: Map<Key, Period>, track: Key) -> List<Period> {
  objects = catalog.referrers(track, :object)
  if objects.is_empty() { return [Period { start: Seconds.of(0), end: none }] }
  objects.filter_map(object => object_periods.get(object))
}

// The users of each number, in the order of their rows.
fn users_by_number(
  catalog: Catalog,
  nesting: Nesting,
  table: TrackTable,
) -> Map<TrackNumber, List<User>> {
  object_periods = object_timing.periods(catalog, nesting)
  var found = Map<TrackNumber, List<User>>()
  for track, _ in table.rows {
    row = table.row_of(track) else continue
    found.get_or_insert(row.number, []).push(User {
      track,
      at: row.at,
      programmes: Set.of(Holders(catalog, track).programmes),
      periods: periods_of(catalog, object_periods, track),
    })
  }

  found
}

fn are_alternatives(one: User, other: User) -> Bool {
  not one.programmes.is_empty()
    and not other.programmes.is_empty()
    and not one.programmes.has_any(other.programmes)
}

// The first earlier user that one clashes with, and the first stretch that they have together.
data Clash { earlier: Size, together: Stretch }

// `turns` has the unbroken stretches of each user.
fn first_clash(users: [User], turns: [List<Stretch>], later: Size) -> Clash? {
  proved require later < users.size == turns.size

  for earlier in 0..later {
    together = first_together(turns[earlier], turns[later]) else continue
    if not are_alternatives(users[earlier], users[later]) { return Clash { earlier, together } }
  }

  none
}

fn overlap_error(number: TrackNumber, earlier: User, later: User, together: Period) -> Problem {
  what = if together.end is some(end) {
    "overlap of {length_text(end.since(together.start) else panic("a stretch lasts some time"))}"
  } else {
    "endless overlap"
  }

  both = "{earlier.track.id} and {later.track.id} are both in use from {time_text(together.start)}"
  later.at.error("{what} on track {number}: {both}")
}

fn describe(period: Period) -> Text {
  end = period.end else return "{time_text(period.start)} onward"
  "{time_text(period.start)} to {time_text(end)}"
}

fn Sharing.add_track(edit self, number: TrackNumber, users: [User]) {
  scale = Scale(users.flat_map(user => user.periods))
  turns = users.map(user => scale.unbroken(user.periods))
  for at, user in users {
    @in_use[user.track] = turns[at].map(stretch => describe(scale.period(stretch)))
    if first_clash(users, turns, at) is some(clash) {
      @problems.push(
        overlap_error(number, users[clash.earlier], user, scale.period(clash.together))
      )
    }
  }
}

pub fn Sharing.new(catalog: Catalog, nesting: Nesting, table: TrackTable?) -> Sharing {
  var sharing = Sharing {}
  given = table else return sharing
  for number, users in users_by_number(catalog, nesting, given) {
    if users.size > 1 { sharing.add_track(number, users) }
  }

  sharing
}
