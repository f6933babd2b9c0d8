// When each UID is in use, where several have one track number.
import ./adm { Key }
import ./catalog { Catalog }
import ./nesting { Nesting }
import ./object_timing
import ./seconds { Seconds }
import ./stretches { Period, Scale }
import ./timecode { time_text }
import ./track_table { TrackNumber, TrackTable }

pub data Sharing { in_use: Map<Key, List<Text>> = Map() }

// A UID that has just one row.
data User { track: Key, periods: List<Period> }

fn periods_of(catalog: Catalog, object_periods: Map<Key, Period>, track: Key) -> List<Period> {
  objects = catalog.referrers(track, :object)
  if objects.is_empty() { return [Period { start: Seconds.of(0), end: none }] }
  objects.filter_map(object => object_periods.get(object))
}

// The users of each number, in the order of their rows.
fn users_by_number(
  catalog: Catalog,
  nesting: Nesting,
  table: TrackTable,
) -> Map<TrackNumber, List<User>> {
  object_periods = object_timing.periods(catalog, nesting)
  var found = Map<TrackNumber, List<User>>()
  for track, _ in table.rows {
    row = table.row_of(track) else continue
    user = User { track, periods: periods_of(catalog, object_periods, track) }
    found.get_or_insert(row.number, []).push(user)
  }

  found
}

fn describe(period: Period) -> Text {
  end = period.end else return "{time_text(period.start)} onward"
  "{time_text(period.start)} to {time_text(end)}"
}

fn Sharing.add_track(edit self, users: [User]) {
  scale = Scale(users.flat_map(user => user.periods))
  for user in users {
    @in_use[user.track] =
      scale.unbroken(user.periods).map(stretch => describe(scale.period(stretch)))
  }
}

pub fn Sharing.new(catalog: Catalog, nesting: Nesting, table: TrackTable?) -> Sharing {
  var sharing = Sharing {}
  for _, users in users_by_number(catalog, nesting, table else return sharing) {
    if users.size > 1 { sharing.add_track(users) }
  }

  sharing
}
