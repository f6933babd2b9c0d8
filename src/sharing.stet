// Checks that the UIDs which have one track number take turns.
import ./adm { Definition, Key }
import ./catalog { Catalog, is_referrer }
import ./holders { Holders }
import ./problem { Location, Problem, has_error }
import ./seconds { Seconds }
import ./stretches {
  Period, Scale, Stretch, any_holds, are_unbroken, first_together, meet, overlap,
}
import ./timecode { length_text, time_text }
import ./track_table { TrackNumber, TrackTable }

pub data Sharing { in_use: Map<Key, List<Text>> = Map(), problems: List<Problem> = [] }

// A UID is in use during each object that names it, or always if none does.
spec fn is_in_use(all: [Definition], times: Map<Key, Period>, track: Key, time: Seconds) -> Bool {
  (every object: Key {
    if object.kind is :object { not is_referrer(all, object, track) }
  })
    or any object: Key {
      object.kind is :object
        and is_referrer(all, object, track)
        and times.get(object) is some(period)
        and period.holds(time)
    }
}

spec fn are_in_use_at_once(
  all: [Definition],
  times: Map<Key, Period>,
  one: Key,
  other: Key,
) -> Bool {
  opaque

  any time: Seconds {
    is_in_use(all, times, one, time) and is_in_use(all, times, other, time)
  }
}

spec fn share_a_number(table: TrackTable, one: Key, other: Key) -> Bool {
  one != other
    and table.has_number(one)
    and table.has_number(other)
    and table.rows[one][0].number == table.rows[other][0].number
}

// Whether the two have a programme in common, or one of them has none.
spec fn play_together(ones: [Key], others: [Key]) -> Bool {
  (every programme: Key { not ones.has(programme) })
    or (every programme: Key { not others.has(programme) })
    or any programme: Key { ones.has(programme) and others.has(programme) }
}

spec fn clash(catalog: Catalog, times: Map<Key, Period>, one: Key, other: Key) -> Bool {
  opaque

  Holders(catalog, one) returns _
    and Holders(catalog, other) returns _
    and play_together(Holders(catalog, one).programmes, Holders(catalog, other).programmes)
    and are_in_use_at_once(catalog.definitions, times, one, other)
}

// Whether two UIDs that aren't alternatives are ever in use on one track at once.
pub spec fn has_clash(catalog: Catalog, times: Map<Key, Period>, table: TrackTable) -> Bool {
  any one: Key {
    any other: Key {
      share_a_number(table, one, other) and clash(catalog, times, one, other)
    }
  }
}

// A UID that has just one row, which is at `at`.
data User { track: Key, at: Location, programmes: Set<Key>, periods: List<Period> }

spec fn User.is_true(self, catalog: Catalog, times: Map<Key, Period>) -> Bool {
  opaque

  Holders(catalog, @track) returns _
    and (every key: Key {
      @programmes.has(key) == Holders(catalog, @track).programmes.has(key)
    })
    and every time: Seconds {
      any_holds(@periods, time) == is_in_use(catalog.definitions, times, @track, time)
    }
}

fn periods_of(catalog: Catalog, times: Map<Key, Period>, track: Key) -> List<Period> {
  claim every time: Seconds {
    any_holds(result, time) == is_in_use(catalog.definitions, times, track, time)
  }

  objects = catalog.referrers(track, :object)
  if objects.is_empty() { return [Period { start: Seconds.of(0), end: none }] }
  objects.filter_map(object => times.get(object))
}

fn User.new(catalog: Catalog, times: Map<Key, Period>, track: Key, at: Location) -> User {
  claim result.track == track and result.is_true(catalog, times)

  programmes = Set.of(Holders(catalog, track).programmes)
  User { track, at, programmes, periods: periods_of(catalog, times, track) }
}

fn are_alternatives(one: User, other: User) -> Bool {
  not one.programmes.is_empty()
    and not other.programmes.is_empty()
    and not one.programmes.has_any(other.programmes)
}

spec fn User.clashes_with(self, other: User) -> Bool {
  opaque

  overlap(@periods, other.periods) and not are_alternatives(self, other)
}

proof fn empty_sets_hold_nothing(keys: Set<Key>) {
  claim keys.is_empty() == every key: Key { not keys.has(key) }
}

proof fn users_clash_as_uids_do(one: User, other: User, catalog: Catalog, times: Map<Key, Period>) {
  require one.is_true(catalog, times), other.is_true(catalog, times)
  claim one.clashes_with(other) == clash(catalog, times, one.track, other.track)
  claim one.clashes_with(other) == clash(catalog, times, other.track, one.track)

  ones = Holders(catalog, one.track).programmes
  others = Holders(catalog, other.track).programmes
  prove every key: Key { one.programmes.has(key) == ones.has(key) }
  prove every key: Key { other.programmes.has(key) == others.has(key) }
  empty_sets_hold_nothing(one.programmes)
  empty_sets_hold_nothing(other.programmes)
  prove play_together(ones, others) == not are_alternatives(one, other)

  prove overlap(one.periods, other.periods)
    == are_in_use_at_once(catalog.definitions, times, one.track, other.track)
}

// The first earlier user that one clashes with, and the first stretch that they have together.
data Clash { earlier: Size, together: Stretch }

// `turns` has the unbroken stretches of each user.
fn first_clash(users: [User], turns: [List<Stretch>], later: Size) -> Clash? {
  proved require later < users.size == turns.size
  proved require every own in turns { are_unbroken(own) }
  proved require every i in 0..later {
    meet(turns[i], turns[later]) == overlap(users[i].periods, users[later].periods)
  }

  claim if result is some(found) {
    found.earlier < later and users[found.earlier].clashes_with(users[later])
  }

  claim every i in 0..(result?.earlier else later) { not users[i].clashes_with(users[later]) }

  for earlier in 0..later {
    together = first_together(turns[earlier], turns[later]) else continue
    if not are_alternatives(users[earlier], users[later]) { return Clash { earlier, together } }
  }

  none
}

fn overlap_error(number: TrackNumber, earlier: User, later: User, together: Period) -> Problem {
  claim result.severity is :error

  what = if together.end is some(end) {
    "overlap of {length_text(end.since(together.start) else panic("a stretch lasts some time"))}"
  } else {
    "endless overlap"
  }

  both = "{earlier.track.id} and {later.track.id} are both in use from {time_text(together.start)}"
  later.at.error("{what} on track {number}: {both}")
}

fn describe(period: Period) -> Text {
  end = period.end else return "{time_text(period.start)} onward"
  "{time_text(period.start)} to {time_text(end)}"
}

spec fn any_clash(users: [User], count: Int) -> Bool {
  any later in 0..count {
    later < users.size and any earlier in 0..later { users[earlier].clashes_with(users[later]) }
  }
}

fn Sharing.add_track(edit self, number: TrackNumber, users: [User]) {
  claim has_error(@problems) == (has_error(old @problems) or any_clash(users, users.size))

  scale = Scale(users.flat_map(user => user.periods))
  turns = users.map(user => scale.unbroken(user.periods))

  prove every i in 0..users.size {
    every j in 0..users.size {
      meet(turns[i], turns[j]) == overlap(users[i].periods, users[j].periods)
    }
  } by {
    stretches.ranks_show_every_overlap(
      scale,
      users[i].periods,
      turns[i],
      users[j].periods,
      turns[j],
    )
  }

  for at, user in users {
    @in_use[user.track] = turns[at].map(stretch => describe(scale.period(stretch)))
    if first_clash(users, turns, at) is some(found) {
      @problems.push(
        overlap_error(number, users[found.earlier], user, scale.period(found.together))
      )
    }
  }
}

spec fn are_distinct(tracks: [Key]) -> Bool {
  every i in 0..tracks.size {
    every j in 0..i { tracks[i] != tracks[j] }
  }
}

// Whether `tracks` lists the UIDs that have this number, each once.
spec fn are_on(tracks: [Key], number: Int, table: TrackTable) -> Bool {
  (every track: Key {
    tracks.has(track) == (table.has_number(track) and table.rows[track][0].number == number)
  }) and are_distinct(tracks)
}

// The UIDs of each number, in the order of their rows.
fn tracks_by_number(table: TrackTable) -> Map<TrackNumber, List<Key>> {
  claim every number, tracks in result { are_on(tracks, number, table) }
  claim every track: Key {
    if table.has_number(track) { result.has(table.rows[track][0].number) }
  }

  var found = Map<TrackNumber, List<Key>>()
  for uid, _ in table.rows {
    invariant every number, tracks in found {
      are_distinct(tracks) and every track: Key {
        tracks.has(track)
          == (table.has_number(track)
            and table.rows[track][0].number == number
            and not _rest.has(track))
      }
    }

    invariant every track: Key {
      if table.has_number(track) and not _rest.has(track) { found.has(table.rows[track][0].number) }
    }

    if table.row_of(uid) is some(row) { found.get_or_insert(row.number, []).push(uid) }
  }

  found
}

spec fn has_clash_among(tracks: [Key], catalog: Catalog, times: Map<Key, Period>) -> Bool {
  any one in tracks {
    any other in tracks { one != other and clash(catalog, times, one, other) }
  }
}

fn users_of(
  catalog: Catalog,
  times: Map<Key, Period>,
  table: TrackTable,
  tracks: [Key],
) -> List<User> {
  proved require any number: Int { are_on(tracks, number, table) }
  claim any_clash(result, result.size) == has_clash_among(tracks, catalog, times)

  users = tracks.map(track => User(catalog, times, track, table.rows[track][0].at))

  prove every i in 0..users.size {
    every j in 0..users.size {
      users[i].clashes_with(users[j]) == clash(catalog, times, tracks[i], tracks[j])
        and users[i].clashes_with(users[j]) == clash(catalog, times, tracks[j], tracks[i])
    }
  } by {
    users_clash_as_uids_do(users[i], users[j], catalog, times)
  }

  users
}

// `times` has the period of each object.
pub fn Sharing.new(catalog: Catalog, times: Map<Key, Period>, table: TrackTable) -> Sharing {
  claim has_error(result.problems) == has_clash(catalog, times, table)

  var sharing = Sharing {}
  by_number = tracks_by_number(table)
  for number, tracks in by_number {
    invariant has_error(sharing.problems) == any done, earlier in by_number {
      not _rest.has(done) and has_clash_among(earlier, catalog, times)
    }

    if tracks.size > 1 {
      sharing.add_track(number, users_of(catalog, times, table, tracks))
    }
  }

  prove every one: Key {
    every other: Key {
      if share_a_number(table, one, other) and clash(catalog, times, one, other) {
        has_error(sharing.problems)
      }
    }
  } by {
    if share_a_number(table, one, other) and clash(catalog, times, one, other) {
      tracks = by_number[table.rows[one][0].number]
      prove tracks.has(one) and tracks.has(other)
      prove has_clash_among(tracks, catalog, times)
    }
  }

  sharing
}
