// Which track of the WAV file each UID is on.
import ./adm { Definition, Key }
import ./catalog { Catalog }
import ./problem { Problem, has_error }
import ./track_table { TrackNumber, TrackTable }

pub type Number = no_table | unresolved | track(TrackNumber)

pub fn number_of(table: TrackTable?, track: Key) -> Number {
  given = table else return :no_table
  if given.row_of(track) is some(row) { :track(row.number) } else { :unresolved }
}

// Those with no number come last.
pub fn Number.place(self) -> Int {
  if self is :track(number) { number } else { Int.max_value() }
}

pub spec fn all_have_rows(definitions: [Definition], table: TrackTable) -> Bool {
  every definition in definitions {
    if definition.key.kind is :track { table.rows.has(definition.key) }
  }
}

// An error for each UID that's defined and has no row, at its first definition.
pub fn rowless_errors(catalog: Catalog, table: TrackTable) -> List<Problem> {
  claim has_error(result) == not all_have_rows(catalog.definitions, table)

  var found = List<Problem>(), seen = Set<Key>()
  for definition in catalog.definitions {
    invariant every _ in seen { has_error(found) }

    key = definition.key
    if key.kind is not :track or table.rows.has(key) or seen.has(key) { continue }
    seen.add(key)
    found.push(definition.at.error("{key.id} has no row in the track table"))
  }

  found
}
