// Gives each UID the references in its rows, so that every check treats them as its own.
import ./adm { Definition, Key }
import ./track_table { Row, TrackTable }

// Repeating a reference in a row adds nothing, or a pack would count as two.
fn add_references(edit definition: Definition, rows: [Row]) {
  var named =
    Set.of(definition.references.filter(link => not link.is_complement).map(link => link.target))
  for link in rows.flat_map(row => row.references) {
    if named.has(link.target) { continue }
    named.add(link.target)
    definition.references.push(link)
  }
}

fn complete_each(edit definitions: List<Definition>, table: TrackTable) {
  for edit definition in definitions {
    if table.rows.get(definition.key) is some(rows) { add_references(edit definition, rows) }
  }
}

fn tracks_in(definitions: [Definition]) -> List<Key> {
  definitions.map(definition => definition.key).filter(key => key.kind is :track)
}

// A UID that neither file defines joins the mix, at its first row. Every copy of a UID is
// completed, so that copies which agree still do.
pub fn complete(edit mix: List<Definition>, edit common: List<Definition>, table: TrackTable) {
  defined = Set.of(tracks_in(mix) + tracks_in(common))
  for key, rows in table.rows {
    if not defined.has(key) { mix.push(Definition { key, name: "", at: rows[0].at }) }
  }

  complete_each(edit mix, table)
  complete_each(edit common, table)
}
