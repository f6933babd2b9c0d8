// Finds definitions that hold nothing, or that nothing uses.
import ./adm { Definition, Kind }
import ./catalog { Catalog }
import ./problem { Problem }

fn empty_problem(owner: Definition) -> Problem? {
  if owner.silent_tracks > 0 or owner.references.any(link => not link.is_complement) { return none }

  id = owner.key.id
  match owner.key.kind {
    :programme => owner.at.error("{id} has no contents")
    :content => owner.at.error("{id} has no objects")
    :object => owner.at.warning("{id} has no packs, tracks or objects")
    :pack => owner.at.error("{id} has no channels or packs")
    :channel | :stream | :track_format | :track => none
  }
}

table holder_of(kind: Kind) -> Kind? {
  :content => :programme
  :object  => :content
  :track   => :object
  else     => none
}

// A file may leave out the upper levels of the model, so a level only counts if it's `present`.
fn unused_problem(catalog: Catalog, present: Set<Kind>, owner: Definition) -> Problem? {
  holder = try holder_of(owner.key.kind)
  is_held = [holder, :object].any(kind => not catalog.referrers(owner.key, kind).is_empty())
  if is_held or not present.has(holder) { return none }
  owner.at.warning("{owner.key.id} isn't in any {holder.element}")
}

pub fn problems(catalog: Catalog) -> List<Problem> {
  present = Set.of(catalog.definitions.map(owner => owner.key.kind))
  catalog.definitions.filter_map(empty_problem)
    + catalog.definitions.filter_map(owner => unused_problem(catalog, present, owner))
}
