// Traces a track up to its programmes.
import graph
import ./adm { Key }
import ./catalog { Catalog }

// Each list may have repeats.
pub data Holders {
  objects: List<Key>,    // Those that name the track.
  enclosing: List<Key>,  // Those that these are nested in, at any depth.
  contents: List<Key>,
  programmes: List<Key>,
}

pub fn Holders.new(catalog: Catalog, track: Key) -> Holders {
  objects = catalog.referrers(track, :object)
  parents = catalog.holders_of(objects, :object)
  enclosing = graph.reachable(parents, object => catalog.holders_of([object], :object)).keys()
  contents = catalog.holders_of(objects + enclosing, :content)
  programmes = catalog.holders_of(contents, :programme)
  Holders { objects, enclosing, contents, programmes }
}
