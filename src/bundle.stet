// Writes gathered definitions out as one schema, and records where each part came from.
import json { Tree }
import ./catalog { Catalog }
import ./gather { Definition }
import ./location { Location }
import ./names { Subject }
import ./pointer

pub type Bundle {
  pub readonly schema: Tree,
  // Where the root, each definition and each inlined copy came from, by its pointer in `schema`.
  pub readonly origins: Map<Text, Location>,
  // Pointers to the members that the bundler put at the top.
  added: List<Text>,
}

// Returns where the value at a JSON Pointer in the bundle was copied from. Returns none if there's
// no such value, or if it's the bundle's own `$schema`, id or list of definitions.
pub fn Bundle.origin_of(self, at: Str) -> Location? {
  if pointer.find(@schema, at) is none or @added.has(at) { return none }
  var copied = at
  while not @origins.has(copied) { copied = copied.cut_last('/').0 }
  @origins[copied].below(at[copied.size..])
}

// `definitions` have to be complete. `id` is what the bundle calls itself.
pub fn write(catalog: Catalog, definitions: [Definition], id: Text?) -> Bundle {
  dialect = catalog.dialect
  names = name_all(catalog, definitions[1..])
  homes = [""] + names.map(name => pointer.child("/{dialect.definitions_keyword}", name))
  var writer = Writer {
    catalog,
    definitions,
    references: homes.map(home => pointer.to_reference(home)),
  }

  root = writer.write(0, "")
  :object(body) = root else return Bundle { schema: root, origins: writer.origins, added: [] }

  var kept = List<(Str, Tree)>()
  for i, name in names { kept.push((name, writer.write(i + 1, homes[i + 1]))) }

  // The dialect is always stated, since whoever gets the bundle may have another default.
  var members: List<(Str, Tree)> = [("$schema", :text(dialect.uri))]
  if id is some(uri) { members.push((dialect.id_keyword(), :text(uri))) }
  for i, keyword in body.names { members.push((keyword, body.values[i])) }
  if not kept.is_empty() {
    members.push((dialect.definitions_keyword, json.from_members(kept)))
  }

  added: List<Text> = ["/$schema", "/{dialect.id_keyword()}", "/{dialect.definitions_keyword}"]
  Bundle { schema: json.from_members(members), origins: writer.origins, added }
}

fn name_all(catalog: Catalog, definitions: [Definition]) -> List<Text> {
  names.choose(definitions.map(definition => {
    place = definition.place
    location = catalog.location(place)
    is_in_root_document = catalog.is_root_document(location.document)
    Subject { id: catalog.base(place), pointer: place.pointer, location, is_in_root_document }
  }))
}

type Writer {
  catalog: read Catalog,
  definitions: [Definition],
  // The `$ref` that leads to each definition in the bundle.
  references: List<Text>,
  origins: Map<Text, Location> = Map(),
}

// Returns a definition as it's to appear at the pointer `at`.
fn Writer.write(edit self, number: Size, at: Str) -> Tree {
  definition = @definitions[number]
  @origins[at] = @catalog.location(definition.place)
  var body = @catalog.dialect.stripped(@catalog.schema(definition.place))
  for link in definition.links {
    pointer.put(edit body, "{link.at}/$ref", :text(@references[link.target]))
  }

  body
}
