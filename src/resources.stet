// A resource is a schema with a URI of its own: the top of a document, or a subschema with an id.
import json { Tree }
import ./address
import ./dialect { Dialect }
import ./location { Location }
import ./pointer
import ./refusal { Refusal }

pub data Resource {
  id: Text,
  home: Location,
  // The `$schema` that it declares or inherits, if that isn't the bundle's.
  other_dialect: Text?,
  // The pointers that each anchor names. A valid schema has just one for each.
  anchors: Map<Text, Set<Text>> = Map(),
  // The number of the resource at each pointer, for those that are directly inside this one.
  embedded: Map<Text, Size> = Map(),
  // Its JSON in sorted order, without its id or `$schema`, and with null for each that it embeds.
  contents: Text = "",
}

// Two resources with one identity mean the same, wherever they were found.
pub data Identity {
  id: Text,
  other_dialect: Text?,
  anchors: List<Text>,
  embedded: List<(Text, Size)>,
  contents: Text,
}

// The resources that it embeds have to be numbered so that copies share a number.
pub fn Resource.identity(self) -> Identity {
  Identity {
    id: @id,
    other_dialect: @other_dialect,
    // The id that was taken out of its contents may have had an anchor in it.
    anchors: @anchors.keys().filter(anchor => @anchors[anchor].has("")),
    embedded: @embedded.map((at, number) => (copy at, number)).sorted(),
    contents: @contents,
  }
}

// Replaces the number of each resource that it embeds with the one at that position in `numbers`.
pub fn Resource.renumbered(take self, numbers: [Size]) -> Resource {
  embedded = Map.of_pairs(@embedded.map((at, index) => (copy at, numbers[index])))
  Resource { ..self, embedded }
}

// Returns a document's resources, each after those that it embeds, which it numbers by their
// positions in the list.
pub fn find_all(address: Str, document: Tree, dialect: Dialect) -> List<Resource> {
  var scan = Scan { dialect }
  home = Location { document: address }
  id = own_id(address, document, home, dialect) else address
  _ = scan.add(Resource { id, home, other_dialect: none }, document)

  // Each is cut out before the one around it, so no part of the document is written twice.
  var rest = copy document
  for edit resource in scan.found {
    var own = rest.edit_at(pointer.steps(resource.home.pointer), part => replace(edit part, :null))
      else panic("a resource is a part of its document")
    _ = own.remove("$schema")
    _ = own.remove(dialect.id_keyword())
    own.sort()
    resource.contents = own.json()
  }

  scan.found
}

// Returns the URI of the resource that a schema begins, or none if it's a part of the one at
// `base`.
fn own_id(base: Str, schema: Tree, at: Location, dialect: Dialect) -> Text? {
  written = try dialect.id_of(schema)
  if address.is_local(written) { return none }
  target = address.resolve(base, written) else fail Refusal { at, reason: :bad_uri(written) }

  // Inside `a`, the id `a#b` is just an anchor, but the id `a` is a second claim to that URI.
  if target.address == base and not target.fragment.is_empty() { return none }
  target.address
}

type Scan { dialect: Dialect, found: List<Resource> = [] }

fn Scan.add(edit self, take resource: Resource, schema: Tree) -> Size {
  other_dialect = @other_dialect_of(schema, resource.other_dialect)
  resource.other_dialect = other_dialect

  // allow(may-not-terminate): it only comes back here for a smaller part of the schema.
  @visit(edit resource, "", schema, other_dialect)
  @found.push(resource)
  @found.size - 1
}

// A `$schema` holds for everything below it, even where it has no id beside it.
fn Scan.other_dialect_of(self, schema: Tree, inherited: Text?) -> Text? {
  uri = dialect.declared_by(schema) else return inherited
  if dialect.from_uri(uri) == @dialect { none } else { uri }
}

fn Scan.visit(edit self, edit resource: Resource, at: Str, schema: Tree, inherited: Text?) {
  for anchor in @dialect.anchors_of(schema) {
    resource.anchors.get_or_insert(anchor, Set()).add(at)
  }

  other_dialect = @other_dialect_of(schema, inherited)
  for inner in @dialect.subschemas(schema) {
    inner_at = at + inner.at
    home = resource.home.below(inner_at)
    if own_id(resource.id, inner.schema, home, @dialect) is some(id) {
      resource.embedded[inner_at] = @add(Resource { id, home, other_dialect }, inner.schema)
    } else {
      @visit(edit resource, inner_at, inner.schema, other_dialect)
    }
  }
}
