// A resource is a schema with a URI of its own: the top of a document, or a subschema with an id.
import json { Tree }
import ./address { Target }
import ./dialect { Dialect }
import ./identity { Contents }
import ./location { Location }
import ./pointer
import ./refusal { Refusal }
import ./translation { Translation }

pub data Resource {
  id: Text,
  // Below the top of a document, the id `t#a` gives a base and an anchor, but is no claim to `t`.
  claims_id: Bool = true,
  home: Location,
  dialect: Dialect,
  // The draft that begins at each pointer, where a `$schema` with no id beside it changes that.
  inner_dialects: Map<Text, Dialect> = Map(),
  // The `$schema` that it declares or inherits, if that isn't one of the drafts.
  other_dialect: Text?,
  // The pointers that each anchor names. A valid schema has just one for each.
  anchors: Map<Text, Set<Text>> = Map(),
  // The number of the resource at each pointer, for those that are directly inside this one.
  embedded: Map<Text, Size> = Map(),
  // What its copies have in common, besides the fields above.
  contents: Contents = Contents {},
}

// Replaces the number of each resource that it embeds with the one at that position in `numbers`.
pub fn Resource.renumbered(take self, numbers: [Size]) -> Resource {
  embedded = Map.of_pairs(@embedded.map((at, index) => (copy at, numbers[index])))
  Resource { ..self, embedded }
}

// Returns a document's resources, each after those that it embeds, which it numbers by their
// positions in the list.
pub fn find_all(
  address: Str,
  document: Tree,
  default_dialect: Dialect,
  bundle_dialect: Dialect,
  listed: [Text],
) -> List<Resource> {
  var scan = Scan { bundle_dialect, listed }
  dialect = default_dialect.unless_declared_by(document)
  home = Location { document: address }
  id = own_id(address, document, home, dialect)?.address else address
  top = Resource { id, home, dialect, other_dialect: none }
  _ = scan.add(top, document)

  with_no_list = if scan.has_hidden {
    find_with_no_list(top, document, bundle_dialect)
  } else {
    Map()
  }

  // From the top down, each is cut out of the one around it, so no part is gone over twice.
  var schemas = List.filled(scan.found.size - 1, Tree.null)
  schemas.push(document)
  for i in reverse 0..scan.found.size {
    var own = schemas.pop() else panic("each resource has a schema")
    for at, inner in scan.found[i].embedded {
      schemas[inner] = identity.cut_out(scan.found[inner], edit own, at)
    }

    edit resource = scan.found[i]
    resource.inner_dialects = inner_dialects_of(own, resource.dialect)
    resource.contents = identity.contents_of(resource, own, with_no_list)
  }

  scan.found
}

// Returns the resources that a document would have with no list, by their pointers. If one has a
// bad id, the document would have been refused, and never compared, so it returns none of them.
fn find_with_no_list(
  top: Resource,
  document: Tree,
  bundle_dialect: Dialect,
) -> Map<Text, Resource> {
  var scan = Scan { bundle_dialect, listed: [] }, found = Map<Text, Resource>()
  _ = scan.add(top, document) catch Refusal(_) { return found }
  for resource in take scan.found { _ = found.put(copy resource.home.pointer, resource) }
  found
}

fn inner_dialects_of(schema: Tree, own: Dialect) -> Map<Text, Dialect> {
  var found = Map<Text, Dialect>()

  // Few have another `$schema`, and the search would cost the rest a pointer for every value.
  if schema is :object(fields) and fields.values.any(has_schema_member) {
    find_dialects(schema, "", own, false, edit found)
  }

  found
}

// Whether there's a member called `$schema` anywhere in a value.
fn has_schema_member(value: Tree) -> Bool {
  match value {
    :list(items) => items.any(has_schema_member)
    :object(fields) => value.get("$schema") is not none or fields.values.any(has_schema_member)
    else => false
  }
}

// Records each pointer at which the draft changes. It looks under unknown keywords too, since a
// reference may point there. In an object that has names, as `properties` does, `$schema` is one.
fn find_dialects(
  value: Tree,
  at: Str,
  outer: Dialect,
  has_names: Bool,
  edit found: Map<Text, Dialect>,
) {
  own = if has_names { outer } else { outer.unless_declared_by(value) }
  if own != outer { found[at] = own }
  match value {
    :list(items) => for index, item in items {
      find_dialects(item, at + pointer.to_item(index), own, false, edit found)
    }
    :object(fields) => for i, name in fields.names {
      holds_names = not has_names and own.role(name) is :named_schemas(_) | :definitions
      find_dialects(fields.values[i], pointer.child(at, name), own, holds_names, edit found)
    }
    else => {}
  }
}

// Returns the URI of the resource that a schema begins, or none if it's a part of the one at
// `base`.
fn own_id(base: Str, schema: Tree, at: Location, dialect: Dialect) -> Target? {
  written = try dialect.id_of(schema)
  if address.is_local(written) { return none }
  target = address.resolve(base, written) else fail Refusal { at, reason: :bad_uri(written) }

  // Inside `a`, the id `a#b` is just an anchor, but the id `a` is a second claim to that URI.
  if target.address == base and not target.fragment.is_empty() { return none }
  target
}

type Scan {
  bundle_dialect: Dialect,
  listed: [Text],
  found: List<Resource> = [],
  // Whether the list has kept it out of any keyword.
  has_hidden: Bool = false,
}

fn Scan.add(edit self, take resource: Resource, schema: Tree) -> Size {
  other_dialect = other_dialect_of(schema, resource.other_dialect)
  resource.other_dialect = other_dialect

  // allow(may-not-terminate): it only comes back here for a smaller part of the schema.
  @visit(edit resource, "", schema, resource.dialect, other_dialect)
  @found.push(resource)
  @found.size - 1
}

// A `$schema` holds for everything below it, even where it has no id beside it.
fn other_dialect_of(schema: Tree, inherited: Text?) -> Text? {
  uri = dialect.declared_by(schema) else return inherited
  if dialect.from_uri(uri) is none { uri } else { none }
}

fn Scan.visit(
  edit self,
  edit resource: Resource,
  at: Str,
  schema: Tree,
  own: Dialect,
  inherited: Text?,
) {
  translation = Translation { own, into: @bundle_dialect, listed: @listed }
  for anchor in own.anchors_of(schema, keyword => translation.ids_in(schema, keyword) is :counted) {
    resource.anchors.get_or_insert(anchor, Set()).add(at)
  }

  subschemas = own.subschemas(schema, keyword => {
    ids = translation.ids_in(schema, keyword)
    if ids is :hidden { @has_hidden = true }
    ids is :counted
  })

  other_dialect = other_dialect_of(schema, inherited)
  for inner in subschemas {
    inner_at = at + inner.at
    home = resource.home.below(inner_at)
    dialect = own.unless_declared_by(inner.schema)
    if own_id(resource.id, inner.schema, home, dialect) is some(id) {
      claims_id = id.fragment.is_empty()
      embedded = Resource { id: id.address, claims_id, home, dialect, other_dialect }
      resource.embedded[inner_at] = @add(embedded, inner.schema)
    } else {
      @visit(edit resource, inner_at, inner.schema, dialect, other_dialect)
    }
  }
}
