// A resource is a schema with a URI of its own: the top of a document, or a subschema with an id.
import json { Tree }
import ./address { Target }
import ./dialect { Dialect }
import ./location { Location }
import ./pointer
import ./refusal { Refusal }
import ./translation { Translation }

pub data Resource {
  id: Text,
  // Below the top of a document, the id `t#a` gives a base and an anchor, but is no claim to `t`.
  claims_id: Bool = true,
  home: Location,
  dialect: Dialect,
  // The draft that begins at each pointer, where a `$schema` with no id beside it changes that.
  inner_dialects: Map<Text, Dialect> = Map(),
  // The `$schema` that it declares or inherits, if that isn't one of the drafts.
  other_dialect: Text?,
  // The pointers that each anchor names. A valid schema has just one for each.
  anchors: Map<Text, Set<Text>> = Map(),
  // The number of the resource at each pointer, for those that are directly inside this one.
  embedded: Map<Text, Size> = Map(),
  // Its JSON in sorted order, after `drop_spellings`. Each resource that it embeds is reduced to
  // whether that claims its id.
  contents: Text = "",
}

// Two resources with one identity mean the same, wherever they were found.
pub data Identity {
  id: Text,
  dialect: Dialect,
  other_dialect: Text?,
  anchors: List<Text>,
  embedded: List<(Text, Size)>,
  contents: Text,
}

// The resources that it embeds have to be numbered so that copies share a number.
pub fn Resource.identity(self) -> Identity {
  Identity {
    id: @id,
    dialect: @dialect,
    other_dialect: @other_dialect,
    // The id that was taken out of its contents may have had an anchor in it.
    anchors: @own_anchors(),
    embedded: @embedded.map((at, number) => (copy at, number)).sorted(),
    contents: @contents,
  }
}

fn Resource.own_anchors(self) -> List<Text> {
  @anchors.keys().filter(anchor => @anchors[anchor].has(""))
}

// Takes out of the resource's schema what its identity has in one spelling. Any other value under
// those names stays, since a reference may point into it.
fn Resource.drop_spellings(self, edit schema: Tree) {
  if schema.get("$schema") is some(:text(_)) { _ = schema.remove("$schema") }

  keyword = @dialect.id_keyword()
  if @dialect.id_of(schema) is not none {
    _ = schema.remove(keyword)
    return
  }

  // An id beside a `$ref` isn't in the identity, but a root passes it on to the bundle.
  written = schema.get(keyword)?.as_text() else return
  ignored = address.resolve(@id, written) else return
  if ignored == Target { address: @id, fragment: "" } {
    _ = schema.remove(keyword)
  } else {
    _ = schema.put(keyword, :text("{ignored.address}#{ignored.fragment}"))
  }
}

// Replaces the number of each resource that it embeds with the one at that position in `numbers`.
pub fn Resource.renumbered(take self, numbers: [Size]) -> Resource {
  embedded = Map.of_pairs(@embedded.map((at, index) => (copy at, numbers[index])))
  Resource { ..self, embedded }
}

// Returns a document's resources, each after those that it embeds, which it numbers by their
// positions in the list.
pub fn find_all(
  address: Str,
  document: Tree,
  default_dialect: Dialect,
  bundle_dialect: Dialect,
  listed: [Text],
) -> List<Resource> {
  var scan = Scan { bundle_dialect, listed }
  dialect = default_dialect.unless_declared_by(document)
  home = Location { document: address }
  id = own_id(address, document, home, dialect)?.address else address
  top = Resource { id, home, dialect, other_dialect: none }
  _ = scan.add(top, document)

  var rest = copy document
  if scan.has_hidden { scan.respell_hidden(top, edit rest) }

  // Each is cut out before the one around it, so no part of the document is written twice.
  for edit resource in scan.found {
    stub = Tree.bool(resource.claims_id)
    var own = rest.edit_at(pointer.steps(resource.home.pointer), part => replace(edit part, stub))
      else panic("a resource is a part of its document")
    resource.drop_spellings(edit own)
    own.sort()
    resource.contents = own.json()

    // Few have another `$schema`, and the walk would cost the rest a pointer for every value.
    if resource.contents.contains(`"$schema"`) {
      find_dialects(own, "", resource.dialect, false, edit resource.inner_dialects)
    }
  }

  scan.found
}

// Records each pointer at which the draft changes. It looks under unknown keywords too, since a
// reference may point there. In an object that has names, as `properties` does, `$schema` is one.
fn find_dialects(
  value: Tree,
  at: Str,
  outer: Dialect,
  has_names: Bool,
  edit found: Map<Text, Dialect>,
) {
  own = if has_names { outer } else { outer.unless_declared_by(value) }
  if own != outer { found[at] = own }
  match value {
    :list(items) => for index, item in items {
      find_dialects(item, at + pointer.to_item(index), own, false, edit found)
    }
    :object(fields) => for i, name in fields.names {
      holds_names = not has_names and own.role(name) is :named_schemas(_) | :definitions
      find_dialects(fields.values[i], pointer.child(at, name), own, holds_names, edit found)
    }
    else => {}
  }
}

// Returns the URI of the resource that a schema begins, or none if it's a part of the one at
// `base`.
fn own_id(base: Str, schema: Tree, at: Location, dialect: Dialect) -> Target? {
  written = try dialect.id_of(schema)
  if address.is_local(written) { return none }
  target = address.resolve(base, written) else fail Refusal { at, reason: :bad_uri(written) }

  // Inside `a`, the id `a#b` is just an anchor, but the id `a` is a second claim to that URI.
  if target.address == base and not target.fragment.is_empty() { return none }
  target
}

type Scan {
  bundle_dialect: Dialect,
  listed: [Text],
  found: List<Resource> = [],
  // Whether the list has kept it out of any keyword.
  has_hidden: Bool = false,
}

// Gives one spelling to the id and `$schema` of each resource that the list hides. Those stay in
// the contents of another, whose copies mustn't differ where they wouldn't with no list.
fn Scan.respell_hidden(self, top: Resource, edit document: Tree) {
  var whole = Scan { bundle_dialect: @bundle_dialect, listed: [] }

  // With no list, a bad id would have had the document refused, and never compared.
  _ = whole.add(top, document) catch Refusal(_) { return }

  counted = Set.of(@found.map(resource => copy resource.home.pointer))
  for resource in whole.found {
    if counted.has(resource.home.pointer) { continue }
    _ = document.edit_at(pointer.steps(resource.home.pointer), part => {
      if part.get("$schema") is none | some(:text(_)) {
        _ = part.put("$schema", :text(resource.other_dialect else resource.dialect.uri))
      }

      id = "{resource.id} {resource.claims_id} {resource.own_anchors()}"
      part.put(resource.dialect.id_keyword(), :text(id))
    }) else panic("a resource is a part of its document")
  }
}

// Whether the ids and anchors in a keyword count.
fn Scan.enters(edit self, own: Dialect, schema: Tree, keyword: Str) -> Bool {
  // This is judged with no list, which could otherwise make two different sources the same.
  translation = Translation { own, into: @bundle_dialect }
  if translation.sheds(schema, keyword) { return false }

  is_hidden = Translation { ..translation, listed: @listed }.hides_ids(schema, keyword)
  if is_hidden { @has_hidden = true }
  not is_hidden
}

fn Scan.add(edit self, take resource: Resource, schema: Tree) -> Size {
  other_dialect = other_dialect_of(schema, resource.other_dialect)
  resource.other_dialect = other_dialect

  // allow(may-not-terminate): it only comes back here for a smaller part of the schema.
  @visit(edit resource, "", schema, resource.dialect, other_dialect)
  @found.push(resource)
  @found.size - 1
}

// A `$schema` holds for everything below it, even where it has no id beside it.
fn other_dialect_of(schema: Tree, inherited: Text?) -> Text? {
  uri = dialect.declared_by(schema) else return inherited
  if dialect.from_uri(uri) is none { uri } else { none }
}

fn Scan.visit(
  edit self,
  edit resource: Resource,
  at: Str,
  schema: Tree,
  own: Dialect,
  inherited: Text?,
) {
  for anchor in own.anchors_of(schema, keyword => @enters(own, schema, keyword)) {
    resource.anchors.get_or_insert(anchor, Set()).add(at)
  }

  other_dialect = other_dialect_of(schema, inherited)
  for inner in own.subschemas(schema, keyword => @enters(own, schema, keyword)) {
    inner_at = at + inner.at
    home = resource.home.below(inner_at)
    dialect = own.unless_declared_by(inner.schema)
    if own_id(resource.id, inner.schema, home, dialect) is some(id) {
      claims_id = id.fragment.is_empty()
      embedded = Resource { id: id.address, claims_id, home, dialect, other_dialect }
      resource.embedded[inner_at] = @add(embedded, inner.schema)
    } else {
      @visit(edit resource, inner_at, inner.schema, dialect, other_dialect)
    }
  }
}
