// The five drafts, and where a schema in each keeps its subschemas, its references and its names.
// vocabulary.stet knows the other keywords, and translation.stet decides which of them are copied.
import json { Tree }
import ./meaning
import ./pointer

pub table Dialect | uri: Str                                       | definitions_keyword: Str {
  draft4          | "http://json-schema.org/draft-04/schema#"      | "definitions"
  draft6          | "http://json-schema.org/draft-06/schema#"      | "definitions"
  draft7          | "http://json-schema.org/draft-07/schema#"      | "definitions"
  draft2019       | "https://json-schema.org/draft/2019-09/schema" | "$defs"
  draft2020       | "https://json-schema.org/draft/2020-12/schema" | "$defs"
}

// People write these addresses with either scheme, and with or without the `#`.
fn essence(uri: Str) -> Str {
  uri.trim_prefix("https://").trim_prefix("http://").trim_suffix("#")
}

pub fn from_uri(uri: Str) -> Dialect? {
  Dialect.all.first_where(dialect => essence(dialect.uri) == essence(uri))
}

// Returns a schema's `$schema`, unless that's the old address that names no particular draft.
pub fn declared_by(schema: Tree) -> Str? {
  uri = try schema.get("$schema")?.as_text()
  if essence(uri) == "json-schema.org/schema" { none } else { uri }
}

internal fn Dialect.is_before(self, other: Dialect) -> Bool { Int(self) < Int(other) }

// Returns the draft of a schema that's in this one unless it declares another.
internal fn Dialect.unless_declared_by(self, schema: Tree) -> Dialect {
  uri = declared_by(schema) else return self
  from_uri(uri) else self
}

pub fn Dialect.id_keyword(self) -> Str {
  if self is :draft4 { "id" } else { "$id" }
}

// Up to draft 7, the keywords beside a `$ref` don't count.
internal fn Dialect.ignores_siblings(self, schema: Tree) -> Bool {
  self is :draft4 | :draft6 | :draft7 and schema.get("$ref") is not none
}

// Returns the URI that a schema gives itself.
internal fn Dialect.id_of(self, schema: Tree) -> Str? {
  from schema

  if @ignores_siblings(schema) { return none }
  schema.get(@id_keyword())?.as_text()
}

// Returns the names by which a fragment can refer to a schema. Older drafts write `"$id": "#name"`.
internal fn Dialect.anchors_of(self, schema: Tree, is_read: fn(Str) -> Bool) -> List<Text> {
  var anchors = List<Text>()
  for keyword in ["$anchor", "$dynamicAnchor"] {
    if schema.get(keyword)?.as_text() is some(name) and is_read(keyword) { anchors.push(name) }
  }

  if @id_of(schema) is some(id) and id.cut('#').1 is some(fragment) and not fragment.is_empty() {
    anchors.push(fragment.percent_decode() else fragment)
  }

  anchors
}

// What a value is, going by where it stands.
pub type Role =
  | schema
  | schemas                 // One subschema, or a list of them.
  | named_schemas(Entries)  // An object whose members are subschemas.
  | definitions             // The same, but they only take effect through a reference.
  | header                  // A name or a dialect, which has no place inside the bundle.
  | reference
  | other

// Which of an object's members count. Each half of a split `dependencies` gets just one kind.
pub type Entries = lists | others | both

internal fn Entries.include(self, value: Tree) -> Bool {
  self is :both or (self is :lists) == (value is :list(_))
}

pub const named_schema_keywords: List<Text> = [
  "properties", "patternProperties", "dependentSchemas", "dependencies",
]

// Every draft's keywords count in all of them, since many validators go on reading the older ones.
// To one that doesn't, it makes no difference that a reference inside them was rewritten.
internal fn Dialect.role(self, keyword: Str) -> Role {
  claim result == meaning.role_of(self, :schema, keyword)

  match keyword {
    "allOf" | "anyOf" | "oneOf" | "not" | "if" | "then" | "else" | "contentSchema" => :schemas
    "items" | "prefixItems" | "additionalItems" | "unevaluatedItems" | "contains" => :schemas
    "additionalProperties" | "unevaluatedProperties" | "propertyNames" => :schemas
    "$ref" => :reference
    "$defs" | "definitions" => :definitions
    "$schema" | "$anchor" | "$dynamicAnchor" | "$recursiveAnchor" => :header
    _ if keyword == @id_keyword() => :header
    _ if named_schema_keywords.has(keyword) => :named_schemas(:both)
    else => :other
  }
}

// Returns the role of a member of an object that has the role `parent`.
internal fn Dialect.member_role(self, parent: Role, name: Str) -> Role {
  claim result == meaning.role_of(self, parent, name)

  if parent is :named_schemas(_) { :schema } else { @role(name) }
}

// `at` points from the parent to the subschema.
internal data Subschema { at: Text, schema: read Tree }

// Returns the values that stand where a schema's direct subschemas go, under the keywords that are
// to be read.
internal fn Dialect.subschemas(self, schema: Tree, is_read: fn(Str) -> Bool) -> List<Subschema> {
  from schema

  :object(fields) = schema else return []
  var found = List<Subschema>()
  for i, keyword in fields.names {
    if not is_read(keyword) { continue }
    role = @role(keyword)
    match fields.values[i] {
      :list(items) if role is :schemas => for index, item in items {
        found.push(Subschema { at: "/{keyword}/{index}", schema: item })
      }
      :object(members) if role is :named_schemas(_) | :definitions => for j, name in members.names {
        at = pointer.child("/{keyword}", name)
        found.push(Subschema { at, schema: members.values[j] })
      }
      :object(_) if role is :schemas =>
        found.push(Subschema { at: "/{keyword}", schema: fields.values[i] })
      else => {}
    }
  }

  found
}
