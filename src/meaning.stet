// What a schema in the supplied documents means, in the terms that the claims use. None of it runs.
//
// It relies on the catalog to say which schema is at a place, and which place a URI names.
import json { Tree }
import ./address
import ./catalog { Catalog, Place }
import ./dialect { Dialect, Role }
import ./listing { is_listed }
import ./pointer
import ./translation { Translation }
import ./translation_spec { source_of }

// The role of a member of an object that has the role `parent`. This is written from the drafts,
// apart from the code's own table, so that a slip in either one fails a proof.
pub spec fn role_of(dialect: Dialect, parent: Role, name: Str) -> Role {
  opaque

  if parent is :named_schemas(_) { return :schema }
  match name {
    "$ref" => :reference
    "$defs" | "definitions" => :definitions
    "$anchor" | "$dynamicAnchor" | "$recursiveAnchor" | "$schema" => :header
    "id" if dialect is :draft4 => :header
    "$id" if dialect is not :draft4 => :header
    "dependencies" | "dependentSchemas" | "patternProperties" | "properties" =>
      :named_schemas(:both)
    "additionalItems" | "additionalProperties" | "allOf" | "anyOf" | "contains" => :schemas
    "contentSchema" | "else" | "if" | "items" | "not" | "oneOf" | "prefixItems" => :schemas
    "propertyNames" | "then" | "unevaluatedItems" | "unevaluatedProperties" => :schemas
    else => :other
  }
}

// Whether a schema has a `$ref`, and nothing else that's to be copied.
pub spec fn is_alias(translation: Translation, schema: Tree) -> Bool {
  opaque

  schema.member_named("$ref") is not none and every name: Text {
    name == "$ref" or source_of(translation, :schema, schema, name) is none
  }
}

// Whether a schema's own keywords, once translated, mean the same in any document of the bundle's
// dialect, and the caller's list allows them.
pub spec fn is_movable(catalog: Catalog, place: Place, schema: Tree) -> Bool {
  (if dialect.declared_by(schema) is some(uri) { dialect.from_uri(uri) == place.dialect })
    and not catalog.dialect.is_before(place.dialect)
    and source_of(catalog.translation(place), :schema, schema, "$dynamicRef") is none
    and source_of(catalog.translation(place), :schema, schema, "$recursiveRef") is none
    and keeps_nothing_listed(catalog.translation(place), schema)
}

pub spec fn keeps_nothing_listed(translation: Translation, schema: Tree) -> Bool {
  opaque

  every name: Text {
    if source_of(translation, :schema, schema, name) is some(written) {
      not is_listed(translation.listed, name) and not is_listed(translation.listed, written.name)
    }
  }
}

// These three are none only where the code that they call would panic.
pub spec fn schema_at(catalog: Catalog, place: Place) -> Tree? {
  if catalog.schema(place) returns _ { some(catalog.schema(place)) } else { none }
}

pub spec fn place_of_item(catalog: Catalog, parent: Place, index: Size) -> Place? {
  if catalog.below(parent, pointer.to_item(index)) returns _ {
    some(catalog.below(parent, pointer.to_item(index)))
  } else {
    none
  }
}

pub spec fn place_of_member(catalog: Catalog, parent: Place, name: Str) -> Place? {
  if catalog.below(parent, pointer.child("", name)) returns _ {
    some(catalog.below(parent, pointer.child("", name)))
  } else {
    none
  }
}

pub spec fn has_schema(catalog: Catalog, place: Place) -> Bool {
  schema_at(catalog, place) is some(:object(_) | :bool(_))
}

// The place that the `$ref` of a schema at `place` names.
pub spec fn referent_of(catalog: Catalog, place: Place, schema: Tree) -> Place? {
  if schema.member_named("$ref") is some(:text(written))
      and catalog.base(place) returns _
      and address.resolve(catalog.base(place), written) is some(target)
      and catalog.find(place, target) returns some(found)
      and has_schema(catalog, found) {
    found
  } else {
    none
  }
}

// The place that the schema at `place` is an alias for, if it is one.
pub spec fn alias_target(catalog: Catalog, place: Place) -> Place? {
  schema = try schema_at(catalog, place)
  if not (is_alias(catalog.translation(place), schema) and is_movable(catalog, place, schema)) {
    return none
  }

  referent_of(catalog, place, schema)
}

pub spec fn is_no_alias(catalog: Catalog, place: Place) -> Bool {
  schema_at(catalog, place) is some(schema) and not is_alias(catalog.translation(place), schema)
}

// Whether the `$ref` of a schema at `place` leads to `end`, past any aliases.
pub spec fn leads_to(catalog: Catalog, place: Place, schema: Tree, end: Place) -> Bool {
  referent_of(catalog, place, schema) is some(next) and stands_for(catalog, next, end)
}

spec data Steps { count: Int }

// Whether `end` is the first schema that isn't an alias, on the way from `start`.
pub spec fn stands_for(catalog: Catalog, start: Place, end: Place) -> Bool {
  opaque

  claim if result {
    is_no_alias(catalog, end) and (start == end or has_schema(catalog, end))
  }

  any steps: Steps { stands_within(catalog, start, end, steps.count) }
}

spec fn stands_within(catalog: Catalog, start: Place, end: Place, steps: Int) -> Bool {
  decreases steps
  claim if result {
    is_no_alias(catalog, end) and (start == end or has_schema(catalog, end))
  }

  if steps <= 0 { return start == end and is_no_alias(catalog, end) }
  alias_target(catalog, start) is some(next) and stands_within(catalog, next, end, steps - 1)
}

proof fn stands_after(catalog: Catalog, start: Place, end: Place, steps: Steps) {
  require stands_within(catalog, start, end, steps.count)
  claim stands_for(catalog, start, end)
}

pub proof fn stands_for_itself(catalog: Catalog, place: Place) {
  require is_no_alias(catalog, place)
  claim stands_for(catalog, place, place)
}

pub proof fn alias_stands_for_the_same(catalog: Catalog, alias: Place, next: Place) {
  require alias_target(catalog, alias) == next
  claim every end: Place {
    if stands_for(catalog, next, end) { stands_for(catalog, alias, end) }
  }

  prove every end: Place {
    every steps: Steps {
      if stands_within(catalog, next, end, steps.count) { stands_for(catalog, alias, end) }
    }
  } by {
    stands_after(catalog, alias, end, Steps { count: max(steps.count, 0) + 1 })
  }
}

pub proof fn alias_has_only_a_reference(
  translation: Translation,
  role: Role,
  schema: Tree,
  name: Str,
) {
  require is_alias(translation, schema), role is not :named_schemas(_)
  claim if source_of(translation, role, schema, name) is some(written) {
    name == "$ref" and written.role is :reference
  } else {
    name != "$ref"
  }
}
