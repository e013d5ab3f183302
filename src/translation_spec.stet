// What translation has to make of a schema, in the terms that the claims use. None of it runs.
//
// It has its own lists of keywords, and goes from a copy back to its source, where the code goes
// forward. It relies on the code only to say which values the bundle's draft allows.
import json { Tree }
import ./dialect { Dialect, Role }
import ./listing { is_listed }
import ./meaning { role_of }
import ./translation { Translation }

// Whether a draft has a keyword that can affect a verdict or a reference.
pub spec fn acts_on(dialect: Dialect, name: Str) -> Bool {
  match name {
    "$ref" | "additionalProperties" | "allOf" | "anyOf" | "enum" | "exclusiveMaximum" => true
    "exclusiveMinimum" | "items" | "maximum" | "maxItems" | "maxLength" | "maxProperties" => true
    "minimum" | "minItems" | "minLength" | "minProperties" | "multipleOf" | "not" | "oneOf" => true
    "pattern" | "patternProperties" | "properties" | "required" | "type" | "uniqueItems" => true
    "dependencies" => dialect is :draft4 | :draft6 | :draft7
    "additionalItems" => dialect is not :draft2020
    "const" | "contains" | "propertyNames" => dialect is not :draft4
    "else" | "if" | "then" => dialect is :draft7 | :draft2019 | :draft2020
    "$anchor" | "dependentRequired" | "dependentSchemas" => dialect is :draft2019 | :draft2020
    "maxContains" | "minContains" => dialect is :draft2019 | :draft2020
    "unevaluatedItems" | "unevaluatedProperties" => dialect is :draft2019 | :draft2020
    "$recursiveRef" => dialect is :draft2019
    "$dynamicAnchor" | "$dynamicRef" | "prefixItems" => dialect is :draft2020
    else => false
  }
}

// Whether a draft has a keyword that can't.
pub spec fn only_notes(dialect: Dialect, name: Str) -> Bool {
  match name {
    "default" | "description" | "format" | "title" => true
    "examples" => dialect is not :draft4
    "$comment" | "contentEncoding" | "contentMediaType" | "readOnly" | "writeOnly" =>
      dialect is :draft7 | :draft2019 | :draft2020
    "$vocabulary" | "contentSchema" | "deprecated" => dialect is :draft2019 | :draft2020
    else => false
  }
}

pub spec fn is_keyword(name: Str) -> Bool {
  acts_on(:draft7, name)
    or acts_on(:draft2019, name)
    or acts_on(:draft2020, name)
    or only_notes(:draft2020, name)
}

// Whether this draft or an earlier one has a keyword. If not, it allows any value under that name.
spec fn is_known_by(dialect: Dialect, name: Str) -> Bool {
  any other: Dialect {
    not dialect.is_before(other) and (acts_on(other, name) or only_notes(other, name))
  }
}

spec fn is_hidden_by_reference(dialect: Dialect, schema: Tree, name: Str) -> Bool {
  dialect is :draft4 | :draft6 | :draft7
    and name != "$ref"
    and schema.member_named("$ref") is not none
}

spec fn takes_effect(dialect: Dialect, schema: Tree, name: Str) -> Bool {
  acts_on(dialect, name) and not is_hidden_by_reference(dialect, schema, name)
}

spec fn is_ignored(dialect: Dialect, schema: Tree, name: Str) -> Bool {
  not (acts_on(dialect, name) or only_notes(dialect, name))
    or is_hidden_by_reference(dialect, schema, name)
}

// Whether a keyword that its own draft ignores would take effect in the bundle's, under any name,
// or have a value that isn't allowed there.
pub spec fn is_dropped_as_harmful(translation: Translation, schema: Tree, name: Str) -> Bool {
  translation.is_needed()
    and is_known_by(translation.into, name)
    and (is_ignored(translation.own, schema, name) or name == "writeOnly")
    and (((acts_on(translation.own, name) or acts_on(translation.into, name))
        and not is_hidden_by_reference(translation.into, schema, name))
      or (translation.allows(schema, name) returns _ and not translation.allows(schema, name)))
}

// Whether the caller listed a keyword, and it can go.
pub spec fn is_dropped_as_listed(translation: Translation, schema: Tree, name: Str) -> Bool {
  is_listed(translation.listed, name) and not takes_effect(translation.own, schema, name)
}

// Whether the bundle's draft can't have a keyword under the name that it has.
pub spec fn is_outdated(translation: Translation, name: Str, value: Tree) -> Bool {
  translation.is_needed() and match name {
    "$id" | "exclusiveMaximum" | "exclusiveMinimum" => translation.own is :draft4
    "dependencies" => splits_dependencies(translation) and value is :object(_)
    "items" => translation.into is :draft2020 and value is :list(_)
    "additionalItems" => translation.into is :draft2020
    else => false
  }
}

spec fn splits_dependencies(translation: Translation) -> Bool {
  translation.own is :draft4 | :draft6 | :draft7 and translation.into is :draft2019 | :draft2020
}

// Whether a draft 4 bound gives up its number to the flag beside it.
pub spec fn is_exclusive(translation: Translation, schema: Tree, name: Str) -> Bool {
  translation.is_needed() and translation.own is :draft4 and match name {
    "minimum" => schema.member_named("exclusiveMinimum") is some(:bool(true))
    "maximum" => schema.member_named("exclusiveMaximum") is some(:bool(true))
    else => false
  }
}

pub spec fn has_entry(object: Tree, is_list: Bool) -> Bool {
  object is :object(fields) and any value in fields.values { (value is :list(_)) == is_list }
}

// A member of an object in the sources.
pub spec data Written { name: Text, role: Role, value: Tree }

spec fn unless_gone(translation: Translation, schema: Tree, name: Str, role: Role) -> Written? {
  value = try schema.member_named(name)
  if is_dropped_as_harmful(translation, schema, name)
      or is_dropped_as_listed(translation, schema, name) {
    return none
  }

  Written { name, role, value }
}

// The keyword that translation gives this name to.
pub spec fn renamed_to(translation: Translation, schema: Tree, name: Str) -> Written? {
  dependencies = schema.member_named("dependencies") else :null
  splits = splits_dependencies(translation)
  has_prefix =
    schema.member_named("items") is some(items) and is_outdated(translation, "items", items)
  match name {
    "exclusiveMinimum" if is_exclusive(translation, schema, "minimum") =>
      unless_gone(translation, schema, "minimum", :other)
    "exclusiveMaximum" if is_exclusive(translation, schema, "maximum") =>
      unless_gone(translation, schema, "maximum", :other)
    "dependentRequired" if splits and has_entry(dependencies, true) =>
      unless_gone(translation, schema, "dependencies", :named_schemas(:lists))
    "dependentSchemas" if splits and has_entry(dependencies, false) =>
      unless_gone(translation, schema, "dependencies", :named_schemas(:others))
    "prefixItems" if has_prefix => unless_gone(translation, schema, "items", :schemas)
    "items" if has_prefix => unless_gone(translation, schema, "additionalItems", :schemas)
    else => none
  }
}

// The member of an object that its copy has under `name`. `parent` is the object's role.
pub spec fn source_of(translation: Translation, parent: Role, object: Tree, name: Str) -> Written? {
  opaque

  claim if result is some(written) { object.member_named(written.name) == written.value }

  if parent is :named_schemas(entries) {
    value = try object.member_named(name)
    is_included = if value is :list(_) { entries is not :others } else { entries is not :lists }
    return if is_included { Written { name, role: :schema, value } } else { none }
  }

  if renamed_to(translation, object, name) is some(renamed) { return renamed }
  same = try unless_gone(translation, object, name, role_of(translation.own, parent, name))
  is_dropped = same.role is :definitions | :header
    or is_outdated(translation, name, same.value)
    or is_exclusive(translation, object, name)
  if is_dropped { none } else { same }
}

// A keyword takes effect in the bundle just if the one that it's copied from did in its own draft.
pub proof fn nothing_starts_or_stops_counting(translation: Translation, schema: Tree, name: Str) {
  require not translation.into.is_before(translation.own)

  claim if source_of(translation, :schema, schema, name) is some(written) {
    if takes_effect(translation.own, schema, written.name) {
      // The first exception is refused, and the second isn't valid in any draft.
      takes_effect(translation.into, schema, name)
        or name == "$recursiveRef"
        or (name == "dependencies" and written.value is not :object(_))
    } else {
      not takes_effect(translation.into, schema, name)
    }
  }
}

// No list takes away a keyword that takes effect.
pub proof fn list_spares_what_counts(translation: Translation, schema: Tree, name: Str) {
  spec with_no_list = source_of(Translation { ..translation, listed: [] }, :schema, schema, name)

  claim if with_no_list is some(written) and takes_effect(translation.own, schema, written.name) {
    source_of(translation, :schema, schema, name) == written
  }
}

// With no translation and no list, only ids, anchors, `$schema` and definitions are left out.
pub proof fn own_draft_changes_nothing(dialect: Dialect, schema: Tree, name: Str) {
  spec found = source_of(Translation { own: dialect, into: dialect }, :schema, schema, name)

  claim if found is some(written) {
    written.name == name
  } else {
    schema.member_named(name) is none or role_of(dialect, :schema, name) is :definitions | :header
  }
}

// The bundle's draft finds references and subschemas in a copy only where its source had them.
pub proof fn role_is_kept(translation: Translation, parent: Role, object: Tree, name: Str) {
  spec role = role_of(translation.into, parent, name)

  require parent is :named_schemas(_) or not translation.into.is_before(translation.own)

  claim if source_of(translation, parent, object, name) is some(written) {
    role is not :definitions | :header
      and (role == written.role
        or (written.role is :named_schemas(_) and role is :named_schemas(_) | :other))
  }
}
