// Says what becomes of each member of a schema in the bundle. Nothing is rewritten in the sources,
// so pointers go on meaning what they did.
//
// A keyword that means nothing in its own draft is *ignored*. That alone doesn't make it go. It's
// *dropped* if it's *harmful* in the bundle's draft, or if it's *listed* and can be spared.
//
// Other modules ask one of three questions:
// - `members`: what does the copy have? That's what isn't dropped, as the bundle's draft spells it.
// - `drops`: can a keyword be passed over, without following or refusing what's in it?
// - `ids_in`: can a reference name the ids in a keyword? Some count although it's dropped.
import json { Tree }
import ./dialect { Dialect, Entries, Role }
import ./listing
import ./meaning
import ./translation_spec { source_of }
import ./vocabulary

// `own` is a schema's draft, and `into` is the bundle's. `listed` is what the caller wants left
// out.
pub data Translation { own: Dialect, into: Dialect, listed: [Text] = [] }

pub fn Translation.is_needed(self) -> Bool { @own.is_before(@into) }

// A member of an object's copy. `index` is the position of the member that it's copied from.
pub data Kept { name: Str, index: Size, role: Role }

pub spec fn Kept.is_right(self, translation: Translation, parent: Role, object: Tree) -> Bool {
  object is :object(fields)
    and @index < fields.names.size
    and source_of(translation, parent, object, @name) is some(written)
    and written.name == fields.names[@index]
    and written.value == fields.values[@index]
    and written.role == @role
    and @role is not :definitions | :header
}

// Returns the members of the copy of an object that has the role `parent`.
pub fn Translation.members(self, parent: Role, object: Tree) -> List<Kept> {
  from object

  claim result.all_distinct(each => each.name)
  claim every each in result { each.is_right(self, parent, object) }
  claim every name: Text {
    source_of(self, parent, object, name) is none or any each in result { each.name == name }
  }

  :object(fields) = object else return []
  var kept = List<Kept>()
  for index, name in fields.names {
    invariant every each in kept { each.index < index and each.is_right(self, parent, object) }
    invariant kept.all_distinct(each => each.name)
    invariant every copied: Text {
      if source_of(self, parent, object, copied) is some(written)
          and fields.names[..index].has(written.name) {
        any each in kept { each.name == copied }
      }
    }

    role = @own.member_role(parent, name)
    value = fields.values[index]
    match @fate(parent, object, name, role, value) {
      :left_out => {}
      :stays => kept.push(Kept { name, index, role })
      :becomes(new_name) => kept.push(Kept { name: new_name, index, role })
      :splits => {
        if has_any(value, :lists) {
          kept.push(Kept { name: "dependentRequired", index, role: :named_schemas(:lists) })
        }

        if has_any(value, :others) {
          kept.push(Kept { name: "dependentSchemas", index, role: :named_schemas(:others) })
        }
      }
    }
  }

  kept
}

// Whether a schema is left with nothing but `$ref`, so that its target can stand in its place.
pub fn Translation.is_bare_reference(self, schema: Tree) -> Bool {
  claim result == meaning.is_alias(self, schema)

  :object(fields) = schema else return false
  schema.get("$ref") is not none
    and (fields.names.size == 1 or @members(:schema, schema).all(kept => kept.name == "$ref"))
}

fn has_any(object: Tree, entries: Entries) -> Bool {
  object is :object(fields) and fields.values.any(value => entries.include(value))
}

type Fate = stays | left_out | becomes(Str) | splits

fn Translation.fate(self, parent: Role, object: Tree, name: Str, role: Role, value: Tree) -> Fate {
  from name

  if parent is :named_schemas(entries) {
    return if entries.include(value) { :stays } else { :left_out }
  }

  if role is :definitions | :header or @drops(object, name) { return :left_out }
  if @is_needed() { @respelling(object, name) } else { :stays }
}

// Covers the keywords that a later draft writes in another way.
fn Translation.respelling(self, schema: Tree, name: Str) -> Fate {
  from name

  match name {
    "$id" | "exclusiveMinimum" | "exclusiveMaximum" if @own is :draft4 => :left_out
    "minimum" if @own is :draft4 and schema.get("exclusiveMinimum") is some(:bool(true)) =>
      :becomes("exclusiveMinimum")
    "maximum" if @own is :draft4 and schema.get("exclusiveMaximum") is some(:bool(true)) =>
      :becomes("exclusiveMaximum")
    "dependencies" if @passes(:draft2019) and schema.get(name) is some(:object(_)) => :splits
    "items" if @passes(:draft2020) and schema.get(name) is some(:list(_)) => :becomes("prefixItems")
    "additionalItems" if @passes(:draft2020) => if schema.get("items") is some(:list(_)) {
      :becomes("items")
    } else {
      :left_out
    }
    else => :stays
  }
}

// Whether the changes that this draft made are among those to be made.
fn Translation.passes(self, dialect: Dialect) -> Bool {
  @own.is_before(dialect) and not @into.is_before(dialect)
}

// Whether a keyword goes with all that's in it, for either reason. It's inline because it's asked
// of every keyword, each time that the root is searched.
pub inline fn Translation.drops(self, schema: Tree, name: Str) -> Bool {
  claim result
    == (translation_spec.is_dropped_as_listed(self, schema, name)
      or translation_spec.is_dropped_as_harmful(self, schema, name))

  @drops_as_listed(schema, name) or @drops_as_harmful(schema, name)
}

// Whether a keyword is ignored, and the bundle's draft would act on it or reject its value.
fn Translation.drops_as_harmful(self, schema: Tree, name: Str) -> Bool {
  claim result == translation_spec.is_dropped_as_harmful(self, schema, name)

  if not @is_needed() { return false }
  keyword = vocabulary.find(name) else return false

  // Some copies of draft 7's own schema lack `writeOnly`, and so let it have any value.
  if not @is_ignored(schema, name) and name != "writeOnly" { return false }

  // One that only its own draft has would take effect under its new name.
  would_take_effect = keyword.has_effect
    and (keyword.is_in(@into) or keyword.is_in(@own))
    and not @into.ignores_siblings(schema)
  would_take_effect or not @allows(schema, name)
}

// Whether a keyword goes because the caller listed it. One that can affect a verdict never does.
fn Translation.drops_as_listed(self, schema: Tree, name: Str) -> Bool {
  claim result == translation_spec.is_dropped_as_listed(self, schema, name)

  if not listing.matches(@listed, name) { return false }
  keyword = vocabulary.find(name) else return true
  not keyword.has_effect or @is_ignored(schema, name)
}

// What becomes of the ids and anchors in a keyword.
pub type Ids =
  | counted  // A reference can name them.
  | void     // They name nothing, whatever the list has.
  | hidden   // They name nothing, but would be counted if there were no list.

// Ids stop counting only in a keyword that's both ignored and dropped. Where its own draft reads
// them, the sources' references may rely on them, even if the keyword is listed.
pub fn Translation.ids_in(self, schema: Tree, name: Str) -> Ids {
  // Harm is judged with no list, which could otherwise make ids count by taking a bad value away.
  if Translation { own: @own, into: @into }.drops_as_harmful(schema, name) { return :void }

  // The vocabulary lacks `$defs` and `definitions`, whose ids always count.
  is_hidden = listing.matches(@listed, name)
    and vocabulary.find(name) is not none
    and @is_ignored(schema, name)
  if is_hidden { :hidden } else { :counted }
}

// Whether a schema's own draft lacks a keyword, or passes over it because it's beside a `$ref`.
fn Translation.is_ignored(self, schema: Tree, name: Str) -> Bool {
  keyword = vocabulary.find(name) else return true
  not keyword.is_in(@own) or (name != "$ref" and @own.ignores_siblings(schema))
}

// Whether the bundle's draft allows a keyword's value, once the schemas in that are translated.
pub fn Translation.allows(self, schema: Tree, name: Str) -> Bool {
  keyword = vocabulary.find(name) else return true
  if @into.is_before(keyword.first) { return true }

  value = schema.get(name) else return true
  keyword.shape.allows(value, inner => {
    :object(fields) = inner else return inner is :bool(_)
    nested = Translation { ..self, own: @own.unless_declared_by(inner) }

    // Only what's sure to be copied can spoil the value. This doesn't ask `drops`, since an ignored
    // keyword is judged when its own turn comes, and then it alone is left out.
    fields.names.all(
      each => nested.is_ignored(inner, each)
        or nested.drops_as_listed(inner, each)
        or nested.respelling(inner, each) is :left_out
        or nested.allows(inner, each)
    )
  })
}
