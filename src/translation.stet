// Says what becomes of each member of a schema in the bundle. Nothing is rewritten in the sources,
// so pointers go on meaning what they did.
import json { Tree }
import ./dialect { Dialect, Entries, Role }
import ./drafts { source_of }
import ./listing
import ./meaning
import ./vocabulary

// `own` is a schema's draft, and `into` is the bundle's. `listed` is what the caller wants left
// out.
pub data Translation { own: Dialect, into: Dialect, listed: [Text] = [] }

pub fn Translation.is_needed(self) -> Bool { @own.is_before(@into) }

// A member of an object's copy. `index` is the position of the member that it's copied from.
pub data Kept { name: Str, index: Size, role: Role }

pub spec fn Kept.is_right(self, translation: Translation, parent: Role, object: Tree) -> Bool {
  object is :object(fields)
    and @index < fields.names.size
    and source_of(translation, parent, object, @name) is some(written)
    and written.name == fields.names[@index]
    and written.value == fields.values[@index]
    and written.role == @role
    and @role is not :definitions | :header
}

// Returns the members of the copy of an object that has the role `parent`.
pub fn Translation.members(self, parent: Role, object: Tree) -> List<Kept> {
  from object

  claim result.all_distinct(each => each.name)
  claim every each in result { each.is_right(self, parent, object) }
  claim every name: Text {
    source_of(self, parent, object, name) is none or any each in result { each.name == name }
  }

  :object(fields) = object else return []
  var kept = List<Kept>()
  for index, name in fields.names {
    invariant every each in kept { each.index < index and each.is_right(self, parent, object) }
    invariant kept.all_distinct(each => each.name)
    invariant every copied: Text {
      if source_of(self, parent, object, copied) is some(written)
          and fields.names[..index].has(written.name) {
        any each in kept { each.name == copied }
      }
    }

    role = @own.member_role(parent, name)
    value = fields.values[index]
    match @fate(parent, object, name, role, value) {
      :left_out => {}
      :stays => kept.push(Kept { name, index, role })
      :becomes(new_name) => kept.push(Kept { name: new_name, index, role })
      :splits => {
        if has_any(value, :lists) {
          kept.push(Kept { name: "dependentRequired", index, role: :named_schemas(:lists) })
        }

        if has_any(value, :others) {
          kept.push(Kept { name: "dependentSchemas", index, role: :named_schemas(:others) })
        }
      }
    }
  }

  kept
}

// Whether a schema is left with nothing but `$ref`, so that its target can stand in its place.
pub fn Translation.is_bare_reference(self, schema: Tree) -> Bool {
  claim result == meaning.is_alias(self, schema)

  :object(fields) = schema else return false
  schema.get("$ref") is not none
    and (fields.names.size == 1 or @members(:schema, schema).all(kept => kept.name == "$ref"))
}

fn has_any(object: Tree, entries: Entries) -> Bool {
  object is :object(fields) and fields.values.any(value => entries.include(value))
}

type Fate = stays | left_out | becomes(Str) | splits

fn Translation.fate(self, parent: Role, object: Tree, name: Str, role: Role, value: Tree) -> Fate {
  from name

  if parent is :named_schemas(entries) {
    return if entries.include(value) { :stays } else { :left_out }
  }

  if role is :definitions | :header or @omits(object, name) { return :left_out }
  if not @is_needed() { return :stays }
  if @sheds(object, name) { :left_out } else { @respelling(object, name) }
}

// Covers the keywords that a later draft writes in another way.
fn Translation.respelling(self, schema: Tree, name: Str) -> Fate {
  from name

  match name {
    "$id" | "exclusiveMinimum" | "exclusiveMaximum" if @own is :draft4 => :left_out
    "minimum" if @own is :draft4 and schema.get("exclusiveMinimum") is some(:bool(true)) =>
      :becomes("exclusiveMinimum")
    "maximum" if @own is :draft4 and schema.get("exclusiveMaximum") is some(:bool(true)) =>
      :becomes("exclusiveMaximum")
    "dependencies" if @passes(:draft2019) and schema.get(name) is some(:object(_)) => :splits
    "items" if @passes(:draft2020) and schema.get(name) is some(:list(_)) => :becomes("prefixItems")
    "additionalItems" if @passes(:draft2020) => if schema.get("items") is some(:list(_)) {
      :becomes("items")
    } else {
      :left_out
    }
    else => :stays
  }
}

// Whether the changes that this draft made are among those to be made.
fn Translation.passes(self, dialect: Dialect) -> Bool {
  @own.is_before(dialect) and not @into.is_before(dialect)
}

// Whether a keyword has to go because it meant nothing, and would do harm in the bundle's draft.
pub fn Translation.sheds(self, schema: Tree, name: Str) -> Bool {
  claim result == drafts.is_shed(self, schema, name)

  if not @is_needed() { return false }
  keyword = vocabulary.find(name) else return false

  // Some copies of draft 7's own schema lack `writeOnly`, and so let it have any value.
  if not @ignores(schema, name) and name != "writeOnly" { return false }

  // One that only its own draft has would take effect under its new name.
  would_take_effect = keyword.has_effect
    and (keyword.is_in(@into) or keyword.is_in(@own))
    and not @into.ignores_siblings(schema)
  would_take_effect or not @allows(schema, name)
}

// Whether a keyword goes because the caller listed it. One that can affect a verdict never does.
pub fn Translation.omits(self, schema: Tree, name: Str) -> Bool {
  claim result == drafts.is_omitted(self, schema, name)

  if not listing.matches(@listed, name) { return false }
  keyword = vocabulary.find(name) else return true
  not keyword.has_effect or @ignores(schema, name)
}

// Whether the ids and anchors in a keyword name nothing because it's listed. As with one that's
// shed, that's so if it's another draft's keyword, or is ignored beside a `$ref`.
pub fn Translation.hides_ids(self, schema: Tree, name: Str) -> Bool {
  listing.matches(@listed, name) and vocabulary.find(name) is not none and @ignores(schema, name)
}

fn Translation.ignores(self, schema: Tree, name: Str) -> Bool {
  keyword = vocabulary.find(name) else return true
  not keyword.is_in(@own) or (name != "$ref" and @own.ignores_siblings(schema))
}

// Whether the bundle's draft allows a keyword's value, once the schemas in that are translated.
pub fn Translation.allows(self, schema: Tree, name: Str) -> Bool {
  keyword = vocabulary.find(name) else return true
  if @into.is_before(keyword.first) { return true }

  value = schema.get(name) else return true
  keyword.shape.allows(value, inner => {
    :object(fields) = inner else return inner is :bool(_)
    nested = Translation { ..self, own: @own.unless_declared_by(inner) }

    // An ignored keyword is judged when its own turn comes, and then it alone is left out.
    fields.names.all(
      each => nested.ignores(inner, each)
        or nested.omits(inner, each)
        or nested.respelling(inner, each) is :left_out
        or nested.allows(inner, each)
    )
  })
}
