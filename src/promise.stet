// What's promised of a bundle, in the terms that the claims use. None of it runs.
part proofs/promise, proofs/unlisted

import json { Tree }
import ./catalog { Catalog, Place }
import ./dialect { Dialect, Role }
import ./listing { is_listed }
import ./meaning {
  is_alias, is_movable, leads_to, place_of_item, place_of_member, role_of, schema_at, stands_for,
}
import ./pointer
import ./translation_spec { source_of }

// Whether each reference in a bundle, under any keyword, points to its top or one of its
// definitions. This looks only at the bundle, and at nothing that it was made from.
pub spec fn is_self_contained(bundle: Tree, dialect: Dialect) -> Bool {
  every name: Text {
    (is_added(dialect, name) or member_stays_inside(bundle, dialect, :schema, bundle, name))
      and if definition_in(bundle, dialect, name) is some(schema) {
        stays_inside(bundle, dialect, :schema, schema)
      }
  }
}

spec fn stays_inside(bundle: Tree, dialect: Dialect, role: Role, value: Tree) -> Bool {
  decreases (value.weight(), 1)

  match value {
    :list(items) if role is :schemas => every item in items {
      stays_inside(bundle, dialect, :schema, item)
    }
    :object(_) if role is :schema | :schemas | :named_schemas(_) => every name: Text {
      member_stays_inside(bundle, dialect, role, value, name)
    }
    else => true
  }
}

spec fn member_stays_inside(
  bundle: Tree,
  dialect: Dialect,
  role: Role,
  object: Tree,
  name: Str,
) -> Bool {
  decreases (object.weight(), 0)

  value = object.member_named(name) else return true
  match role_of(dialect, role, name) {
    :reference => value is :text(reference)
      and (reference == "#" or any target: Text {
        names_definition(reference, dialect, target)
          and definition_in(bundle, dialect, target) is not none
      })
    // An id would change what `#` means below it.
    :header | :definitions => false
    :other => name is not "$dynamicRef" | "$recursiveRef"
    inner_role => stays_inside(bundle, dialect, inner_role, value)
  }
}

// Whether no schema in a bundle has a keyword that the list matches, even one that the bundler
// adds. This too looks only at the bundle.
pub spec fn has_nothing_listed(bundle: Tree, dialect: Dialect, listed: [Text]) -> Bool {
  copies_are_unlisted(bundle, dialect, listed) and every name: Text {
    if is_added(dialect, name) and is_listed(listed, name) { bundle.member_named(name) is none }
  }
}

pub spec fn copies_are_unlisted(bundle: Tree, dialect: Dialect, listed: [Text]) -> Bool {
  every name: Text {
    (is_added(dialect, name) or member_is_unlisted(dialect, listed, :schema, bundle, name))
      and if definition_in(bundle, dialect, name) is some(schema) {
        is_unlisted(dialect, listed, :schema, schema)
      }
  }
}

spec fn is_unlisted(dialect: Dialect, listed: [Text], role: Role, value: Tree) -> Bool {
  decreases (value.weight(), 1)

  match value {
    :list(items) if role is :schemas => every item in items {
      is_unlisted(dialect, listed, :schema, item)
    }
    :object(_) if role is :schema | :schemas | :named_schemas(_) => every name: Text {
      member_is_unlisted(dialect, listed, role, value, name)
    }
    else => true
  }
}

spec fn member_is_unlisted(
  dialect: Dialect,
  listed: [Text],
  role: Role,
  object: Tree,
  name: Str,
) -> Bool {
  decreases (object.weight(), 0)

  value = object.member_named(name) else return true
  (role is :named_schemas(_) or not is_listed(listed, name))
    and is_unlisted(dialect, listed, role_of(dialect, role, name), value)
}

// Whether a bundle is a copy of the schema at `root`, in which each reference leads to a copy of
// what it led to before.
pub spec fn is_faithful(bundle: Tree, catalog: Catalog, root: Place) -> Bool {
  opaque

  any sources: Sources {
    any top: Tree {
      identical(sources.catalog, catalog)
        and stands_for(catalog, root, sources.root)
        and sources.explain(bundle, top)
    }
  }
}

// Where a bundle's top and each of its definitions were copied from.
pub spec data Sources { catalog: Catalog, root: Place, definitions: List<Source> }
pub spec data Source { name: Text, place: Place }

// `top` is the bundle without the members that the bundler adds.
pub spec fn Sources.explain(self, bundle: Tree, top: Tree) -> Bool {
  if not @is_copy_of(@root, top) { return false }
  if top is not :object(_) { return bundle == top }

  dialect = @catalog.dialect
  bundle.member_named("$schema") is some(:text(uri))
    and uri == dialect.uri
    and (every name: Text {
      is_added(dialect, name) or bundle.member_named(name) == top.member_named(name)
    })
    and (every source in @definitions {
      definition_in(bundle, dialect, source.name) is some(copied)
        and @is_copy_of(source.place, copied)
    })
    and every name: Text {
      definition_in(bundle, dialect, name) is none
        or any source in @definitions { source.name == name }
    }
}

pub spec fn is_added(dialect: Dialect, name: Str) -> Bool {
  name == "$schema" or name == dialect.id_keyword() or name == dialect.definitions_keyword
}

pub spec fn definition_in(bundle: Tree, dialect: Dialect, name: Str) -> Tree? {
  (try bundle.member_named(dialect.definitions_keyword)).member_named(name)
}

// Whether a reference, read as RFC 6901 says, points to this definition in its own document.
pub spec fn names_definition(reference: Str, dialect: Dialect, name: Str) -> Bool {
  opaque

  at = pointer.named_by(reference) else return false
  prefix = "/" + dialect.definitions_keyword + "/"
  prefix.is_prefix_of(at)
    and not at[prefix.size..].has('/')
    and pointer.unescaped(at[prefix.size..]) == name
}

// Whether a reference in the bundle points to the copy of the schema at a place.
pub spec fn Sources.is_reference_to(self, place: Place, reference: Str) -> Bool {
  (reference == "#" and place == @root) or any source in @definitions {
    source.place == place and names_definition(reference, @catalog.dialect, source.name)
  }
}

pub spec fn Sources.is_copy_of(self, place: Place, copied: Tree) -> Bool {
  schema_at(@catalog, place) is some(schema) and @is_copy(place, :schema, schema, copied)
}

// Whether `copied` says all that the value at a place does, and no more.
pub spec fn Sources.is_copy(self, place: Place, role: Role, value: Tree, copied: Tree) -> Bool {
  decreases (copied.weight(), if is_alias(@catalog.translation(place), value) { 3 } else { 1 })

  match value {
    :list(items) if role is :schemas => copied is :list(copies)
      and copies.size == items.size
      and every i, item in items {
        place_of_item(@catalog, place, i) is some(inner)
          and @is_copy(inner, :schema, item, copies[i])
      }
    :object(_) if role is :schema | :schemas | :named_schemas(_) => {
      if role is not :named_schemas(_) {
        if not is_movable(@catalog, place, value) { return false }
        if is_alias(@catalog.translation(place), value) and @is_inlined(place, value, copied) {
          return true
        }
      }

      copied is :object(_)
        and every name: Text { @is_member_copied(place, role, value, copied, name) }
    }
    else => copied == value
  }
}

// Whether `copied` is a copy of the schema that an alias leads to.
pub spec fn Sources.is_inlined(self, place: Place, alias: Tree, copied: Tree) -> Bool {
  decreases (copied.weight(), 2)

  any end: Place {
    leads_to(@catalog, place, alias, end)
      and schema_at(@catalog, end) is some(target)
      and target is :object(_) | :bool(_)
      and not is_alias(@catalog.translation(end), target)
      and @is_copy(end, :schema, target, copied)
  }
}

// `place` and `role` are those of the object.
pub spec fn Sources.is_member_copied(
  self,
  place: Place,
  role: Role,
  object: Tree,
  copied: Tree,
  name: Str,
) -> Bool {
  decreases (copied.weight(), 0)

  before = source_of(@catalog.translation(place), role, object, name)
    else return copied.member_named(name) is none
  after = copied.member_named(name) else return false
  match before.role {
    :reference => after is :text(reference) and any end: Place {
      leads_to(@catalog, place, object, end) and @is_reference_to(end, reference)
    }
    :other => after == before.value
    else => place_of_member(@catalog, place, before.name) is some(inner)
      and @is_copy(inner, before.role, before.value, after)
  }
}
