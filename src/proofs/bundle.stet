// Why each thing that the Writer writes is a copy of what its body was read from.
part of bundle

spec fn sources_of(
  catalog: Catalog,
  definitions: [Definition],
  names: [Text],
  kept: Set<Size>,
) -> Sources {
  opaque

  require definitions.size == names.size > 0

  claim identical(result.catalog, catalog) and result.root == definitions[0].place
  claim every i in 1..names.size {
    if kept.has(i) {
      result.definitions.has(Source { name: names[i], place: definitions[i].place })
    }
  }

  claim every source in result.definitions {
    any i in 1..names.size {
      kept.has(i) and source.name == names[i] and source.place == definitions[i].place
    }
  }

  numbers = range_list(1, names.size).filter(i => kept.has(i))
  prove every i in 1..names.size {
    range_list(1, names.size)[i - 1] == i and numbers.has(i) == kept.has(i)
  }

  sources = numbers.map(i => Source { name: names[i], place: definitions[i].place })
  Sources { catalog, root: definitions[0].place, definitions: sources }
}

// The root's name isn't used, so another definition may have it.
spec fn are_distinct(names: [Text]) -> Bool {
  every i in 1..names.size {
    every j in 1..i { names[i] != names[j] }
  }
}

// Whether `defs` has a copy of each definition before `end` that's referred to, and nothing else.
spec fn Writer.has_written(self, defs: Tree, names: [Text], end: Int) -> Bool {
  require end <= names.size == @definitions.size

  (every i in 1..end {
    if @plan.referred_to.has(i) {
      defs.member_named(names[i]) is some(copied)
        and @sources.is_copy_of(@definitions[i].place, copied)
    }
  })
    and every name: Text {
      defs.member_named(name) is none
        or any i in 1..end { @plan.referred_to.has(i) and names[i] == name }
    }
}

// A copy has no `$schema`, id or defs of its own, so the bundle's take nothing's place.
proof fn copy_has_nothing_added(sources: Sources, place: Place, copied: Tree) {
  spec catalog = sources.catalog

  require sources.is_copy_of(place, copied)

  claim every name: Text {
    if is_added(catalog.dialect, name) { copied.member_named(name) is none }
  }

  // It's a copy of the schema at that place, or of the one that's inlined there.
  prove every source: Place {
    every schema: Tree {
      every name: Text {
        if is_added(catalog.dialect, name)
            and meaning.is_movable(catalog, source, schema)
            and sources.is_member_copied(source, :schema, schema, copied, name) {
          copied.member_named(name) is none
        }
      }
    }
  } by {
    translation_spec.role_is_kept(catalog.translation(source), :schema, schema, name)
  }
}

spec data Original { place: Place, role: Role, value: Tree }

// Whether a tree is a copy of whatever the body may have been read from.
spec fn is_written_from(tree: Tree, body: Body, sources: Sources) -> Bool {
  opaque

  if body is :link(link) and not link.is_bare {
    return tree is :text(reference) and sources.is_reference_to(link.target_place, reference)
  }

  every original: Original {
    if body.is_read_from(sources.catalog, original.place, original.role, original.value) {
      sources.is_copy(original.place, original.role, original.value, tree)
    }
  }
}

proof fn is_copy_of_original(tree: Tree, body: Body, sources: Sources, original: Original) {
  require is_written_from(tree, body, sources)
  require body.is_read_from(sources.catalog, original.place, original.role, original.value)
  claim sources.is_copy(original.place, original.role, original.value, tree)
}

// Whether a tree is right for the top level of a body, given that its parts are right for theirs.
spec fn is_built_from(tree: Tree, body: Body, sources: Sources) -> Bool {
  match body {
    :verbatim(value) => tree == value
    :link(link) if link.is_bare => sources.is_copy_of(link.target_place, tree)
      or (tree.member_named("$ref") is some(:text(reference))
        and sources.is_reference_to(link.target_place, reference)
        and every name: Text { name == "$ref" or tree.member_named(name) is none })
    :link(link) =>
      tree is :text(reference) and sources.is_reference_to(link.target_place, reference)
    :list(bodies) => tree is :list(items)
      and items.size == bodies.size
      and every i, item in items { is_written_from(item, bodies[i], sources) }
    :object(members) =>
      not members.all_distinct(member => member.name) or has_members(tree, members, sources)
  }
}

spec fn has_members(tree: Tree, members: [Member], sources: Sources) -> Bool {
  tree is :object(fields) and fields.names.size == members.size and every i, member in members {
    fields.names[i] == member.name and is_written_from(fields.values[i], member.body, sources)
  }
}

proof fn built_is_written(tree: Tree, body: Body, sources: Sources) {
  require is_built_from(tree, body, sources)
  claim is_written_from(tree, body, sources)

  prove every original: Original {
    if body.is_read_from(sources.catalog, original.place, original.role, original.value) {
      sources.is_copy(original.place, original.role, original.value, tree)
    }
  } by {
    built_is_copy(tree, body, sources, original.place, original.role, original.value)
  }
}

proof fn built_is_copy(
  tree: Tree,
  body: Body,
  sources: Sources,
  place: Place,
  role: Role,
  value: Tree,
) {
  require is_built_from(tree, body, sources), body.is_read_from(sources.catalog, place, role, value)
  claim sources.is_copy(place, role, value, tree)

  match body {
    :verbatim(_) => {}
    :link(link) => {
      if not sources.is_copy_of(link.target_place, tree) {
        prove every name: Text { sources.is_member_copied(place, role, value, tree, name) } by {
          meaning.alias_has_only_a_reference(sources.catalog.translation(place), role, value, name)
        }
      }
    }
    :list(bodies) => if value is :list(items) and tree is :list(copies) {
      prove every i, item in items {
        meaning.place_of_item(sources.catalog, place, i) is some(inner)
          and sources.is_copy(inner, :schema, item, copies[i])
      } by {
        if meaning.place_of_item(sources.catalog, place, i) is some(inner) {
          is_copy_of_original(copies[i], bodies[i], sources, Original {
            place: inner,
            role: :schema,
            value: item,
          })
        }
      }
    }
    :object(members) => {
      prove every name: Text { sources.is_member_copied(place, role, value, tree, name) } by {
        member_is_copied(tree, members, sources, Original { place, role, value }, name)
      }
    }
  }
}

proof fn member_is_copied(
  tree: Tree,
  members: [Member],
  sources: Sources,
  object: Original,
  name: Str,
) {
  spec translation = sources.catalog.translation(object.place)

  require has_members(tree, members, sources)
  require every member in members {
    member.is_read_from(sources.catalog, object.place, object.role, object.value)
  }

  require translation_spec.source_of(translation, object.role, object.value, name) is none
    or any member in members { member.name == name }

  claim sources.is_member_copied(object.place, object.role, object.value, tree, name)
}
