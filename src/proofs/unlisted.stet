// Why nothing that's copied into a faithful bundle has a listed keyword.
part of promise

pub proof fn faithful_is_unlisted(bundle: Tree, catalog: Catalog, root: Place) {
  require is_faithful(bundle, catalog, root)
  claim copies_are_unlisted(bundle, catalog.dialect, catalog.listed)

  prove every sources: Sources {
    every top: Tree {
      if sources.explain(bundle, top) {
        copies_are_unlisted(bundle, sources.catalog.dialect, sources.catalog.listed)
      }
    }
  } by {
    explained_is_unlisted(bundle, sources, top)
  }
}

proof fn explained_is_unlisted(bundle: Tree, sources: Sources, top: Tree) {
  require sources.explain(bundle, top)
  claim copies_are_unlisted(bundle, sources.catalog.dialect, sources.catalog.listed)

  if top is :object(_) { definition_is_unlisted(sources, sources.root, top) }
}

proof fn definition_is_unlisted(sources: Sources, place: Place, copied: Tree) {
  require sources.is_copy_of(place, copied)
  claim is_unlisted(sources.catalog.dialect, sources.catalog.listed, :schema, copied)

  if schema_at(sources.catalog, place) is some(value) {
    copy_is_unlisted(sources, place, :schema, value, copied)
  }
}

proof fn copy_is_unlisted(sources: Sources, place: Place, role: Role, value: Tree, copied: Tree) {
  decreases (
    copied.weight(),
    if is_alias(sources.catalog.translation(place), value) { 2 } else { 1 },
  )
  require sources.is_copy(place, role, value, copied)
  claim is_unlisted(sources.catalog.dialect, sources.catalog.listed, role, copied)

  catalog = sources.catalog
  if value is :list(items) and role is :schemas and copied is :list(copies) {
    prove every i, item in copies {
      is_unlisted(catalog.dialect, catalog.listed, :schema, item)
    } by {
      if place_of_item(catalog, place, i) is some(inner) {
        copy_is_unlisted(sources, inner, :schema, items[i], item)
      }
    }
  } else if value is :object(_) and role is :schema | :schemas | :named_schemas(_) {
    if role is not :named_schemas(_)
        and is_alias(catalog.translation(place), value)
        and sources.is_inlined(place, value, copied) {
      prove every end: Place {
        every target: Tree {
          if not is_alias(catalog.translation(end), target)
              and sources.is_copy(end, :schema, target, copied) {
            is_unlisted(catalog.dialect, catalog.listed, :schema, copied)
          }
        }
      } by {
        copy_is_unlisted(sources, end, :schema, target, copied)
      }
    } else {
      prove every name: Text {
        member_is_unlisted(catalog.dialect, catalog.listed, role, copied, name)
      } by {
        copied_member_is_unlisted(sources, place, role, value, copied, name)
      }
    }
  }
}

proof fn copied_member_is_unlisted(
  sources: Sources,
  place: Place,
  role: Role,
  object: Tree,
  copied: Tree,
  name: Str,
) {
  decreases (copied.weight(), 0)
  require sources.is_member_copied(place, role, object, copied, name)
  require role is :named_schemas(_) or is_movable(sources.catalog, place, object)
  claim member_is_unlisted(sources.catalog.dialect, sources.catalog.listed, role, copied, name)

  translation = sources.catalog.translation(place)
  translation_spec.role_is_kept(translation, role, object, name)
  if source_of(translation, role, object, name) is some(before)
      and before.role is :schema | :schemas | :named_schemas(_)
      and copied.member_named(name) is some(after)
      and place_of_member(sources.catalog, place, before.name) is some(inner) {
    copy_is_unlisted(sources, inner, before.role, before.value, after)
  }
}
