// Why a faithful bundle is self-contained.
part of promise

pub proof fn faithful_is_self_contained(bundle: Tree, catalog: Catalog, root: Place) {
  require is_faithful(bundle, catalog, root)
  claim is_self_contained(bundle, catalog.dialect)

  prove every sources: Sources {
    every top: Tree {
      if sources.explain(bundle, top) { is_self_contained(bundle, sources.catalog.dialect) }
    }
  } by {
    explained_is_self_contained(bundle, sources, top)
  }
}

spec fn Sources.are_defined_in(self, bundle: Tree) -> Bool {
  every source in @definitions {
    definition_in(bundle, @catalog.dialect, source.name) is not none
  }
}

proof fn explained_is_self_contained(bundle: Tree, sources: Sources, top: Tree) {
  require sources.explain(bundle, top)
  claim is_self_contained(bundle, sources.catalog.dialect)

  if top is :object(_) { definition_stays_inside(bundle, sources, sources.root, top) }
}

proof fn definition_stays_inside(bundle: Tree, sources: Sources, place: Place, copied: Tree) {
  require sources.are_defined_in(bundle), sources.is_copy_of(place, copied)
  claim stays_inside(bundle, sources.catalog.dialect, :schema, copied)

  if schema_at(sources.catalog, place) is some(value) {
    copy_stays_inside(bundle, sources, place, :schema, value, copied)
  }
}

proof fn copy_stays_inside(
  bundle: Tree,
  sources: Sources,
  place: Place,
  role: Role,
  value: Tree,
  copied: Tree,
) {
  decreases (
    copied.weight(),
    if is_alias(sources.catalog.translation(place), value) { 2 } else { 1 },
  )
  require sources.are_defined_in(bundle), sources.is_copy(place, role, value, copied)
  claim stays_inside(bundle, sources.catalog.dialect, role, copied)

  catalog = sources.catalog
  if value is :list(items) and role is :schemas and copied is :list(copies) {
    prove every i, item in copies { stays_inside(bundle, catalog.dialect, :schema, item) } by {
      if place_of_item(catalog, place, i) is some(inner) {
        copy_stays_inside(bundle, sources, inner, :schema, items[i], item)
      }
    }
  } else if value is :object(_) and role is :schema | :schemas | :named_schemas(_) {
    if role is not :named_schemas(_)
        and is_alias(catalog.translation(place), value)
        and sources.is_inlined(place, value, copied) {
      prove every end: Place {
        every target: Tree {
          if not is_alias(catalog.translation(end), target)
              and sources.is_copy(end, :schema, target, copied) {
            stays_inside(bundle, catalog.dialect, :schema, copied)
          }
        }
      } by {
        copy_stays_inside(bundle, sources, end, :schema, target, copied)
      }
    } else {
      prove every name: Text {
        member_stays_inside(bundle, catalog.dialect, role, copied, name)
      } by {
        copied_member_stays_inside(bundle, sources, place, role, value, copied, name)
      }
    }
  }
}

proof fn copied_member_stays_inside(
  bundle: Tree,
  sources: Sources,
  place: Place,
  role: Role,
  object: Tree,
  copied: Tree,
  name: Str,
) {
  decreases (copied.weight(), 0)
  require sources.are_defined_in(bundle),
    sources.is_member_copied(place, role, object, copied, name)
  require role is :named_schemas(_) or is_movable(sources.catalog, place, object)
  claim member_stays_inside(bundle, sources.catalog.dialect, role, copied, name)

  translation = sources.catalog.translation(place)
  translation_spec.role_is_kept(translation, role, object, name)
  if source_of(translation, role, object, name) is some(before)
      and before.role is :schema | :schemas | :named_schemas(_)
      and copied.member_named(name) is some(after)
      and place_of_member(sources.catalog, place, before.name) is some(inner) {
    copy_stays_inside(bundle, sources, inner, before.role, before.value, after)
  }
}
