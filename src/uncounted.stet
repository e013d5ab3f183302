// An id under an unknown keyword, or under an ignored one that's dropped, doesn't count here. But a
// validator may count all, some or none of them, so a reference mustn't depend on which.
import json { Tree }
import ./address { Target }
import ./catalog { Catalog, Place }
import ./pointer

// Refuses a reference that would lead elsewhere if any of the ids between it and the top of its
// resource counted.
pub fn check(catalog: Catalog, source: Place, reference: Str, target: Target) {
  ids = ids_above(catalog, source)
  culprit = if address.is_local(reference) {
    // A pointer that finds nothing below the id has only one meaning.
    ids.first_where(each => {
      not target.is_pointer() or pointer.find(each.schema, target.fragment) is not none
    })?.id
  } else {
    first_to_redirect(ids, catalog.base(source), reference, target)
  }

  if culprit is some(id) { fail catalog.refusal(source, :uncertain_id(id)) }
}

// `base` is what the id would give if it alone counted.
data Uncounted { id: Str, base: Text, schema: read Tree }

// Returns the ids that could begin a resource between the top of a place's own and that place.
fn ids_above(catalog: Catalog, place: Place) -> List<Uncounted> {
  from catalog

  top = catalog.top_of(place.resource)
  var value: read Tree = catalog.schema(top), own = top.dialect
  var found = List<Uncounted>(), has_other_base = false
  for step in pointer.steps(place.pointer) {
    value = pointer.step_into(value, step) else panic("a Place is made from a schema")
    own = own.unless_declared_by(value)
    id = own.id_of(value) else continue
    if address.is_local(id) { continue }
    named = address.resolve(catalog.base(place), id) else continue

    // Inside `a`, the id `a#b` is just an anchor.
    if named.address != catalog.base(place) { has_other_base = true }
    if has_other_base or named.fragment.is_empty() {
      found.push(Uncounted { id, base: named.address, schema: value })
    }
  }

  found
}

// Returns the first id that changes a reference's target, alone or with some of those before it.
//
// Ids that each leave it alone can only change it together if it climbs past the top of the site,
// and they go too deep for that. So of all the bases that they could give, the deepest will do.
fn first_to_redirect(ids: [Uncounted], base: Str, reference: Str, target: Target) -> Str? {
  from ids

  var deepest = "{base}"
  for each in ids {
    if address.resolve(each.base, reference) != target { return each.id }
    if not address.may_climb(reference) { continue }

    inner = address.resolve(deepest, each.id)?.address else continue
    if address.resolve(inner, reference) != target { return each.id }
    if address.depth(inner) > address.depth(deepest) { deepest = inner }
  }

  none
}
