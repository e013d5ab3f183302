// 2019-09's `unevaluatedItems` takes no account of `contains`, and 2020-12's does. So it can't be
// translated where both apply to one array.
import json { Tree }
import ./address
import ./catalog { Catalog, Place }
import ./translation { Translation }

// Whether translation would change what a schema's `unevaluatedItems` takes account of.
pub fn is_at_risk(translation: Translation, schema: Tree) -> Bool {
  translation.own is :draft2019
    and translation.is_needed()
    and schema.get("unevaluatedItems") is not none
}

// Refuses the first of these schemas that would see a `contains`. They have to have been gathered.
pub fn check(catalog: Catalog, at_risk: [Place]) {
  // What one of them led to had no `contains`, so the others needn't look there again.
  var seen = Set<Place>()
  for start in at_risk {
    var pending: List<Place> = [start]
    while pending.pop() is some(place) {
      if not seen.add(place) { continue }
      if keeps(catalog.translation(place), catalog.schema(place), "contains") {
        fail catalog.refusal(start, :sees_contains(catalog.location(place)))
      }

      pending.append(applied_with(catalog, place))
    }
  }
}

// Returns the schemas that this one applies to the same array, and whose evaluated items count as
// its own. Those of `not` never do, and `dependentSchemas` only applies to objects.
fn applied_with(catalog: Catalog, place: Place) -> List<Place> {
  schema = catalog.schema(place)
  translation = catalog.translation(place)
  subschemas = place.dialect.subschemas(schema, keyword => match keyword {
    "allOf" | "anyOf" | "oneOf" => keeps(translation, schema, keyword)
    "if" | "then" | "else" => keeps(translation, schema, "if")
    else => false
  })

  var places = subschemas.map(inner => catalog.below(place, inner.at))
  if schema.get("$ref")?.as_text() is some(written) {
    target = address.resolve(catalog.base(place), written) else panic("it was followed before")
    if catalog.find(place, target) is some(referent) { places.push(referent) }
  }

  places
}

fn keeps(translation: Translation, schema: Tree, keyword: Str) -> Bool {
  schema.get(keyword) is not none and not translation.sheds(schema, keyword)
}
