// 2019-09's `unevaluatedItems` takes no account of `contains`, and 2020-12's does. So it can't be
// translated where both apply to one array.
import json { Tree }
import ./address
import ./catalog { Catalog, Place }
import ./translation { Translation }

// Whether translation would change what a schema's `unevaluatedItems` takes account of.
pub fn is_at_risk(translation: Translation, schema: Tree) -> Bool {
  translation.own is :draft2019
    and translation.is_needed()
    and schema.get("unevaluatedItems") is not none
}

// Refuses the first of these schemas that would see a `contains`. They have to have been gathered.
pub fn check(catalog: Catalog, at_risk: [Place]) {
  // What one of them led to had no `contains`, so the others needn't look there again.
  var seen = Set<Place>()
  for start in at_risk {
    if seen.has(start) { continue }
    var pending: List<Applied> = [Applied { place: start, schema: catalog.schema(start) }]
    while pending.pop() is some(Applied { place, schema }) {
      if not seen.add(place) { continue }
      if keeps(catalog.translation(place), schema, "contains") {
        fail catalog.refusal(start, :sees_contains(catalog.location(place)))
      }

      pending.append(applied_with(catalog, place, schema))
    }
  }
}

data Applied { place: Place, schema: read Tree }

// Returns the schemas that this one applies to the same array, and whose evaluated items count as
// its own. Those of `not` never do, and `dependentSchemas` only applies to objects.
fn applied_with(catalog: Catalog, place: Place, schema: Tree) -> List<Applied> {
  from catalog, schema

  translation = catalog.translation(place)
  subschemas = place.dialect.subschemas(schema, keyword => match keyword {
    "allOf" | "anyOf" | "oneOf" => keeps(translation, schema, keyword)
    "if" | "then" | "else" => keeps(translation, schema, "if")
    else => false
  })

  var applied =
    subschemas.map(inner => Applied { place: catalog.below(place, inner.at), schema: inner.schema })

  if schema.get("$ref")?.as_text() is some(written) {
    target = address.resolve(catalog.base(place), written) else panic("it was followed before")
    if catalog.find(place, target) is some(referent) {
      applied.push(Applied { place: referent, schema: catalog.schema(referent) })
    }
  }

  applied
}

fn keeps(translation: Translation, schema: Tree, keyword: Str) -> Bool {
  schema.get(keyword) is not none and not translation.drops(schema, keyword)
}
