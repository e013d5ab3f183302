import bundler { Bundler, Refusal }
import ./sites { body_of, bundler_of, refusal_of, site, tree }

fn requested(started: Bundler) -> List<Text> {
  started.needs().map(request => request.address.replace(site, ""))
}

test "documents are asked for as references reach them, once each" {
  var started = bundler_of([
    (
      "v1/order",
      `
        {"if": {"$ref": "user#/$defs/a"},
         "allOf": [{"$ref": "../money"}, {"$ref": "user"}]}
        `,
    ),
  ])
  expect requested(started) == ["money", "v1/user"]
  expect "{started.needs()[0].wanted_by}" == site + "v1/order#/allOf/0"

  started.supply(site + "v1/user", tree(`{"$defs": {"a": {"$ref": "address"}}}`))
  expect requested(started) == ["money", "v1/address"]

  started.supply(site + "money", tree(`true`))
  started.supply(site + "v1/address", tree(`{"items": {"$ref": "order"}}`))
  expect requested(started).is_empty()
}

test "a missing document is wanted by the first reference to it, and refused there" {
  started = bundler_of([("r", `{"then":{"$ref":"a"},"if":{"$ref":"a"}}`)])
  expect requested(started) == ["a"]
  expect "{started.needs()[0].wanted_by}" == site + "r#/then"
  expect refusal_of(() => started.bundle()) == "r#/then: this needs a, which hasn't been supplied"
}

test "addresses that differ in their escapes are different documents" {
  var started = bundler_of([("r", `{"allOf":[{"$ref":"~a"},{"$ref":"%7Ea"}]}`)])
  expect requested(started) == ["%7Ea", "~a"]
  started.supply(site + "~a", tree(`{"const":1}`))
  started.supply(site + "%7Ea", tree(`{"const":2}`))
  expect body_of(started.bundle()) == tree(`{"allOf":[{"const":1},{"const":2}]}`)
}

test "nothing is asked for on behalf of data or unused definitions" {
  root = `
    {"$defs": {"a": {"$ref": "a"}, "b": {"$dynamicRef": "#b"}}, "const": {"$ref": "b"},
     "examples": [{"$ref": "c"}], "properties": {"$ref": {"default": {"$ref": "d"}}}}
    `
  expect requested(bundler_of([("root", root), ("unused", `{"$ref": "e"}`)])).is_empty()
}

test "a reference is relative to the nearest id" {
  root = `{"$id": "a/", "not": {"$id": "b/", "items": {"$ref": "c"}}, "if": {"$ref": "d"}}`
  expect requested(bundler_of([("root", root)])) == ["a/b/c", "a/d"]
}

test "a document that's known by its id isn't asked for" {
  documents = [("root", `{"not": {"$ref": "urn:example:a"}}`), ("a", `{"$id": "urn:example:a"}`)]
  expect requested(bundler_of(documents[..1])) == ["urn:example:a"]
  expect requested(bundler_of(documents)).is_empty()
}

test "a fragment picks the root" {
  expect requested(bundler_of([("a#/if", `{"if": {"$ref": "b"}, "then": {"$ref": "c"}}`)])) == ["b"]
}

test "a loop of aliases is refused" {
  why = "this alias leads back to itself, and never to a schema"
  expect refusal_of(() => bundler_of([("a", `{"$ref": "#"}`)]).needs()) == "a: {why}"
  documents = [("a", `{"not": {"$ref": "b"}}`), ("b", `{"$ref": "c"}`), ("c", `{"$ref": "b"}`)]
  expect refusal_of(() => bundler_of(documents).needs()) == "b: {why}"
}

test "an alias in another dialect is refused, even where only its anchor is named" {
  root = `
    {"not": {"$ref": "#b"},
     "$defs": {"b": {"$anchor": "b", "$schema": "urn:mine", "$ref": "#/$defs/c"}, "c": {}}}
    `
  expect refusal_of(() => bundler_of([("a", root)]).needs())
    == "a#/$defs/b: a bundle has one dialect, and this schema is in another, urn:mine"
}

test "what can't be bundled is refused, with its place" {
  dynamic = "a#/not: a dynamic reference might mean something else in a bundle"
  (root, expected) = each(
    (`{"not": {"$ref": 5}}`, "a#/not: 5 isn't a valid URI"),
    (`{"not": {"$ref": "http://["}}`, "a#/not: http://[ isn't a valid URI"),
    (`{"properties": {"$ref": "b"}}`, "a#/properties: a $ref can only stand where a schema does"),
    (`{"not": {"$dynamicRef": "#b"}}`, dynamic),
    (`{"not": {"$recursiveRef": "#"}}`, dynamic),
    (
      `{"$schema": "urn:mine"}`,
      "a: urn:mine isn't draft 4, 6, 7, 2019-09 or 2020-12 of JSON Schema",
    ),
    (
      `{"not": {"$schema": "urn:mine"}}`,
      "a#/not: a bundle has one dialect, and this schema is in another, urn:mine",
    ),
    (`[]`, "a: this reference leads to something that isn't a schema"),
  )

  expect refusal_of(() => bundler_of([("a", root)]).needs()) == expected
}

test "an address has to be absolute, and name a whole document" {
  expect Bundler.new("a.json", tree(`{}`)) fails Refusal { reason: :bad_address, .. }
  var started = bundler_of([("a", `{}`)])
  expect started.supply(each("b.json", "{site}b#c"), tree(`{}`)) fails Refusal {
    reason: :bad_address,
    ..,
  }
}
