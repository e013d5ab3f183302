import bundler { Budget, Bundle, Bundler, Refusal }
import ./sites { body_of, bundler_of, origin, refusal_of, site, tree }

// Inlining is off here, so that each definition can be seen under its name.
fn bundle_of(documents: [(Str, Str)]) -> Bundle {
  bundler_of(documents).bundle(Budget { max_size: 0 })
}

test "only what the root reaches is copied, and clashing names are replaced" {
  bundle = bundle_of([
    (
      "order",
      `
        {"$id": "order", "anyOf": [{"$ref": "bill#/$defs/Id"}, {"$ref": "ship#id"}],
         "$defs": {"Unused": {}}}
        `,
    ),
    ("bill", `{"$defs": {"Id": {"maximum": 1.50}, "Unused": {}}}`),
    ("ship", `{"$defs": {"Id": {"$anchor": "id", "items": {"$ref": "order"}}}}`),
  ])

  expect bundle.schema == tree(`
    {"$schema": "https://json-schema.org/draft/2020-12/schema", "$id": "order",
     "anyOf": [{"$ref": "#/$defs/bill_Id"}, {"$ref": "#/$defs/ship_Id"}],
     "$defs": {"bill_Id": {"maximum": 1.50}, "ship_Id": {"items": {"$ref": "#"}}}}
    `)
}

test "a reference goes straight to the end of its aliases" {
  bundle = bundle_of([
    ("a", `{"if": {"$ref": "#/$defs/b"}, "then": {"$ref": "d"}, "$defs": {"b": {"$ref": "c"}}}`),
    ("c", `{"$ref": "d"}`),
    ("d", `false`),
  ])

  expect body_of(bundle)
    == tree(`{"if": {"$ref": "#/$defs/d"}, "then": {"$ref": "#/$defs/d"}, "$defs": {"d": false}}`)
}

test "a root that's an alias is replaced by its target" {
  bundle = bundle_of([("a", `{"$ref": "#/$defs/b", "$defs": {"b": {"items": {"$ref": "#"}}}}`)])
  expect body_of(bundle) == tree(`{"items": {"$ref": "#"}}`)
  expect origin(bundle, "/items") == "a#/$defs/b/items"
  expect bundle_of([("a", `{"$ref": "b"}`), ("b", `false`)]).schema == :bool(false)
}

test "a root inside a document doesn't take that document's id, or its #" {
  bundle = bundle_of([("a#/not", `{"$id": "a", "not": {"items": {"$ref": "#"}}}`)])
  expect body_of(bundle) == tree(
    `{"items": {"$ref": "#/$defs/a"}, "$defs": {"a": {"not": {"items": {"$ref": "#/$defs/a"}}}}}`
  )
}

test "an older draft is kept, and documents that declare none are read in it" {
  documents = [
    (
      "a",
      `{"$schema": "http://json-schema.org/draft-04/schema", "id": "a", "not": {"$ref": "b#c"}}`,
    ),
    ("b", `{"definitions": {"d": {"id": "#c", "type": "null"}}}`),
  ]

  expect bundle_of(documents).schema == tree(`
    {"$schema": "http://json-schema.org/draft-04/schema#", "id": "a",
     "not": {"$ref": "#/definitions/d"}, "definitions": {"d": {"type": "null"}}}
    `)
  expect Bundler.new(site, tree(`{}`), :draft7).bundle().schema
    == tree(`{"$schema": "http://json-schema.org/draft-07/schema#"}`)
}

test "a definition that's named after its file leaves off a YAML extension" {
  bundle = bundle_of([
    ("r", `{"allOf":[{"$ref":"user.yaml"},{"$ref":"tag.schema.yml"}]}`),
    ("user.yaml", `{"type":"object"}`),
    ("tag.schema.yml", `{"type":"string"}`),
  ])

  expect body_of(bundle) == tree(`
    {"allOf":[{"$ref":"#/$defs/user"},{"$ref":"#/$defs/tag"}],
     "$defs":{"user":{"type":"object"},"tag":{"type":"string"}}}
    `)
}

test "the fragment #/ points to the member with an empty name, and not to the top" {
  expect refusal_of(() => bundle_of([("r", `{"not":{"$ref":"#/"}}`)]))
    == "r#/not: there's nothing at r#/"
  expect body_of(bundler_of([("r", `{"not":{"$ref":"#/"},"":{"type":"null"}}`)]).bundle())
    == tree(`{"not":{"type":"null"},"":{"type":"null"}}`)
}

test "an odd name is escaped in its references and its origins" {
  bundle = bundle_of([
    ("a", `{"not": {"$ref": "#/$defs/b~1c é%25"}, "$defs": {"b/c é%": {"title": "d"}}}`),
  ])
  expect body_of(bundle)
    == tree(`{"not": {"$ref": "#/$defs/b~1c%20%C3%A9%25"}, "$defs": {"b/c é%": {"title": "d"}}}`)
  expect bundle.origin_of("/$defs/b~1c é%/title")?.pointer == "/$defs/b~1c é%/title"
}

test "a pointer whose ~ isn't escaped is traced to the value that it finds" {
  bundle =
    bundle_of([("a", `{"not": {"$ref": "b#/x/c~0d"}}`), ("b", `{"x": {"c~d": {"title": "e"}}}`)])
  expect origin(bundle, each("/$defs/c~0d/title", "/$defs/c~d/title")) == "b#/x/c~0d/title"
}

test "files with the same pasted id keep their own definitions" {
  bundle = bundle_of([
    ("root", `{"if": {"$ref": "a"}, "then": {"$ref": "b"}}`),
    ("a", `{"$id": "urn:same", "not": {"$ref": "#/$defs/c"}, "$defs": {"c": true}}`),
    ("b", `{"$id": "urn:same", "not": {"$ref": "#/$defs/c"}, "$defs": {"c": false}}`),
  ])

  expect body_of(bundle) == tree(`
    {"if": {"$ref": "#/$defs/same"}, "then": {"$ref": "#/$defs/same_2"},
     "$defs": {"same": {"not": {"$ref": "#/$defs/c"}}, "same_2": {"not": {"$ref": "#/$defs/c_2"}},
     "c": true, "c_2": false}}
    `)
}

test "files with the same pasted id are numbered by address, whichever comes first" {
  root = (
    "root",
    each(
      `{"if": {"$ref": "a"}, "then": {"$ref": "b"}}`,
      `{"if": {"$ref": "b"}, "then": {"$ref": "a"}}`,
    ),
  )
  a = ("a", `{"$id": "urn:same", "type": "string"}`)
  b = ("b", `{"$id": "urn:same", "type": "null"}`)
  bundle = bundle_of(each([root, a, b], [root, b, a]))
  expect origin(bundle, "/$defs/same") == "a" and origin(bundle, "/$defs/same_2") == "b"
}

test "the bundle is the same whether or not an embedded document was also supplied alone" {
  root = ("root", `{"if": {"$ref": "a"}, "then": {"$ref": "b"}}`)
  a = ("a", `{"not": {"$ref": "#/$defs/c"}, "$defs": {"c": {"$id": "b", "type": "null"}}}`)
  b = ("b", `{"type": "null"}`)
  expect bundle_of([root, b, a]).schema == bundle_of([root, a]).schema
}

test "any value can be traced to its source, unless the bundler added it" {
  bundle =
    bundle_of([("a", `{"anyOf": [{"$ref": "b#/x/c"}]}`), ("b", `{"x": {"c": {"enum": [1]}}}`)])
  expect bundle.origins.keys() == ["", "/$defs/c"]
  expect origin(bundle, "") == "a"
  expect origin(bundle, "/anyOf/0/$ref") == "a#/anyOf/0/$ref"
  expect origin(bundle, "/$defs/c/enum/0") == "b#/x/c/enum/0"
  expect origin(bundle, each("/$schema", "/$defs", "/$defs/d", "/anyOf/1", "anyOf")) is none
}

test "the map prefers the root document's copy, and leaves out the bundle's own id" {
  bundle = bundle_of([
    ("root", `{"$id": "root", "not": {"$ref": "a"}, "$defs": {"b": {"$id": "a", "type": "null"}}}`),
    ("a", `{"type": "null"}`),
  ])

  expect origin(bundle, "/$defs/b") == "root#/$defs/b"
  expect origin(bundle, "/$id") is none
}

test "there's no bundle while a document is missing" {
  expect bundler_of([("a", `{"$ref": "b"}`)]).bundle() fails Refusal {
    reason: :missing_document("https://x.test/b"),
    ..,
  }
}
