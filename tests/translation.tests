// Bundles whose sources are older than they are.
import bundler { Budget, Bundler, Dialect, Refusal }
import ./sites { body_of, bundler_of, declaring, origin, refusal_of, site, tree }

test "draft 4's bounds are respelled, and its const is left out" {
  old = `
    {"type": "number", "minimum": 0, "exclusiveMinimum": true, "maximum": 9,
     "exclusiveMaximum": false, "const": 1}
    `
  root = `{"properties": {"price": {"$ref": "old"}}}`
  bundle =
    bundler_of([("root", declaring(:draft2020, root)), ("old", declaring(:draft4, old))]).bundle()
  expect body_of(bundle)
    == tree(`{"properties": {"price": {"type": "number", "exclusiveMinimum": 0, "maximum": 9}}}`)
  expect origin(bundle, "/properties/price/exclusiveMinimum") == "old#/minimum"
}

test "a list of items is renamed, and pointers go by the source" {
  bundle = bundler_of([
    ("root", declaring(:draft2020, `{"anyOf": [{"$ref": "pair"}, {"$ref": "pair#/items/0"}]}`)),
    ("pair", declaring(:draft7, `{"items": [{"type": "string"}], "additionalItems": false}`)),
  ]).bundle()

  expect body_of(bundle) == tree(
    `{"anyOf": [{"prefixItems": [{"type": "string"}], "items": false}, {"type": "string"}]}`
  )
  expect origin(bundle, "/anyOf/0/prefixItems/0/type") == "pair#/items/0/type"
  expect origin(bundle, "/anyOf/0/items") == "pair#/additionalItems"
}

test "a copy that's inlined under a renamed keyword is traced to its own source" {
  root = declaring(:draft7, `{"items": [{"$ref": "a"}], "additionalItems": {"$ref": "a"}}`)
  a = declaring(:draft6, `{"items": [{}]}`)
  bundle = bundler_of([("root", root), ("a", a)], into: :draft2020).bundle()
  at = each("/items", "/prefixItems/0")
  expect origin(bundle, at) == "a" and origin(bundle, "{at}/prefixItems/0") == "a#/items/0"
}

test "dependencies splits from 2019-09 on" {
  dependencies = `"dependencies": {"card": ["cvv"], "gift": {"required": ["note"]}}}`
  root = `{"id": "urn:shop:card#", ` + dependencies
  bundle = bundler_of([("root", declaring(:draft4, root))], into: :draft2019).bundle()
  expect bundle.schema == tree(`
    {"$schema": "https://json-schema.org/draft/2019-09/schema", "$id": "urn:shop:card",
     "dependentRequired": {"card": ["cvv"]}, "dependentSchemas": {"gift": {"required": ["note"]}}}
    `)
  expect origin(bundle, "/dependentRequired/card/0") == "root#/dependencies/card/0"
  expect origin(bundle, "/dependentSchemas") == "root#/dependencies"
  expect origin(bundle, "/$id") is none
  expect body_of(bundler_of([("root", declaring(:draft4, root))], into: :draft7).bundle())
    == tree(`{"$id": "urn:shop:card", ` + dependencies)
}

test "only a translated root's id loses its fragment" {
  (own, source, expected) = each(
    (Dialect.draft4, `{"id": "a#b", "$id": "c"}`, `{"$id": "a"}`),
    (Dialect.draft4, `{"$id": "c"}`, `{}`),
    (Dialect.draft6, `{"$id": "#b", "id": "c"}`, `{"id": "c"}`),
    (Dialect.draft6, `{"$id": "a#", "$ref": "#/$defs/b", "$defs": {"b": {}}}`, `{"$id": "a"}`),
    (Dialect.draft7, `{"$id": "a#b"}`, `{"$id": "a#b"}`),
  )

  expect body_of(bundler_of([("root", declaring(own, source))], into: :draft7).bundle())
    == tree(expected)
}

test "what's beside an older $ref isn't asked for, and doesn't keep it from being an alias" {
  root = `
    {"properties": {"a": {"$ref": "#/definitions/S", "not": {"$ref": "gone"}},
     "b": {"$ref": "#/definitions/S", "maxLength": 1, "description": "B"}},
     "definitions": {"S": {"type": "string", "deprecated": "soon"}}}
    `
  started = bundler_of([("root", declaring(:draft7, root))], into: :draft2020)
  expect started.needs().is_empty()
  expect body_of(started.bundle()) == tree(`
    {"properties": {"a": {"type": "string"}, "b": {"$ref": "#/$defs/S", "description": "B"}},
     "$defs": {"S": {"type": "string"}}}
    `)
}

test "a remark stays if only later drafts would object to its value" {
  old = `{"type":"string","deprecated":"Use total"}`
  root = `{"properties":{"a":{"$ref":"old"}}}`
  started = bundler_of([("r", declaring(:draft7, root)), ("old", declaring(:draft4, old))])
  expect body_of(started.bundle())
    == tree(`{"properties":{"a":{"type":"string","deprecated":"Use total"}}}`)
}

test "an ignored keyword with a bad value goes from the first draft that has the keyword" {
  root = `{"readOnly":"admins","deprecated":"Use total","prefixItems":"x"}`
  (into, expected) = each(
    (Dialect.draft6, root),
    (Dialect.draft7, `{"deprecated":"Use total","prefixItems":"x"}`),
    (Dialect.draft2019, `{"prefixItems":"x"}`),
    (Dialect.draft2020, `{}`),
  )

  expect body_of(bundler_of([("r", declaring(:draft4, root))], into: into).bundle())
    == tree(expected)
}

test "the budget measures the translated JSON" {
  started = bundler_of([
    ("root", declaring(:draft2020, `{"not": {"$ref": "one"}}`)),
    ("one", declaring(:draft7, `{"items": [{}]}`)),
  ])

  expect body_of(started.bundle(Budget { max_size: 20 })) == tree(`{"not": {"prefixItems": [{}]}}`)
  expect body_of(started.bundle(Budget { max_size: 19 }))
    == tree(`{"not": {"$ref": "#/$defs/one"}, "$defs": {"one": {"prefixItems": [{}]}}}`)
}

test "an older root can borrow a newer schema, if the caller names its draft" {
  root = declaring(:draft7, `{"items": [{"$ref": "new"}]}`)
  new = declaring(:draft2020, `{"type": "null"}`)
  bundle = bundler_of([("root", root), ("new", new)], into: :draft2020).bundle()
  expect body_of(bundle) == tree(`{"prefixItems": [{"type": "null"}]}`)
}

test "ids are read in the draft that a document is supplied as, and data isn't translated" {
  lib = tree(`
    {"definitions": {"N": {"id": "#n", "$id": "elsewhere",
     "properties": {"const": {"enum": [{"items": [1]}]}}}}}
    `)
  var as_draft4 = bundler_of([("root", declaring(:draft2020, `{"items": {"$ref": "lib#n"}}`))])
  var with_no_draft = copy as_draft4

  as_draft4.supply(site + "lib", lib, :draft4)
  expect body_of(as_draft4.bundle())
    == tree(`{"items": {"properties": {"const": {"enum": [{"items": [1]}]}}}}`)
  expect as_draft4.supply(site + "lib", lib, :draft7) fails Refusal { reason: :supplied_twice, .. }

  with_no_draft.supply(site + "lib", lib)
  expect with_no_draft.bundle() fails Refusal { reason: :no_target("https://x.test/lib#n"), .. }
}

test "a document with no draft is in the root document's, and not the bundle's" {
  var started = Bundler.new(site + "root", tree(`{"not": {"$ref": "a"}}`), :draft4, :draft2020)
  started.supply(site + "a", tree(`{"const": 1}`))
  expect body_of(started.bundle()) == tree(`{"not": {}}`)
}

test "each part of a document is translated from the nearest $schema" {
  inner = declaring(:draft6, `{"const": 3, "if": {}}`)
  outer = declaring(:draft4, `{"const": 2, "items": [{"const": 2}, @]}`.replace("@", inner))
  root = `{"const": 1, "not": @, "if": {"$ref": "#/not/items/0"}}`.replace("@", outer)
  expect body_of(bundler_of([("root", declaring(:draft2020, root))]).bundle())
    == tree(`{"const": 1, "not": {"prefixItems": [{}, {"const": 3}]}, "if": {}}`)
}

test "a reference may point into a left-out keyword, and names go by the source" {
  root = `{"items": [{"$ref": "#/if"}, {}], "if": {"not": {"$ref": "#/items/1"}}}`
  started = bundler_of([("root", declaring(:draft4, root))], into: :draft2020)
  expect body_of(started.bundle(Budget { max_size: 0 })) == tree(`
    {"prefixItems": [{"$ref": "#/$defs/if"}, {}],
     "$defs": {"if": {"not": {"$ref": "#/$defs/items_1"}}, "items_1": {}}}
    `)
}

test "a refusal points into the source, and not into its translation" {
  (own, root, at) = each(
    (Dialect.draft2019, `{"items": [{"$recursiveRef": "#"}]}`, "root#/items/0"),
    (Dialect.draft7, `{"items": [{"$schema": "urn:mine"}]}`, "root#/items/0"),
    (Dialect.draft7, `{"dependencies": {"$ref": "a"}}`, "root#/dependencies"),
    (Dialect.draft7, `{"dependencies": {"a": {"$ref": "gone"}}}`, "root#/dependencies/a"),
    (Dialect.draft7, `{"$ref": "#", "type": "null"}`, "root"),
  )

  started = bundler_of([("root", declaring(own, root))], into: :draft2020)
  expect refusal_of(() => started.bundle()) is some(refusal) and refusal.starts_with("{at}: ")
}

test "nothing that translation leaves out is refused" {
  root = each(
    `{"$dynamicRef": "#a", "dependentSchemas": {"$ref": "a"}}`,
    `{"additionalItems": {"$ref": "gone"}}`,
  )

  expect bundler_of([("root", declaring(:draft7, root))], into: :draft2020).bundle() succeeds
}

test "an id or an anchor names nothing if it's ignored and left out" {
  ignored = each(
    `"unevaluatedItems": {"$id": "TO"}`,
    `"if": {"$ref": "#", "not": {"$id": "TO"}}`,
    `"if": {"$anchor": "a", "$dynamicAnchor": "a"}`,
  )

  root = `{"not": {"$ref": "TO"}, @}`.replace("@", ignored).replace("TO", each("a", "#a"))
  started = bundler_of([("root", declaring(:draft7, root))], into: :draft2020)
  expect refusal_of(() => started.bundle()) is some(refusal) and refusal.starts_with("root#/not: ")
}

test "an id counts among definitions, in a keyword that stays, and where its own draft reads it" {
  searched = each(
    `"$defs": {"b": {"$id": "TO"}}`,
    `"if": {"$ref": "#", "definitions": {"b": {"$id": "TO"}}}`,
    `"contentSchema": {"$id": "TO"}`,
    `"additionalItems": {"$id": "TO"}`,
  )

  root = `{"not": {"$ref": "TO"}, @}`.replace("@", searched).replace("TO", each("a", "#a"))
  expect bundler_of([("root", declaring(:draft7, root))], into: :draft2020).bundle() succeeds
}

test "a reference in a left-out keyword is refused if an id there could send it elsewhere" {
  root = `{"not": {"$ref": "#/if"}, "if": {"id": "v2/", "not": {"$ref": "a"}}}`
  started = bundler_of([("root", declaring(:draft4, root))], into: :draft2020)
  expect started.bundle() fails Refusal { reason: :uncertain_id("v2/"), .. }
}
