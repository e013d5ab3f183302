// Bundles that leave out the keywords that the caller lists.
import bundler { Budget, Dialect, Refusal }
import json { Tree }
import ./keywords { slots }
import ./sites { body_of, bundler_of, origin, refusal_of, site, tree }

test "a listed keyword goes from every document, and from the map" {
  root = `{"title": "Order", "$comment": "Not final", "properties": {"total": {"$ref": "money"}}}`
  money = `{"type": "integer", "description": "Cents"}`
  bundle =
    bundler_of([("root", root), ("money", money)], leave_out: ["description", "$comment"]).bundle()
  expect body_of(bundle) == tree(`{"title": "Order", "properties": {"total": {"type": "integer"}}}`)
  expect origin(bundle, "/properties/total/type") == "money#/type"
  expect origin(bundle, "/properties/total/description") is none
}

test "a star matches keywords, and data is copied whole" {
  kept = `"X-Team": "pay", "x": 1, "default": {"x-team": 2}, "ui": {"x-order": 3}`
  root = `{"x-team": "pay", @, "items": {"x-": true}}`.replace("@", kept)
  expect body_of(bundler_of([("root", root)], leave_out: ["x-*"]).bundle())
    == tree(`{@, "items": {}}`.replace("@", kept))
}

test "a schema that's left with only its $ref is an alias" {
  root = `{"items": {"$ref": "name", "description": "Owner"}}`
  documents = [("root", root), ("name", `{"type": "string"}`)]
  expect body_of(bundler_of(documents, leave_out: ["description"]).bundle())
    == tree(`{"items": {"type": "string"}}`)

  whole = tree(`
    {"items": {"$ref": "#/$defs/name", "description": "Owner"},
     "$defs": {"name": {"type": "string"}}}
    `)
  expect body_of(bundler_of(documents).bundle()) == whole
  expect body_of(bundler_of(documents, leave_out: ["desc*ion"]).bundle()) == whole
}

test "an alias that the list makes is followed at the root, and refused in a loop" {
  root = `{"$ref": "a", "title": "Root"}`
  expect bundler_of([("root", root), ("a", `false`)], leave_out: ["title"]).bundle().schema
    == :bool(false)
  expect bundler_of([("root", root), ("a", `{"$ref": "root", "title": "A"}`)], leave_out: ["title"])
    .bundle() fails Refusal { reason: :alias_loop, .. }
}

test "the budget doesn't count a listed keyword" {
  nil = `{"type": "null", "examples": [null]}`
  started =
    bundler_of([("root", `{"not": {"$ref": "nil"}}`), ("nil", nil)], leave_out: ["examples"])
  expect body_of(started.bundle(Budget { max_size: 15 })) == tree(`{"not": {"type": "null"}}`)
  expect body_of(started.bundle(Budget { max_size: 14 }))
    == tree(`{"not": {"$ref": "#/$defs/nil"}, "$defs": {"nil": {"type": "null"}}}`)
}

test "a listed keyword goes from a translated schema" {
  root = `{"title": "Pair", "items": [{"title": "First", "minimum": 0, "exclusiveMinimum": true}]}`
  expect body_of(bundler_of([("root", root)], :draft4, :draft2020, ["title"]).bundle())
    == tree(`{"prefixItems": [{"exclusiveMinimum": 0}]}`)
}

test "what only a listed keyword leads to isn't asked for" {
  root = `{"type": "string", "contentSchema": {"$ref": "gone"}}`
  started = bundler_of([("root", root)], leave_out: ["contentSchema"])
  expect started.needs().is_empty()
  expect body_of(started.bundle()) == tree(`{"type": "string"}`)
}

test "a listed keyword goes from every kind of subschema, in any draft" {
  dialect = each(Dialect.all)
  for (_, member) in slots {
    root = "\{{member.replace("@", `{"title": "a", "x-b": 1, "type": "null"}`)}}"
    expect body_of(bundler_of([("root", root)], dialect, dialect, ["x-*", "title"]).bundle())
      == tree("\{{member.replace("@", `{"type": "null"}`)}}")
  }
}

test "the names of properties and definitions aren't keywords" {
  root = `
    {"properties": {"title": {"$ref": "#/$defs/title"}}, "required": ["title"],
     "dependentRequired": {"title": ["a"]}, "$defs": {"title": {}}}
    `
  expect body_of(bundler_of([("root", root)], leave_out: ["title"]).bundle(Budget { max_size: 0 }))
    == tree(root)
}

test "what a reference points to is a schema, even in a listed keyword or in data" {
  root = `
    {"not": {"$ref": "#/x-parts/a"}, "x-parts": {"a": {"x-b": 1, "type": "null"}, "b": {}},
     "if": {"$ref": "#/ui"}, "ui": {"x-b": 1}}
    `
  bundle = bundler_of([("root", root)], leave_out: ["x-*"]).bundle()
  expect body_of(bundle) == tree(`{"not": {"type": "null"}, "if": {}, "ui": {"x-b": 1}}`)
  expect origin(bundle, "/not/type") == "root#/x-parts/a/type"
}

test "a listed keyword's value doesn't count against an ignored keyword around it" {
  root = `{"contentSchema": {"$comment": ["a"], "type": "null"}}`
  expect body_of(bundler_of([("root", root)], :draft7, :draft2020).bundle()) == tree(`{}`)
  expect body_of(bundler_of([("root", root)], :draft7, :draft2020, ["$comment"]).bundle())
    == tree(`{"contentSchema": {"type": "null"}}`)
}

test "nothing that the list leaves out is refused" {
  (dialect, keyword, value) = each(
    (Dialect.draft7, "$dynamicRef", `"#a"`),
    (Dialect.draft2020, "$recursiveRef", `"#"`),
    (Dialect.draft7, "dependentSchemas", `{"$ref": "a"}`),
    (Dialect.draft2020, "contentSchema", `{"$schema": "urn:mine", "$dynamicRef": "#a"}`),
  )

  started = bundler_of([("root", "\{\"{keyword}\": {value}}")], dialect, dialect, [keyword])
  expect body_of(started.bundle()) == tree(`{}`)
}

const could_change = "could change what the bundle accepts"

test "a listed keyword that can affect a verdict is refused where it's reached, and only there" {
  root = `{"not": {"$ref": "a#/$defs/b"}, "contentSchema": {"type": "null"}}`
  a = ("a", `{"type": "object", "$defs": {"b": {"minimum": 1}}}`)
  documents = [("root", root), a]
  (entry, expected) = each(
    ("minimum", "a#/$defs/b: leaving out minimum"),
    ("m*", "a#/$defs/b: leaving out minimum"),
    ("$ref", "root#/not: leaving out $ref"),
    ("*", "root: leaving out not"),
  )

  started = bundler_of(documents, leave_out: [entry])
  expect refusal_of(() => started.bundle()) == "{expected} {could_change}"

  alias = bundler_of([("root", `{"$ref": "a"}`), a], leave_out: ["$ref"])
  expect refusal_of(() => alias.bundle()) == "root: leaving out $ref {could_change}"
  expect bundler_of(documents, leave_out: ["type", "contentSchema"]).bundle() succeeds
}

test "a listed keyword that's needed is refused by name, before any request" {
  started = bundler_of([("root", `{"not": {"$ref": "a"}}`)], leave_out: ["not"])
  expect refusal_of(() => started.needs()) == "root: leaving out not {could_change}"
}

test "a listed keyword is refused just in the drafts that act on it" {
  (keyword, value, first, last) = each(
    ("const", `1`, Dialect.draft6, Dialect.draft2020),
    ("if", `{}`, Dialect.draft7, Dialect.draft2020),
    ("dependencies", `{"a": ["b"]}`, Dialect.draft4, Dialect.draft7),
    ("unevaluatedItems", `false`, Dialect.draft2019, Dialect.draft2020),
  )

  own = each(Dialect.all)
  into = each(Dialect.all[Int(own)..])
  started = bundler_of([("root", "\{\"{keyword}\": {value}}")], own, into, [keyword])
  if Int(first) <= Int(own) <= Int(last) {
    expect refusal_of(() => started.bundle()) == "root: leaving out {keyword} {could_change}"
  } else {
    expect body_of(started.bundle()) == tree(`{}`)
  }
}

test "a listed keyword just goes beside an older $ref, or if translation leaves it out anyway" {
  root = `{"not": {"$ref": "#/definitions/a", "maxLength": 1}, "definitions": {"a": {}}}`
  started = bundler_of([("root", root)], :draft7, each(Dialect.all[2..]), ["maxLength"])
  expect body_of(started.bundle()) == tree(`{"not": {}}`)
  expect refusal_of(() => bundler_of([("root", root)], leave_out: ["maxLength"]).bundle())
    == "root#/not: leaving out maxLength {could_change}"

  idle = `{"additionalItems": false, "exclusiveMinimum": false}`
  expect body_of(bundler_of([("root", idle)], :draft4, :draft2020, ["a*", "e*"]).bundle())
    == tree(`{}`)
}

test "a renamed keyword is refused if either of its names is listed" {
  root = `
    {"items": [{}], "additionalItems": false, "minimum": 0, "exclusiveMinimum": true,
     "dependencies": {"a": ["b"], "c": {}}}
    `
  keyword = each(
    "items",
    "prefixItems",
    "additionalItems",
    "minimum",
    "exclusiveMinimum",
    "dependencies",
    "dependentRequired",
    "dependentSchemas",
  )

  started = bundler_of([("root", root)], :draft4, :draft2020, [keyword])
  expect refusal_of(() => started.bundle()) == "root: leaving out {keyword} {could_change}"
}

test "listing $schema is refused, unless the bundle has none" {
  entry = each("$schema", "$*", "*")
  started = bundler_of([("root", `{"$comment": "a"}`)], leave_out: [entry])
  expect refusal_of(() => started.bundle()) == "root: leaving out $schema {could_change}"
  expect bundler_of([("root", `true`)], leave_out: [entry]).bundle().schema == :bool(true)
}

test "listing the bundle's $defs is refused just if a definition is left after inlining" {
  (dialect, own, other) =
    each((Dialect.draft7, "definitions", "$defs"), (Dialect.draft2020, "$defs", "definitions"))
  root = `{"not": {"$ref": "#/@/a"}, "@": {"a": {}}}`.replace("@", each(own, other))
  no_inlining = Budget { max_size: 0 }
  started = bundler_of([("root", root)], dialect, dialect, [own])
  expect body_of(started.bundle()) == tree(`{"not": {}}`)
  expect refusal_of(() => started.bundle(no_inlining)) == "root: leaving out {own} {could_change}"
  expect bundler_of([("root", root)], dialect, dialect, [other]).bundle(no_inlining) succeeds
}

test "the root's id goes if either name is listed, and still says where references lead" {
  root = `{"id": "v2/", "not": {"$ref": "a"}}`
  var started = bundler_of([("root", root)], :draft4, :draft7, [each("id", "$id")])
  started.supply(site + "v2/a", tree(`{}`))
  expect body_of(started.bundle()) == tree(`{"not": {}}`)

  both = [("root", `{"$id": "a", "id": "b"}`)]
  expect body_of(bundler_of(both, leave_out: ["$id"]).bundle()) == tree(`{"id": "b"}`)
  expect body_of(bundler_of(both, leave_out: ["id"]).bundle()) == tree(`{"$id": "a"}`)
}

test "ids and anchors in a listed keyword count just if its own draft reads them" {
  (keyword, value, reference) = each(
    ("contentSchema", `{"$id": "a"}`, "a"),
    ("contentSchema", `{"$id": "#a"}`, "#a"),
    ("$anchor", `"a"`, "#a"),
  )

  root = "\{\"not\": \{\"$ref\": \"{reference}\"}, \"if\": \{\"{keyword}\": {value}}}"
  expect body_of(bundler_of([("root", root)], leave_out: [keyword]).bundle())
    == tree(`{"not": {}, "if": {}}`)
  expect bundler_of([("root", root)], :draft7, each(Dialect.all[2..]), [keyword])
    .bundle() fails Refusal { reason: :missing_document(_) | :no_target(_), .. }
}

test "listing ids or definitions hides none of them" {
  dialect = each(Dialect.all[1..])
  root =
    `{"not": {"$ref": "a"}, "@": {"b": {"$id": "a"}}}`.replace("@", each("$defs", "definitions"))
  started = bundler_of([("root", root)], dialect, dialect, ["$id", "$defs", "definitions"])
  expect body_of(started.bundle()) == tree(`{"not": {}}`)
}

test "a bad id that the list hides is passed over, and one that could redirect a reference isn't" {
  bad = `{"if": {"$id": "https://[a"}}`
  expect bundler_of([("root", bad)], :draft6) fails Refusal { reason: :bad_uri(_), .. }
  expect body_of(bundler_of([("root", bad)], :draft6, :draft6, ["if"]).bundle()) == tree(`{}`)

  root = `{"not": {"$ref": "#/if"}, "if": {"$id": "v2/", "not": {"$ref": "a"}}}`
  expect bundler_of([("root", root)], :draft6, :draft6, ["if"]).bundle() fails Refusal {
    reason: :uncertain_id("v2/"),
    ..,
  }
}

test "a resource that the list hides is still read in its own draft" {
  old = `{"$schema": "http://json-schema.org/draft-04/schema#", "id": "a", "const": 1}`
  root = `{"not": {"$ref": "#/dependencies/a"}, "dependencies": {"a": @}}`.replace("@", old)
  expect body_of(bundler_of([("root", root)], leave_out: ["dependencies"]).bundle())
    == tree(`{"not": {}}`)
}

test "sources that differ only in a listed keyword are still different schemas" {
  first = `{"$id": "c", "$comment": "1"}`
  second = `{"$id": "c", "$comment": "2"}`
  var started =
    bundler_of([("root", `{"$ref": "c"}`), ("a", first), ("b", second)], leave_out: ["$comment"])
  expect started.bundle() fails Refusal { reason: :ambiguous(_, _), .. }
  expect started.supply(site + "a", tree(second)) fails Refusal { reason: :supplied_twice, .. }
}

test "copies with hidden ids differ if one's document also hides an id that isn't a URI" {
  (id, expected) =
    each(("ok", none), ("1:a", some("r#/allOf/0: this could mean either e or f#/$defs/e")))

  root = `{"allOf": [{"$ref": "e"}, {"$ref": "f"}]}`
  e = `{"$id": "e", "dependencies": {"a": {"$id": "h"}}}`
  f = `{"$defs": {"e": @}, "dependencies": {"b": {"$id": "ID"}}}`.replace("@", e).replace("ID", id)
  started = bundler_of([("r", root), ("e", e), ("f", f)], leave_out: ["dependencies"])
  expect refusal_of(() => started.bundle()) == expected
}

fn are_same(listed: [Text], own: Dialect, first: Str, second: Str) -> Bool {
  var started = bundler_of([("root", first)], own, :draft2020, listed)
  started.supply(site + "root", tree(second)) catch Refusal { reason: :supplied_twice, .. } {
    return false
  }

  true
}

test "the list doesn't change which sources are the same, however the ids it hides are spelled" {
  sources = [
    `{}`,
    `{"$id": "a"}`,
    `{"$id": "./a#"}`,
    `{"$id": "a#b"}`,
    `{"$id": "a#%62"}`,
    `{"$id": "a", "$anchor": "b"}`,
    `{"$id": "a#b", "$anchor": "b"}`,
    `{"$id": "b"}`,
    `{"$id": "a", "title": 1}`,
    `{"title": 1, "$id": "/a"}`,
    `{"$id": "a", "$schema": "https://json-schema.org/draft-07/schema"}`,
    `{"$id": "a", "$schema": "https://json-schema.org/draft-06/schema"}`,
    `{"$id": "a", "$schema": "urn:mine"}`,
    `{"$id": "v2/", "not": {"$id": "a"}}`,
    `{"$id": "/v2/", "not": {"$id": "/v2/a"}}`,
    `{"$id": "v2/", "not": true}`,
    `{"if": {"$id": "a"}, "not": {"$id": "b"}}`,
    `{"not": {"$id": "b"}, "if": {"$id": "a"}}`,
    `{"if": {"$id": "b"}, "not": {"$id": "a"}}`,
  ].map(inner => "\{\"contentSchema\": {inner}}")

  entry = each("contentSchema", "title", "$id")
  own = each(Dialect.draft7, Dialect.draft2020)
  expect are_same([entry], own, sources[1], sources[2])
  for first in sources {
    for second in sources {
      expect are_same([entry], own, first, second) == are_same([], own, first, second)
    }
  }
}
