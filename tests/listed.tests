// Bundles that leave out the keywords that the caller lists.
import bundler { Budget, Bundler, Dialect, Refusal }
import json { Tree }
import ./keywords { slots }
import ./sites { body_of, origin, site, tree }

fn without(listed: [Text], root: Str, others: [(Str, Str)] = []) -> Bundler {
  var started = Bundler.new(site + "root", tree(root), leave_out: listed)
  for (name, source) in others { started.supply(site + name, tree(source)) }
  started
}

fn translated(listed: [Text], own: Dialect, into: Dialect, root: Str) -> Bundler {
  Bundler.new(site + "root", tree(root), own, into, listed)
}

test "a listed keyword goes from every document, and from the map" {
  root = `{"title": "Order", "$comment": "Not final", "properties": {"total": {"$ref": "money"}}}`
  money = `{"type": "integer", "description": "Cents"}`
  bundle = without(["description", "$comment"], root, [("money", money)]).bundle()
  expect body_of(bundle) == tree(`{"title": "Order", "properties": {"total": {"type": "integer"}}}`)
  expect origin(bundle, "/properties/total/type") == "money#/type"
  expect origin(bundle, "/properties/total/description") is none
}

test "a star matches keywords, and data is copied whole" {
  kept = `"X-Team": "pay", "x": 1, "default": {"x-team": 2}, "ui": {"x-order": 3}`
  root = `{"x-team": "pay", @, "items": {"x-": true}}`.replace("@", kept)
  expect body_of(without(["x-*"], root).bundle()) == tree(`{@, "items": {}}`.replace("@", kept))
}

test "a schema that's left with only its $ref is an alias" {
  root = `{"items": {"$ref": "name", "description": "Owner"}}`
  others = [("name", `{"type": "string"}`)]
  expect body_of(without(["description"], root, others).bundle())
    == tree(`{"items": {"type": "string"}}`)

  whole = tree(`
    {"items": {"$ref": "#/$defs/name", "description": "Owner"},
     "$defs": {"name": {"type": "string"}}}
    `)
  expect body_of(without([], root, others).bundle()) == whole
  expect body_of(without(["desc*ion"], root, others).bundle()) == whole
}

test "such an alias is followed at the root too, and refused in a loop" {
  root = `{"$ref": "a", "title": "Root"}`
  expect without(["title"], root, [("a", `false`)]).bundle().schema == :bool(false)
  expect without(["title"], root, [("a", `{"$ref": "root", "title": "A"}`)])
    .bundle() fails Refusal { reason: :alias_loop, .. }
}

test "the budget measures what's written" {
  nil = `{"type": "null", "examples": [null]}`
  started = without(["examples"], `{"not": {"$ref": "nil"}}`, [("nil", nil)])
  expect body_of(started.bundle(Budget { max_size: 15 })) == tree(`{"not": {"type": "null"}}`)
  expect body_of(started.bundle(Budget { max_size: 14 }))
    == tree(`{"not": {"$ref": "#/$defs/nil"}, "$defs": {"nil": {"type": "null"}}}`)
}

test "it goes from a translated schema" {
  root = `{"title": "Pair", "items": [{"title": "First", "minimum": 0, "exclusiveMinimum": true}]}`
  expect body_of(translated(["title"], :draft4, :draft2020, root).bundle())
    == tree(`{"prefixItems": [{"exclusiveMinimum": 0}]}`)
}

test "what only it leads to isn't asked for" {
  started = without(["contentSchema"], `{"type": "string", "contentSchema": {"$ref": "gone"}}`)
  expect started.needs().is_empty()
  expect body_of(started.bundle()) == tree(`{"type": "string"}`)
}

test "it goes under any keyword, in any draft" {
  dialect = each(Dialect.all)
  for (_, member) in slots {
    root = "\{{member.replace("@", `{"title": "a", "x-b": 1, "type": "null"}`)}}"
    expect body_of(translated(["x-*", "title"], dialect, dialect, root).bundle())
      == tree("\{{member.replace("@", `{"type": "null"}`)}}")
  }
}

test "the names of properties and definitions aren't keywords" {
  root = `
    {"properties": {"title": {"$ref": "#/$defs/title"}}, "required": ["title"],
     "dependentRequired": {"title": ["a"]}, "$defs": {"title": {}}}
    `
  expect body_of(without(["title"], root).bundle(Budget { max_size: 0 })) == tree(root)
}

test "what a reference points to is a schema, even in a listed keyword or in data" {
  root = `
    {"not": {"$ref": "#/x-parts/a"}, "x-parts": {"a": {"x-b": 1, "type": "null"}, "b": {}},
     "if": {"$ref": "#/ui"}, "ui": {"x-b": 1}}
    `
  bundle = without(["x-*"], root).bundle()
  expect body_of(bundle) == tree(`{"not": {"type": "null"}, "if": {}, "ui": {"x-b": 1}}`)
  expect origin(bundle, "/not/type") == "root#/x-parts/a/type"
}

test "a listed keyword's value doesn't count against an ignored keyword around it" {
  root = `{"contentSchema": {"$comment": ["a"], "type": "null"}}`
  expect body_of(translated([], :draft7, :draft2020, root).bundle()) == tree(`{}`)
  expect body_of(translated(["$comment"], :draft7, :draft2020, root).bundle())
    == tree(`{"contentSchema": {"type": "null"}}`)
}

test "nothing that the list leaves out is refused" {
  (dialect, keyword, value) = each(
    (Dialect.draft7, "$dynamicRef", `"#a"`),
    (Dialect.draft2020, "$recursiveRef", `"#"`),
    (Dialect.draft7, "dependentSchemas", `{"$ref": "a"}`),
    (Dialect.draft2020, "contentSchema", `{"$schema": "urn:mine", "$dynamicRef": "#a"}`),
  )

  started = translated([keyword], dialect, dialect, "\{\"{keyword}\": {value}}")
  expect body_of(started.bundle()) == tree(`{}`)
}
