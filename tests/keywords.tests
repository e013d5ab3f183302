// Tries each keyword in each draft. The lists are taken from the drafts, and not from the code.
import bundler { Budget, Bundler, Dialect, Refusal }
import json { Tree }
import ./sites { body_of, site, tree }

// Every place where some draft has a subschema: the pointer to it, and a member that puts it there.
pub const slots: List<(Text, Text)> = [
  ("/additionalItems", `"additionalItems": @`),
  ("/additionalProperties", `"additionalProperties": @`),
  ("/allOf/0", `"allOf": [@, {}]`),
  ("/anyOf/1", `"anyOf": [true, @]`),
  ("/contains", `"contains": @`),
  ("/contentSchema", `"contentSchema": @`),
  ("/dependencies/id", `"dependencies": {"a": ["$ref"], "id": @}`),
  ("/dependentSchemas/$defs", `"dependentSchemas": {"$defs": @}`),
  ("/else", `"else": @`),
  ("/if", `"if": @`),
  ("/items", `"items": @`),
  ("/items/1", `"items": [{}, @]`),
  ("/items/if", `"items": {"if": @}`),
  ("/not", `"not": @`),
  ("/oneOf/0", `"oneOf": [@]`),
  ("/patternProperties/^~1~0", `"patternProperties": {"^/~": @}`),
  ("/prefixItems/0", `"prefixItems": [@]`),
  ("/properties/$ref", `"properties": {"$ref": @}`),
  ("/properties/const", `"properties": {"const": @}`),
  ("/propertyNames", `"propertyNames": @`),
  ("/then", `"then": @`),
  ("/unevaluatedItems", `"unevaluatedItems": @`),
  ("/unevaluatedProperties", `"unevaluatedProperties": @`),
]

fn holding(member: Str, inner: Str) -> Tree { tree("\{{member.replace("@", inner)}}") }

test "a reference under any keyword is asked for, and then rewritten or inlined" {
  dialect = each(Dialect.all)
  for (at, member) in slots {
    var started = Bundler.new(site + "a", holding(member, `{"$ref": "b"}`), dialect)
    expect started.needs().map(request => request.wanted_by.pointer) == [at]

    started.supply(site + "b", tree(`{"type": "null"}`))
    expect body_of(started.bundle()) == holding(member, `{"type": "null"}`)

    defs = if dialect is :draft2019 | :draft2020 { "$defs" } else { "definitions" }
    expect body_of(started.bundle(Budget { max_size: 0 })) == holding(
      member + `, "DEFS": {"b": {"type": "null"}}`.replace("DEFS", defs),
      `{"$ref": "#/DEFS/b"}`.replace("DEFS", defs),
    )
  }
}

test "ids, anchors, definitions and $schema are dropped under any keyword" {
  dialect = each(Dialect.all)
  named = `
    {"$schema": "URI", "ID": "b", "$anchor": "c", "$dynamicAnchor": "d", "$recursiveAnchor": true,
     "$defs": {"e": {"$ref": "f"}}, "definitions": {"e": {"$ref": "f"}}, "type": "null"}
    `
    .replace("ID", if dialect is :draft4 { "id" } else { "$id" })
    .replace("URI", dialect.uri)

  for (_, member) in slots {
    bundle = Bundler.new(site + "a", holding(member, named), dialect).bundle()
    expect body_of(bundle) == holding(member, `{"type": "null"}`)
  }
}

test "a reference can name either kind of anchor, under any keyword" {
  anchored = `{"KIND": "c", "type": "null"}`.replace("KIND", each("$anchor", "$dynamicAnchor"))
  for (at, member) in slots {
    var started = Bundler.new(site + "a", tree(`{"not": {"$ref": "b#c"}}`))
    started.supply(site + "b", holding(member, anchored))
    expect body_of(started.bundle()) == tree(`{"not": {"type": "null"}}`)
    expect started.bundle().origin_of("/not")?.pointer == at
  }
}

test "data that looks like a schema is copied as it is" {
  dialect = each(Dialect.all)
  lookalike = `{"$ref": "b", "$id": "c", "id": "c", "$dynamicRef": "#d", "$defs": {}}`
  for member in [`"const": @`, `"enum": [@]`, `"default": @`, `"examples": [@]`, `"x-extra": @`] {
    document = holding(member, lookalike)
    expect body_of(Bundler.new(site + "a", document, dialect).bundle()) == document
  }
}

test "properties and data that look like keywords are left alone" {
  document = tree(`
    {"not": {"$id": "b", "$defs": {}, "allOf": [{"$anchor": "b"}], "const": {"$id": "c"},
     "properties": {"$id": {"not": {"definitions": {}}}}, "dependencies": {"d": ["e"]}}}
    `)
  expect body_of(Bundler.new(site + "a", document).bundle()) == tree(`
    {"not": {"allOf": [{}], "const": {"$id": "c"},
     "properties": {"$id": {"not": {}}}, "dependencies": {"d": ["e"]}}}
    `)
}

test "a dynamic reference is refused under any keyword" {
  dynamic = each(`{"$dynamicRef": "#b"}`, `{"$recursiveRef": "#"}`)
  for (_, member) in slots {
    started = Bundler.new(site + "a", holding(member, dynamic))
    expect started.bundle() fails Refusal { reason: :dynamic_reference, .. }
  }
}

test "a reference among the names of any keyword is refused" {
  keyword = each("properties", "patternProperties", "dependentSchemas", "dependencies")
  started = Bundler.new(site + "a", holding("\"{keyword}\": @", `{"$ref": "b"}`))
  expect started.bundle() fails Refusal { reason: :misplaced_reference, .. }
}
