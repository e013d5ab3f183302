// Which draft a schema is read in, and which one the bundle is in.
import bundler { Dialect, Refusal }
import ./sites { body_of, bundler_of, declaring, refusal_of, site, tree }

const in_2019 = "this schema's draft, {Dialect.draft2019.uri}, is newer than the bundle's"
const in_2020 = "this schema's draft, {Dialect.draft2020.uri}, is newer than the bundle's"

test "a schema that's newer than the bundle is refused, with its place and its draft" {
  (reference, place) = each(("new", "new"), ("new#a", "new#/if"), ("new#/not", "new#/not"))
  root = `{"items": [{"$ref": "TO"}]}`.replace("TO", reference)
  new = `{"type": "null", "if": {"$anchor": "a"}, "not": false}`
  started = bundler_of([("root", declaring(:draft7, root)), ("new", declaring(:draft2020, new))])
  expect refusal_of(() => started.bundle()) == "{place}: {in_2020}"
}

test "a subschema or a root that's newer than the bundle is refused" {
  root = `{"not": @}`.replace("@", declaring(:draft2019, `{}`))
  started = bundler_of([("root", declaring(:draft7, root))])
  expect refusal_of(() => started.bundle()) == "root#/not: {in_2019}"
  expect bundler_of([("root", declaring(:draft7, `{}`))], into: :draft6) fails Refusal {
    reason: :newer_dialect(:draft7),
    ..,
  }
}

test "a newer schema that isn't reached blocks nothing" {
  root = `{"not": {"$ref": "TO"}}`.replace("TO", each("new#/$defs/a", "new#a"))
  new = `{"$defs": {"a": @}}`.replace("@", declaring(:draft4, `{"id": "#a", "title": "a"}`))
  started = bundler_of([("root", declaring(:draft4, root)), ("new", declaring(:draft2020, new))])
  expect body_of(started.bundle()) == tree(`{"not": {"title": "a"}}`)
}

test "the nearest $schema counts, under any keyword and with or without an id" {
  (holder, at) = each(
    (`{"allOf": [@]}`, "/allOf/0"),
    (`{"properties": {"properties": @}}`, "/properties/properties"),
    (`{"components": {"a": @}}`, "/components/a"),
  )

  inner = declaring(:draft2019, each(`{"not": {}}`, `{"$id": "b", "not": {}}`))
  lib = holder.replace("@", inner)
  root = `{"$ref": "lib#AT/not"}`.replace("AT", at)
  started = bundler_of([("root", declaring(:draft7, root)), ("lib", declaring(:draft7, lib))])
  expect refusal_of(() => started.bundle()) == "lib#{at}/not: {in_2019}"
}

test "a property that's called $schema declares nothing" {
  root = `{"properties": @}`.replace("@", declaring(:draft2020, `{"a": {}}`))
  expect body_of(bundler_of([("root", declaring(:draft7, root))]).bundle()) == tree(root)
}

test "a document that declares no draft is in the one that's given, or else the root's" {
  var started = bundler_of([("root", declaring(:draft7, `{"not": {"$ref": "a"}}`))])
  given: Dialect? = each(none, some(Dialect.draft2019))
  is_declared = each(false, true)
  started.supply(site + "a", tree(if is_declared { declaring(:draft7, `{}`) } else { `{}` }), given)
  expect refusal_of(() => started.bundle())
    == if given is none or is_declared { none } else { "a: {in_2019}" }
}

test "a document that declares no draft doesn't take that of its referrer" {
  (given, expected) = each(
    (none, `{"prefixItems":[{"dependencies":{"a":["b"]}}]}`),
    (some(Dialect.draft7), `{"prefixItems":[{"dependentRequired":{"a":["b"]}}]}`),
  )

  old = declaring(:draft7, `{"items":[{"$ref":"part"}]}`)
  var started = bundler_of([("r", `{"$ref":"old"}`), ("old", old)])
  started.supply(site + "part", tree(`{"dependencies":{"a":["b"]}}`), given)
  expect body_of(started.bundle()) == tree(expected)
}

test "the $schema that names no particular draft counts as none" {
  root = `{"$schema":"http://json-schema.org/schema#","items":[{"type":"null"}]}`
  expect body_of(bundler_of([("r", root)], :draft7, :draft2020).bundle())
    == tree(`{"prefixItems":[{"type":"null"}]}`)
}

test "the same text in two drafts is two different schemas" {
  var started = bundler_of([("root", declaring(:draft7, `{"not": {"$ref": "urn:a"}}`))])
  document = tree(`{"$id": "urn:a"}`)
  started.supply(site + "a", document)
  started.supply(site + "a", document, :draft7)
  expect started.supply(site + "a", document, :draft6) fails Refusal { reason: :supplied_twice, .. }

  started.supply(site + "b", document, :draft6)
  expect started.bundle() fails Refusal { reason: :ambiguous(_, _), .. }
}
