// 2019-09's `unevaluatedItems` takes no account of `contains`, and 2020-12's does.
import bundler { Dialect }
import ./keywords { slots }
import ./sites { body_of, bundler_of, declaring, refusal_of, tree }

const contains = `{"contains": {"type": "string"}}`
const would_see = "in 2020-12, this unevaluatedItems would see the contains at"

// Makes a root with `unevaluatedItems` and this member, whose `@` refers to the document `has`.
fn closed(member: Str) -> Text {
  var root = tree("\{{member.replace("@", `{"$ref": "has"}`)}}")
  if root.get("unevaluatedItems") is none { _ = root.put("unevaluatedItems", :bool(false)) }
  root.json()
}

test "unevaluatedItems is refused if it would see a contains on its array, and not on an item" {
  (member, has, seen) = each((`"allOf": [@]`, contains, "has"), (`"contains": @`, `{}`, "root"))
  same_array = bundler_of([("root", closed(member)), ("has", has)], :draft2019, :draft2020)
  expect refusal_of(() => same_array.bundle()) == "root: {would_see} {seen}"

  item = bundler_of([("root", closed(`"items": [@]`)), ("has", contains)], :draft2019, :draft2020)
  expect body_of(item.bundle())
    == tree(`{"prefixItems": [{"contains": {"type": "string"}}], "unevaluatedItems": false}`)
}

test "unevaluatedItems sees through just the keywords that pass on what they evaluated" {
  others: List<Text> = [`"$ref": "has"`, `"if": {}, "then": @`, `"if": {}, "else": @`]
  for (at, member) in slots + others.map(member => ("other", member)) {
    started = bundler_of([("root", closed(member)), ("has", contains)], :draft2019, :draft2020)
    expect refusal_of(() => started.bundle()) == match at {
      "/allOf/0" | "/anyOf/1" | "/oneOf/0" | "/if" | "other" => "root: {would_see} has"
      "/contains" => "root: {would_see} root"
      else => none
    }
  }
}

test "unevaluatedItems sees a contains of any draft, unless translation leaves that out" {
  dialect = each(Dialect.all)
  beside_reference = `{"$ref": "#/$defs/a", "$defs": {"a": {}}, @}`
  (has, place, first) = each(
    (contains, "has", Dialect.draft6),
    (beside_reference.replace("@", `"contains": {}`), "has", Dialect.draft2019),
    (
      beside_reference.replace("@", `"allOf": [{"contains": {}}]`),
      "has#/allOf/0",
      Dialect.draft2019,
    ),
  )

  root = closed(`"allOf": [@]`)
  started = bundler_of([("root", root), ("has", declaring(dialect, has))], :draft2019, :draft2020)
  expect refusal_of(() => started.bundle())
    == if Int(dialect) < Int(first) { none } else { "root: {would_see} {place}" }
}

test "unevaluatedItems sees through aliases and loops, and is refused where it's written" {
  root = `{"items": [@], "$defs": {"a": {"contains": {}}}}`.replace("@", closed(`"anyOf": [@]`))
  alias = bundler_of([("root", root), ("has", `{"$ref": "root#/$defs/a"}`)], :draft2019, :draft2020)
  expect refusal_of(() => alias.bundle()) == "root#/items/0: {would_see} root#/$defs/a"

  back = `{"allOf": [{"$ref": "root#/items/0"}]}`
  expect bundler_of([("root", root), ("has", back)], :draft2019, :draft2020).bundle() succeeds
}

test "unevaluatedItems isn't refused unless it's a keyword that's translated from 2019-09" {
  (own, into) = each(
    (Dialect.draft2019, Dialect.draft2019),
    (Dialect.draft2020, Dialect.draft2020),
    (Dialect.draft7, Dialect.draft2020),
  )

  root = declaring(own, closed(`"allOf": [@]`))
  has = declaring(:draft2019, contains)
  expect bundler_of([("root", root), ("has", has)], into: into).bundle() succeeds

  property = `{"properties": {"unevaluatedItems": {}, "contains": {}}}`
  expect bundler_of([("root", property)], :draft2019, :draft2020).bundle() succeeds
}
