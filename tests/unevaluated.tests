// 2019-09's `unevaluatedItems` takes no account of `contains`, and 2020-12's does.
import bundler { Bundler, Dialect, Refusal }
import ./keywords { slots }
import ./sites { body_of, mixed, site, tree }

const contains = `{"contains": {"type": "string"}}`

// Makes a root with `unevaluatedItems` and this member, whose `@` refers to the document `has`.
fn closed(member: Str) -> Text {
  var root = tree("\{{member.replace("@", `{"$ref": "has"}`)}}")
  if root.get("unevaluatedItems") is none { _ = root.put("unevaluatedItems", :bool(false)) }
  root.json()
}

fn as_2020(root: Str, has: Str, its_dialect: Dialect = :draft2019) -> Bundler {
  mixed(:draft2020, [("root", :draft2019, root), ("has", its_dialect, has)])
}

fn clash_in(started: Bundler) -> Text? {
  _ = started.bundle() catch Refusal { at, reason: :sees_contains(seen) } {
    return "{at} sees {seen}".replace(site, "")
  }

  none
}

test "it's refused if it would see a contains on the same array, and not on an item" {
  expect clash_in(as_2020(closed(`"allOf": [@]`), contains)) == "root sees has"
  expect clash_in(as_2020(closed(`"contains": @`), `{}`)) == "root sees root"
  expect body_of(as_2020(closed(`"items": [@]`), contains).bundle())
    == tree(`{"prefixItems": [{"contains": {"type": "string"}}], "unevaluatedItems": false}`)
}

test "it sees through just the keywords that pass on what they evaluated" {
  for (at, member) in slots {
    expect (clash_in(as_2020(closed(member), contains)) is not none)
      == (at is "/allOf/0" | "/anyOf/1" | "/oneOf/0" | "/if" | "/contains")
  }

  member = each(`"$ref": "has"`, `"if": {}, "then": @`, `"if": {}, "else": @`)
  expect clash_in(as_2020(closed(member), contains)) == "root sees has"
}

test "it sees a contains of any draft, unless translation leaves that out" {
  dialect = each(Dialect.all)
  root = closed(`"allOf": [@]`)
  expect (clash_in(as_2020(root, contains, dialect)) is none) == (dialect is :draft4)

  beside = each(`"contains": {}`, `"allOf": [{"contains": {}}]`)
  has = `{"$ref": "#/$defs/a", "$defs": {"a": {}}, @}`.replace("@", beside)
  expect (clash_in(as_2020(root, has, dialect)) is none) == (dialect is :draft4 | :draft6 | :draft7)
}

test "it's followed through aliases and loops, and refused where it's written" {
  root = `{"items": [@], "$defs": {"a": {"contains": {}}}}`.replace("@", closed(`"anyOf": [@]`))
  expect clash_in(as_2020(root, `{"$ref": "root#/$defs/a"}`)) == "root#/items/0 sees root#/$defs/a"
  expect clash_in(as_2020(root, `{"allOf": [{"$ref": "root#/items/0"}]}`)) is none
}

test "one that isn't translated from 2019-09 is never refused, nor is a property of that name" {
  (own, into) = each(
    (Dialect.draft2019, Dialect.draft2019),
    (Dialect.draft2020, Dialect.draft2020),
    (Dialect.draft7, Dialect.draft2020),
  )

  root = closed(`"allOf": [@]`)
  expect clash_in(mixed(into, [("root", own, root[..]), ("has", :draft2019, contains)])) is none
  expect clash_in(as_2020(`{"properties": {"unevaluatedItems": {}, "contains": {}}}`, `{}`)) is none
}
