import ./helpers { tree }

const site = "https://x.test/"

fn catalog_of(documents: [(Str, Str)], dialect: Dialect = :draft2020) -> Catalog {
  var catalog = Catalog.new(dialect, [])
  _ = catalog.add(site + "root", tree(`{"$defs": {"a": true}}`), dialect)
  for (name, source) in documents { _ = catalog.add(site + name, tree(source), dialect) }
  catalog
}

// Says where a reference in the root document leads.
fn Catalog.leads(self, reference: Str) -> Text {
  target = address.resolve(site + "root", reference) else panic("a test's reference is a URI")
  place = @find(@top_of(0), target) catch e { return "{e}".replace(site, "") } else return "missing"
  "{@location(place)}".replace(site, "")
}

test "a reference finds a schema by its address, id, pointer or anchor" {
  catalog = catalog_of([
    (
      "a",
      `
        {"$id": "ids/a", "items": {"$anchor": "top"},
         "$defs": {"b": {"$id": "b", "not": {"$anchor": "top"}}}, "x": {"y z": {}}}
        `,
    ),
  ])
  expect catalog.leads("#/$defs/a") == "root#/$defs/a"
  expect catalog.leads(each("a", "a#", "ids/a", "./ids/../a")) == "a"
  expect catalog.leads("a#top") == "a#/items"
  expect catalog.leads(each("ids/b#top", "ids/b#/not", "a#/$defs/b/not")) == "a#/$defs/b/not"
  expect catalog.leads("a#/x/y%20z") == "a#/x/y%20z"
  expect catalog.leads("b") == "missing"
}

test "an older draft makes an anchor with its id" {
  catalog = catalog_of([("a", `{"definitions": {"b": {"id": "#b"}, "c": {"id": "c#d"}}}`)], :draft4)
  expect catalog.leads("a#b") == "a#/definitions/b"
  expect catalog.leads("c#d") == "a#/definitions/c"
  expect catalog.leads("c") == "missing"
}

test "an anchor in an id may be escaped, or have a % that isn't" {
  catalog = catalog_of([("a", `{"if": {"$id": "#b%20c"}, "not": {"$id": "#50%"}}`)], :draft7)
  expect catalog.leads(each("a#b c", "a#b%20c")) == "a#/if"
  expect catalog.leads(each("a#50%", "a#50%25")) == "a#/not"
}

test "a reference to nothing, or to what isn't a schema, is refused" {
  catalog = catalog_of([("a", `{"type": "string", "const": {"$anchor": "b"}}`)])
  expect catalog.leads("a#/b") == "root: there's nothing at a#/b"
  expect catalog.leads("a#b") == "root: there's nothing at a#b"
  expect catalog.leads("a#/type") == "root: this reference leads to something that isn't a schema"
}

test "a name that two different schemas have is refused, whichever came first" {
  a = ("a", `{"$id": "c", "not": {"$anchor": "d"}, "if": {"$anchor": "d"}}`)
  b = ("b", `{"$id": "c"}`)
  catalog = catalog_of(each([a, b], [b, a]))
  expect catalog.leads("c") == "root: this could mean either a or b"
  expect catalog.leads("a#d") == "root: this could mean either a#/if or a#/not"
  expect catalog.leads("b") == "b"
}

test "a subschema that has its parent's id makes that id ambiguous" {
  catalog = catalog_of([("a", `{"$id": "c", "type": "string", "$defs": {"b": {"$id": "c"}}}`)])
  expect catalog.leads("c") == "root: this could mean either a or a#/$defs/b"
}

// Makes a document that has a schema at each of these pointers, with the pointer as its title.
fn titled(pointers: [Text]) -> Tree {
  var document = tree(`{}`)
  for at in pointers { put_text(edit document, "{at}/title", at) }
  document
}

fn put_text(edit document: Tree, at: Str, text: Str) {
  expect document.put_at(at.split('/').list()[1..], :text(text))
}

test "an id leads to the one schema that has it, and is refused if there are more" {
  pointers: List<Text> = ["", "/if", "/not", "/not/not", "/not/not/not"]
  var document = titled(pointers), claimants = List<Text>()
  for at in pointers {
    id = each("", "b", "b#", "c")
    if not id.is_empty() { put_text(edit document, "{at}/$id", id) }
    if id.starts_with("b") { claimants.push("a#{at}".trim_suffix("#")) }
  }

  expected = match claimants {
    [] => "missing"
    [only] => "{only}"
    [first, second, ..] => "root: this could mean either {first} or {second}"
  }

  source = document.json()
  expect catalog_of([("a", source[..])]).leads("b") == expected
}

test "a URI or a pointer leads only to a schema that claims the whole URI, in any order" {
  // Each id's `true` says that it claims all of b wherever it is. At the top, any of them does.
  ids = [("", false), ("b", true), ("/b#", true), ("b#c", false), ("b#/not", false)]
  var documents = List<(Str, Text)>(), claimants = List<Text>()
  for (name, at) in [("a", ""), ("d", "/if"), ("e", "/not/not")] {
    (id, is_whole) = each(ids)
    var document = titled(["{at}/not"])
    if not id.is_empty() { put_text(edit document, "{at}/$id", id) }
    documents.push((name, document.json()))
    if is_whole or (at.is_empty() and not id.is_empty()) { claimants.push("{name}#{at}") }
  }

  if each(false, true) {
    documents.push(("b", `{"not": {}}`))
    claimants.push("b#")
  }

  if each(false, true) { documents.reverse() }
  catalog = catalog_of(documents.map(((name, source)) => (name, source[..])), :draft7)
  for fragment in ["", "/not"] {
    expect catalog.leads("b#{fragment}") == match claimants.sorted() {
      [] => "missing"
      [only] => "{only}{fragment}".trim_suffix("#")
      [first, second, ..] =>
        "root: this could mean either {first.trim_suffix("#")} or " + second.trim_suffix("#")
    }
  }
}

test "a copy at the top of a document claims the URI that the same id below the top doesn't" {
  below = ("a", `{"not": {"$id": "c#d"}}`)
  top = ("b", `{"$id": "c#d"}`)
  expect catalog_of([below], :draft7).leads("c") == "missing"
  expect catalog_of(each([below, top], [top, below]), :draft7).leads(each("c", "c#d")) == "a#/not"
}

test "documents differ if just one claims a URI, even where their anchors are the same" {
  claiming = ("a", `{"not": {"$id": "c", "$anchor": "d"}}`)
  other = ("a", `{"not": {"$id": "c#d", "$anchor": "d"}}`)
  expect catalog_of(each([claiming, other], [other, claiming])) fails Refusal {
    reason: :supplied_twice,
    ..,
  }
}

test "an id that only names a place in its resource is no second claim to the URI" {
  source = `{"not": {"$id": "ID"}}`.replace("ID", each("", "#", "#b", "a#b", "#/not", "a#/not"))
  expect catalog_of([("a", source[..])], :draft7).leads("a") == "a"
}

test "copies of a resource are one schema, whichever came first" {
  a = ("a", `{"not": {"$id": "b", "type": "string", "title": "B"}}`)
  b = ("b", `{"title": "B", "type": "string"}`)
  expect catalog_of(each([a, b], [b, a])).leads(each("b", "a#/not")) == "a#/not"
}

test "resources are copies just if what they embed are copies too" {
  a = ("a", `{"$id": "c", "not": {"$id": "d", "title": "D"}}`)
  same = ("b", `{"$id": "c", "not": {"title": "D", "$id": "/d"}}`)
  expect catalog_of([a, same]).leads("c") == "a"

  other = each(`{"$id": "d"}`, `{"$id": "e", "title": "D"}`, `{"title": "D"}`, `null`)
  different = `{"$id": "c", "not": @}`.replace("@", other)
  expect catalog_of([a, ("b", different[..])]).leads("c") == "root: this could mean either a or b"
  expect catalog_of([a, ("a", different[..])]) fails Refusal { reason: :supplied_twice, .. }
}

test "a schema in another dialect is refused, however it's reached" {
  catalog = catalog_of([
    ("a", `{"$schema": "urn:old", "not": {"$id": "b"}}`),
    ("c", `{"not": {"$schema": "urn:old", "not": {}}}`),
  ])

  why = "a bundle has one dialect, and this schema is in another, urn:old"
  expect catalog.leads("a") == "a: {why}"
  expect catalog.leads("b") == "a#/not: {why}"
  expect catalog.leads("c#/not/not") == "c#/not: {why}"
}

test "an anchor doesn't lead past a $schema that a pointer would stop at" {
  catalog = catalog_of([("a", `{"not": {"$schema": "urn:old", "not": {"$anchor": "b"}}}`)])
  expect catalog.leads(each("a#/not/not", "a#b"))
    == "a#/not: a bundle has one dialect, and this schema is in another, urn:old"
}

test "each name of a schema is refused just if that schema is under another dialect" {
  above: List<Text> = ["", "/not", "/not/not", "/not/not/not"]
  target = above[3]
  elsewhere: List<Text> = ["/if", "/not/if", "/not/not/not/not"]
  var document = titled(elsewhere + above)
  declared_at = (above + elsewhere)[each(0..7)]
  put_text(edit document, "{declared_at}/$schema", "urn:old")
  put_text(edit document, "{target}/$anchor", "b")

  var names: List<Text> = ["a#{target}"], by_anchor = "a#b"
  for level, at in above {
    if each(false, true) {
      put_text(edit document, "{at}/$id", "id{level}")
      names.push("id{level}#{target[at.size..]}")
      by_anchor = "id{level}#b"
    }
  }

  source = document.json()
  catalog = catalog_of([("a", source[..])])
  for name in names + [by_anchor] {
    if above.has(declared_at) {
      expect catalog.leads(name).ends_with("this schema is in another, urn:old")
    } else {
      expect catalog.leads(name) == "a#{target}"
    }
  }
}

test "a schema in another dialect doesn't pass for a copy in the bundle's" {
  a = ("a", `{"$id": "c"}`)
  b = ("b", `{"$id": "c", "$schema": "urn:old"}`)
  catalog = catalog_of(each([a, b], [b, a]))
  expect catalog.leads("a") == "a"
  expect catalog.leads("b") == "b: a bundle has one dialect, and this schema is in another, urn:old"
}

test "a document that's refused changes nothing" {
  var catalog = catalog_of([("a", `{}`), ("a", `{}`)])
  expect catalog.add(site + "a", tree(`{"$id": "b"}`), :draft2020) fails Refusal {
    reason: :supplied_twice,
    ..,
  }

  expect catalog.add(
    site + "c",
    tree(`{"if": {"$id": "b"}, "not": {"$id": "http://["}}`),
    :draft2020,
  ) fails Refusal { reason: :bad_uri("http://["), .. }
  expect catalog.leads(each("b", "c")) == "missing"
}
