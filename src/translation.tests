import ./helpers { tree }

// Lists the keywords of a schema's copy, each with the one that it came from if that's another.
fn kept(own: Dialect, into: Dialect, source: Str) -> Text {
  schema = tree(source)
  :object(fields) = schema else panic("a test's schema is an object")
  Translation { own, into }.members(:schema, schema)
    .map(member => {
      written = fields.names[member.index]
      if written == member.name { "{written}" } else { "{written}>{member.name}" }
    })
    .join(" ")
}

test "draft 4's exclusive bounds take over their numbers" {
  into = each(Dialect.all[1..])
  (bound, flag) = each(("minimum", "exclusiveMinimum"), ("maximum", "exclusiveMaximum"))
  expect kept(:draft4, into, "\{\"{bound}\": 1, \"{flag}\": true}") == "{bound}>{flag}"
  expect kept(:draft4, into, "\{\"{bound}\": 1, \"{flag}\": {each("false", "2")}}") == bound
  expect kept(:draft4, into, "\{\"{flag}\": true}") == ""
  expect kept(:draft6, into, "\{\"{bound}\": 1, \"{flag}\": 2}") == "{bound} {flag}"
}

test "dependencies splits, and neither half is empty" {
  into = each(Dialect.draft2019, Dialect.draft2020)
  both = `{"dependencies": {"a": [], "b": true}, "dependentSchemas": {}}`
  expect kept(:draft7, into, both) == "dependencies>dependentRequired dependencies>dependentSchemas"
  expect kept(:draft7, into, `{"dependencies": {"a": []}}`) == "dependencies>dependentRequired"
  expect kept(:draft7, into, `{"dependencies": {"a": {}}}`) == "dependencies>dependentSchemas"
  expect kept(:draft7, into, `{"dependencies": {}}`) == ""
  expect kept(:draft4, :draft7, both) == "dependencies dependentSchemas"
  expect kept(:draft2019, into, both) == "dependencies dependentSchemas"
}

test "a list of items is renamed in 2020-12, and no other has additional items" {
  own = each(Dialect.all[..4])
  pair = `{"items": [{}], "additionalItems": false, "prefixItems": [{}]}`
  expect kept(own, :draft2020, pair) == "items>prefixItems additionalItems>items"
  expect kept(own, :draft2019, pair) == "items additionalItems prefixItems"
  expect kept(own, :draft2020, `{"items": {}, "additionalItems": false}`) == "items"
  expect kept(own, :draft2020, `{"additionalItems": false}`) == ""
}

test "an ignored keyword goes once the bundle's draft would act on it" {
  schema = `{"$id": "a", "const": 1, "if": {}, "minContains": 0, "$dynamicRef": "#a", "x-note": 1}`
  expect kept(:draft4, :draft4, schema) == "$id const if minContains $dynamicRef x-note"
  expect kept(:draft4, :draft6, schema) == "if minContains $dynamicRef x-note"
  expect kept(:draft4, :draft7, schema) == "minContains $dynamicRef x-note"
  expect kept(:draft4, :draft2019, schema) == "$dynamicRef x-note"
  expect kept(:draft7, :draft2020, schema) == "const if x-note"
}

test "a keyword beside a $ref goes once the bundle's draft would act on it" {
  schema = `{"$ref": "a", "$id": "b", "maxLength": 1, "dependencies": {"a": []}, "format": "c"}`
  expect kept(:draft4, :draft7, schema) == "$ref maxLength dependencies format"
  expect kept(:draft7, :draft2019, schema) == "$ref format"
  expect kept(:draft2019, :draft2020, schema) == "$ref maxLength dependencies format"
}

test "an ignored annotation stays just if its value is allowed" {
  (name, good, bad) = each(
    ("deprecated", `true`, `"soon"`),
    ("writeOnly", `true`, `"yes"`),
    ("$vocabulary", `{"urn:a": true}`, `{"urn:a": 1}`),
    ("contentSchema", `true`, `"a.json"`),
    ("contentSchema", `{"items": [{"deprecated": "soon"}]}`, `{"items": [{"type": "any"}]}`),
    ("contentSchema", `{"additionalItems": 1}`, `{"items": [{}], "additionalItems": 1}`),
  )

  expect kept(:draft7, :draft2020, "\{\"{name}\": {good}}") == name
  expect kept(:draft7, :draft2020, "\{\"{name}\": {bad}}") == ""
}

test "ids stop counting only in a keyword that's both ignored and dropped" {
  (own, name, is_dropped, ids) = each(
    (Dialect.draft4, "if", true, Ids.void),
    (Dialect.draft7, "contentSchema", true, Ids.hidden),
    (Dialect.draft2019, "contentSchema", true, Ids.counted),
    (Dialect.draft2019, "dependencies", true, Ids.void),
    (Dialect.draft2020, "dependencies", false, Ids.counted),
    (Dialect.draft7, "$defs", true, Ids.counted),
  )

  translation = Translation { own, into: :draft2020, listed: ["if", "contentSchema", "$defs"] }
  schema = tree(`{"if": {}, "contentSchema": {}, "dependencies": {"a": 1}, "$defs": {}}`)
  expect translation.drops(schema, name) == is_dropped
  expect translation.ids_in(schema, name) == ids
}

const unchanged = Translation { own: :draft2020, into: :draft2020 }

expect unchanged.is_bare_reference(tree(`{"$id": "a", "$ref": "b", "$defs": {}}`))
expect not unchanged.is_bare_reference(tree(`{"$ref": "b", "title": "c"}`))
expect not unchanged.is_bare_reference(tree(`{}`))
