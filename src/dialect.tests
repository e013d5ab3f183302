import ./helpers { tree }

expect Dialect.all.all(dialect => from_uri(dialect.uri) == dialect)
expect from_uri("https://json-schema.org/draft-07/schema") == :draft7
expect from_uri("http://json-schema.org/draft-03/schema#") is none
expect declared_by(tree(`{"$schema": "http://json-schema.org/schema#"}`)) is none

test "each draft has its own rule for ids" {
  expect Dialect.draft4.id_of(tree(`{"id": "a", "$id": "b"}`)) == "a"
  expect Dialect.draft7.id_of(tree(`{"id": "a", "$id": "b"}`)) == "b"
  expect Dialect.draft7.id_of(tree(`{"$id": "b", "$ref": "c"}`)) is none
  expect Dialect.draft2019.id_of(tree(`{"$id": "b", "$ref": "c"}`)) == "b"
}

test "subschemas are found under keywords, and not in data" {
  schema = tree(`
    {"not": {}, "items": [{}], "properties": {"a/b": {}}, "$defs": {"c": {}},
     "const": {"not": {}}, "enum": [{}], "x-extra": {}}
    `)
  found = Dialect.draft2020.subschemas(schema, _ => true)
  expect found.map(each => each.at) == ["/not", "/items/0", "/properties/a~1b", "/$defs/c"]
}
