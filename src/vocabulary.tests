import ./helpers { tree }

fn known(name: Str) -> Keyword { find(name) else panic("{name} should be a keyword") }

fn drafts_of(name: Str) -> List<Dialect> { Dialect.all.filter(each => known(name).is_in(each)) }

expect drafts_of("if") == [:draft7, :draft2019, :draft2020]
expect drafts_of("dependencies") == [:draft4, :draft6, :draft7]
expect drafts_of("$recursiveRef") == [:draft2019]
expect find("x-note") is none

test "a keyword allows just the values of its shape" {
  (name, good, bad) = each(
    ("default", `[null, {}]`, `[]`),
    ("deprecated", `[true, false]`, `["soon", 1]`),
    ("title", `["", "a"]`, `[null, ["a"]]`),
    ("minimum", `[-1, 0.5, 1e999]`, `["1", true]`),
    ("multipleOf", `[0.01, 2]`, `[0, -1, "2"]`),
    ("maxLength", `[0, 2, 2.0, 99999999999999999999]`, `[-1, 1.5, "2"]`),
    ("examples", `[[], [1]]`, `[{}, 1]`),
    ("required", `[[], ["a", "b"]]`, `[true, [1], ["a", "a"]]`),
    ("type", `["null", ["array", "string"]]`, `["any", [], ["any"], ["null", "null"]]`),
    ("not", `[{}]`, `[1, [{}]]`),
    ("allOf", `[[{}, {}]]`, `[{}, [], [{}, 1]]`),
    ("items", `[{}, [{}]]`, `[1, [], [1]]`),
    ("dependencies", `[{}, {"a": ["b"], "b": {}}]`, `[[], {"a": "b"}, {"a": [{}]}]`),
  )

  for (source, is_allowed) in [(good, true), (bad, false)] {
    :list(values) = tree(source) else panic("the values are in a list")
    for value in values {
      expect known(name).shape.allows(value, schema => schema is :object(_)) == is_allowed
    }
  }
}
