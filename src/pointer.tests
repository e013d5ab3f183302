test "any names can be read back from their pointer" (names: List<Text>) {
  var pointer = ""
  for name in names { pointer = child(pointer, name) }
  expect steps(pointer) == names
  expect to_reference(pointer).percent_decode() == "#{pointer}"
}

expect child("/a", "~1/") == "/a/~01~1"
expect steps("/a/~01~1/") == ["a", "~1/", ""]
expect to_reference("/$defs/50% \"é\"#") == "#/$defs/50%25%20%22%C3%A9%22%23"

test "a pointer finds members and items" {
  tree = json.parse(`{"a/b": [10, {"": 11}], "0": 12}`).tree()
  expect find(tree, "")?.json() == tree.json()
  expect find(tree, "/a~1b/0")?.as_int() == 10
  expect find(tree, "/a~1b/1/")?.as_int() == 11
  expect find(tree, "/0")?.as_int() == 12
  expect find(tree, each("0", "/a/b", "/a~1b/2", "/a~1b/-1", "/a~1b/01", "/a~1b/-", "/0/0")) is none
}
