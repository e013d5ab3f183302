expect not matches([], "title")
expect matches(["a", "title", "title"], "title")
expect matches([""], "") and not matches([""], "a")

test "an entry matches exactly, case included" {
  expect not matches(["title"], each("Title", "titles", "titl", "subtitle", ""))
}

test "a star at the end matches any ending" {
  expect matches(["x-*"], each("x-", "x-team", "x-*", "x-é"))
  expect not matches(["x-*"], each("x", "X-team", "ax-"))
  expect matches(["*"], each("", "é"))
}

test "a star that isn't at the end is an ordinary character" {
  expect matches(["a*b"], "a*b") and not matches(["a*b", "*b"], each("ab", "acb", "a*bc"))
  expect matches(["a**"], "a*b") and not matches(["a**"], "ab")
}
