// JSON Pointers (RFC 6901), such as `/properties/name`. A pointer is kept as its text, in which
// each step has only one spelling, so two pointers to the same place are equal.
import json { Tree }

// The characters that RFC 3986 allows in a fragment.
const fragment_characters =
  ascii_set_where(c => c.is_letter() or c.is_digit() or "-._~!$&'()*+,;=:@/?".has(c))

// Returns the pointer to the member `name` of what `parent` points to.
pub fn child(parent: Str, name: Str) -> Text {
  if not name.has('~') and not name.has('/') { return "{parent}/{name}" }
  "{parent}/{name.replace("~", "~0").replace("/", "~1")}"
}

// Returns the pointer from an array to one of its items.
pub fn to_item(index: Int) -> Text { "/{index}" }

// Returns the member names and indexes that a pointer passes through.
pub fn steps(pointer: Str) -> List<Text> {
  rest = pointer.strip_prefix("/") else return []
  rest.split('/').map(step => step.replace("~1", "/").replace("~0", "~"))
}

pub fn depth(pointer: Str) -> Int { pointer.count("/") }

// Returns the reference by which a document names this place in itself.
pub fn to_reference(pointer: Str) -> Text { "#{pointer.percent_encode(fragment_characters)}" }

// Returns the member of an object, or the item of an array, that one step names.
pub fn step_into(tree: Tree, step: Str) -> read Tree? {
  from tree

  :list(items) = tree else return tree.get(step)
  index = try step.to_int()
  if step != "{index}" { return none }  // "01" and "+1" aren't indexes.
  items.get(index)
}

pub fn find(tree: Tree, pointer: Str) -> read Tree? {
  from tree

  if not (pointer.is_empty() or pointer.starts_with("/")) { return none }
  var found: read Tree = tree
  for step in steps(pointer) { found = try step_into(found, step) }
  found
}
