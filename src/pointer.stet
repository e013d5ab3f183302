// JSON Pointers (RFC 6901), such as `/properties/name`. A pointer is kept as its text, in which
// each step has only one spelling, so two pointers to the same place are equal.
import json { Tree }

// The characters that RFC 3986 allows in a fragment.
const fragment_characters =
  ascii_set_where(c => c.is_letter() or c.is_digit() or "-._~!$&'()*+,;=:@/?".has(c))

// A name as RFC 6901 writes it in a pointer.
pub spec fn escaped(name: [u8]) -> [u8] {
  claim not result.has('/')

  first = name.first() else return []
  step: [u8] = if first == '~' { ['~', '0'] } else if first == '/' { ['~', '1'] } else { [first] }
  step + escaped(name[1..])
}

// The name that a step stands for, as RFC 6901 reads it.
pub spec fn unescaped(step: [u8]) -> [u8] {
  first = step.first() else return []
  if first != '~' or step.size < 2 { return [first] + unescaped(step[1..]) }
  [if step[1] == '1' { u8('/') } else { u8('~') }] + unescaped(step[2..])
}

pub proof fn name_reads_back(name: [u8]) {
  claim unescaped(escaped(name)) == name

  if name.size > 0 { name_reads_back(name[1..]) }
}

proof fn replace_starts_with_first(text: [u8], byte: u8, by: [u8]) {
  require text.size > 0
  claim text.replace([byte], by)
    == (if text[0] == byte { by } else { [text[0]] }) + text[1..].replace([byte], by)
}

proof fn replacing_escapes(name: [u8]) {
  claim name.replace(['~'], ['~', '0']).replace(['/'], ['~', '1']) == escaped(name)
  claim name.has('~') or name.has('/') or escaped(name) == name

  if name.size > 0 {
    replacing_escapes(name[1..])
    replace_starts_with_first(name, '~', ['~', '0'])
    once = name.replace(['~'], ['~', '0'])
    replace_starts_with_first(once, '/', ['~', '1'])
  }
}

// Returns the pointer to the member `name` of what `parent` points to.
pub fn child(parent: Str, name: Str) -> Text {
  claim result == parent + "/" + escaped(name)

  proof replacing_escapes(name)
  if not name.has('~') and not name.has('/') { return "{parent}/{name}" }
  "{parent}/{name.replace("~", "~0").replace("/", "~1")}"
}

// Returns the pointer from an array to one of its items.
pub fn to_item(index: Int) -> Text { "/{index}" }

// Returns the member names and indexes that a pointer passes through.
pub fn steps(pointer: Str) -> List<Text> {
  rest = pointer.strip_prefix("/") else return []
  if not rest.has('~') { return rest.split('/').map(step => "{step}") }
  rest.split('/').map(step => step.replace("~1", "/").replace("~0", "~"))
}

pub fn depth(pointer: Str) -> Int { pointer.count("/") }

// Returns the reference by which a document names this place in itself.
pub fn to_reference(pointer: Str) -> Text {
  claim named_by(result) == pointer.bytes

  "#{pointer.percent_encode(fragment_characters)}"
}

// The pointer that a reference names in its own document, or none if it leads to another.
pub spec fn named_by(reference: [u8]) -> List<u8>? {
  if reference.first() == '#' { reference[1..].percent_decoded(false) } else { none }
}

// Returns the member of an object, or the item of an array, that one step names.
pub fn step_into(tree: Tree, step: Str) -> read Tree? {
  from tree

  :list(items) = tree else return tree.get(step)
  index = try step.to_int()
  if step != "{index}" { return none }  // "01" and "+1" aren't indexes.
  items.get(index)
}

pub fn find(tree: Tree, pointer: Str) -> read Tree? {
  from tree

  if not (pointer.is_empty() or pointer.starts_with("/")) { return none }
  var found: read Tree = tree
  for step in steps(pointer) { found = try step_into(found, step) }
  found
}
