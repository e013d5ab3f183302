import random

fn subject_at(path: Str) -> Subject {
  (file, fragment) = path.cut('#')
  location = Location { document: "https://x.test/{file}", pointer: fragment else "" }
  Subject {
    id: location.document,
    pointer: location.pointer,
    location,
    is_in_root_document: file == "root",
    first_home: Location { document: location.document },
  }
}

fn names_of(paths: [Str]) -> List<Text> { choose(paths.map(subject_at)) }

test "a definition is named after its last step, or else its file" {
  expect names_of([
    "a#/$defs/Money", "b/user.schema.json", "c#/properties/id", "d#/anyOf/1", "e%20f/",
  ]) == ["Money", "user", "id", "anyOf_1", "e f"]
}

test "names that clash take on as much of their addresses as tells them apart" {
  expect names_of(["v1/user#/$defs/Id", "v2/user#/$defs/Id", "v1/order.json#/$defs/Id"])
    == ["v1_user_Id", "v2_user_Id", "order_Id"]
}

test "the root document's definitions get the first pick of names" {
  expect names_of(["a#/$defs/Id", "root#/$defs/Id"]) == ["a_Id", "Id"]
}

test "a replacement never takes a name that something else has" {
  expect names_of(["a#/$defs/Id", "b#/$defs/Id", "c#/$defs/a_Id"])
    == ["x.test_a_Id", "b_Id", "a_Id"]
}

test "definitions whose addresses have the same words are numbered" {
  expect names_of(["a?v=3", "a?v=1", "a?v=2", "a_2"]) == ["a_4", "a", "a_3", "a_2"]
}

const files: List<Text> = ["root", "a", "a.json", "a?v=2", "v/a", "v_a", "a_2", "A"]

const fragments: List<Text> = [
  "", "/$defs/a", "/definitions/a", "/$defs/a_a", "/$defs/a/2", "/$defs/",
]

test "names are distinct, and the same in any order" (picks: List<(u8, u8)>, seed: u32) {
  paths =
    Set.of(picks.map(((file, fragment)) => "{files[file % 8]}#{fragments[fragment % 6]}")).keys()
  names = choose(paths.map(path => subject_at(path)))
  expect Set.of(names).size == paths.size

  var order = List.filled_by(paths.size, i => i), rng = random.new(seed)
  rng.shuffle(edit order)
  expect choose(order.map(i => subject_at(paths[i]))) == order.map(i => names[i])
}
