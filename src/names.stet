// Chooses the names of a bundle's definitions. A name that several want goes to none of them, and
// each tries a longer one, so that nothing depends on which was found first.
import ./location { Location }
import ./pointer

// What a definition's name is made from.
pub data Subject {
  // The URI of its resource, and its pointer in that.
  id: Text,
  pointer: Text,
  // The first place that has a copy of its resource, which orders those that share an id.
  first_home: Location,
  location: Location,
  is_in_root_document: Bool,
}

Subject is Ordered

// Returns a name for each subject.
pub fn choose(subjects: [Subject]) -> List<Text> {
  claim result.size == subjects.size
  claim every i in 0..result.size {
    every j in 0..i { result[i] != result[j] }
  }

  claim choose_in_order(subjects.sorted()) returns _
  claim every i, subject in subjects {
    any rank in 0..subjects.size {
      subjects.sorted()[rank] == subject and result[i] == choose_in_order(subjects.sorted())[rank]
    }
  }

  var order = List.filled_by(subjects.size, i => i)
  order.sort_with((a, b) => subjects[a] < subjects[b])
  sorted = order.map(i => subjects[i])
  prove is_permutation(sorted, subjects)
  prove sorted == subjects.sorted()

  chosen = choose_in_order(sorted)
  var ranks = List.filled(subjects.size, 0)
  for rank, i in order {
    invariant every earlier in 0..rank { ranks[order[earlier]] == earlier }

    ranks[i] = rank
  }

  prove every i in 0..subjects.size {
    order.has(i) and 0 <= ranks[i] < order.size and order[ranks[i]] == i
  }

  ranks.map(rank => chosen[rank])
}

// A subject gets the same name, whatever order the subjects were found in.
pub proof fn order_changes_no_name(a: [Subject], b: [Subject], i: Size, j: Size) {
  require is_permutation(a, b), a.all_distinct(subject => subject)
  require i < a.size, j < b.size, a[i] == b[j]

  claim if choose(a) returns first and choose(b) returns second { first[i] == second[j] }

  prove identical(a.sorted(), b.sorted())
  prove a.sorted().all_distinct(subject => subject)
}

fn choose_in_order(subjects: [Subject]) -> List<Text> {
  claim result.size == subjects.size
  claim every i in 0..result.size {
    every j in 0..i { result[i] != result[j] }
  }

  var register = Register { names: List.filled(subjects.size, none) }
  register.grant_uncontested(subjects.map(own_name))

  words = subjects.map(words_of)
  most_words = words.map(each => each.size).max() else 0
  for count in 1..=most_words {
    register.grant_uncontested(List.filled_by(words.size, i => {
      if register.names[i] is not none or words[i].size < count { return none }
      words[i].last_items(count).join("_")
    }))
  }

  // Words don't tell the rest apart, so they're numbered in the order of their addresses.
  var tries = Map<Text, Int>()
  for i in 0..subjects.size {
    word = words[i].last() else "schema"
    while register.names[i] is none {
      tries.increment(word)
      register.grant_if_free(i, if tries[word] == 1 { word } else { "{word}_{tries[word]}" })
    }
  }

  register.names.map(name => name else panic("each subject was numbered if it had no name"))
}

type Register { names: List<Text?>, owners: Map<Text, Int> = Map() }
  // A name has only one owner, so no two subjects can have it.
  claim every subject, name in @names {
    if name is some(given) { @owners.get(given) == subject }
  }

fn Register.grant_if_free(edit self, subject: Int, name: Str) {
  if @owners.has(name) { return }
  @owners[name] = subject
  @names[subject] = name
}

fn Register.grant_uncontested(edit self, wishes: [Text?]) {
  var demand = Map<Text, Int>()
  for wish in wishes {
    if wish is some(name) { demand.increment(name) }
  }

  for subject, wish in wishes {
    if wish is some(name) and demand[name] == 1 { @grant_if_free(subject, name) }
  }
}

// The root document's definitions get the first pick, so that they keep the names they have.
fn own_name(subject: Subject) -> Text? {
  if not subject.is_in_root_document { return none }
  ["$defs" | "definitions", name] = pointer.steps(subject.location.pointer) else return none
  name
}

const separators = ascii_set("/:")

// Returns the words of a subject's URI and pointer, ending with the one that describes it best.
fn words_of(subject: Subject) -> List<Text> {
  var words = List<Text>()
  for segment in subject.id.cut('?').0.split_in(separators) {
    stem = without_extension(segment)
    if not stem.is_empty() { words.push(stem.percent_decode() else stem) }
  }

  steps = pointer.steps(subject.pointer)
  for i, step in steps {
    if step is "$defs" | "definitions" | "properties" and i < steps.size - 1 { continue }

    // An index alone would say nothing, so `anyOf/1` is one word.
    if step.to_u64() is not none and words.pop() is some(list) {
      words.push("{list}_{step}")
    } else {
      words.push(step)
    }
  }

  words
}

fn without_extension(segment: Str) -> Str {
  segment.trim_suffix(".json").trim_suffix(".yaml").trim_suffix(".yml").trim_suffix(".schema")
}
