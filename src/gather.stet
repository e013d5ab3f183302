// Follows references from the root, to find the definitions that it reaches and the documents that
// are still missing.
import json { Tree }
import ./address
import ./catalog { Catalog, Place }
import ./dialect
import ./location { Location }

// A `$ref` in a definition. `at` points to the schema that has it, and `target` is a definition's
// number. It's bare if that schema says nothing else.
pub data Link { at: Text, target: Size, is_bare: Bool }

// The root, or a schema that a reference leads to. It's never just an alias for another.
pub data Definition { place: Place, links: List<Link> = [] }

// A document that's needed, and one of the references to it.
pub data Request { address: Text, wanted_by: Location }

// If there are no requests, the definitions are complete, and the root is the first of them.
pub data Gathered { definitions: List<Definition>, requests: List<Request> }

pub fn gather(catalog: Catalog, root: Place) -> Gathered {
  var search = Search { catalog }, done = 0
  _ = search.number(root)
  while done < search.definitions.size {
    place = copy search.definitions[done].place
    var links = List<Link>()
    search.find_links(place, catalog.schema(place), "", edit links)
    search.definitions[done].links = links
    done += 1
  }

  requests = search.missing.map((address, wanted_by) => Request { address, wanted_by })
  Gathered {
    definitions: search.definitions,
    requests: requests.sorted_by(each => each.address[..]),
  }
}

type Search {
  catalog: read Catalog,
  definitions: List<Definition> = [],
  // The definition that each place stands for. It's none for an alias into a missing document.
  numbers: Map<Place, Size?> = Map(),
  missing: Map<Text, Location> = Map(),
}

fn Search.find_links(edit self, place: Place, schema: Tree, at: Str, edit links: List<Link>) {
  @check(place, schema)
  if @referent(place, schema) is some(referent) and @number(referent) is some(target) {
    links.push(Link { at, target, is_bare: @catalog.dialect.is_bare_reference(schema) })
  }

  for inner in @catalog.dialect.subschemas(schema) {
    if inner.is_definition { continue }

    // allow(may-not-terminate): each call is on a smaller part of the schema.
    @find_links(@catalog.below(place, inner.at), inner.schema, at + inner.at, edit links)
  }
}

// Returns the number of the definition at the end of any aliases, and adds it if it's new.
fn Search.number(edit self, start: Place) -> Size? {
  var aliases = Set<Place>(), place = copy start
  while not @numbers.has(place) {
    schema = @catalog.schema(place)
    if not @catalog.dialect.is_bare_reference(schema) {
      @numbers[place] = @definitions.size
      @definitions.push(Definition { place })
      break
    }

    @check(place, schema)
    if not aliases.add(place) { fail @catalog.refusal(place, :alias_loop) }
    if @referent(place, schema) is some(next) { place = next } else { @numbers[place] = none }
  }

  number = @numbers[place]
  for alias in aliases { @numbers[alias] = number }
  number
}

// Returns where a schema's `$ref` leads, or none if it has none or has to wait for a document.
fn Search.referent(edit self, place: Place, schema: Tree) -> Place? {
  value = try schema.get("$ref")
  written = value.as_text() else fail @catalog.refusal(place, :bad_uri(value.json()))
  target = address.resolve(@catalog.base(place), written)
    else fail @catalog.refusal(place, :bad_uri(written))

  found = @catalog.find(place, target)
  if found is none and not @missing.has(target.address) {
    @missing[target.address] = @catalog.location(place)
  }

  found
}

// Refuses a schema that couldn't be relied on to mean the same in a bundle.
fn Search.check(self, place: Place, schema: Tree) {
  @catalog.check_dialect(place, schema)

  // Its target depends on the borders between documents, which a bundle doesn't have.
  if schema.get("$dynamicRef") is not none or schema.get("$recursiveRef") is not none {
    fail @catalog.refusal(place, :dynamic_reference)
  }

  // Some tools follow `"properties": {"$ref": "…"}`. If it were copied as data, it would dangle.
  for keyword in dialect.named_schema_keywords {
    if schema.get(keyword)?.get("$ref") is some(:text(_)) {
      fail @catalog.refusal(@catalog.below(place, "/{keyword}"), :misplaced_reference)
    }
  }
}
