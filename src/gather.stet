// Follows references from the root, to find the definitions that it reaches and the documents that
// are still missing.
import json { Tree }
import ./address
import ./body { Body, Link, Member }
import ./catalog { Catalog, Place }
import ./dialect { Role }
import ./location { Location }
import ./meaning { is_movable, referent_of, schema_at, stands_for }
import ./pointer
import ./translation_spec
import ./uncounted
import ./unevaluated

// The root, or a schema that a reference leads to. It's never just an alias for another.
pub type Definition {
  pub readonly place: Place,
  pub readonly body: Body,
  pub readonly links: List<Link>,
  pub readonly renamed: List<Renamed>,
}
  claim every link: Link {
    if @body.has(link) { @links.has(link) }
  }

// A keyword that translation renamed. `at` points to it from the top of its definition's copy.
pub data Renamed { at: Text, origin: Location }

// A document that's needed, and one of the references to it.
pub data Request { address: Text, wanted_by: Location }

// If there are no requests, the definitions are complete, and the root is the first of them.
pub data Gathered { definitions: List<Definition>, requests: List<Request> }

pub spec fn Definition.is_read_from(self, catalog: Catalog) -> Bool {
  schema_at(catalog, @place) is some(schema)
    and @body.is_read_from(catalog, @place, :schema, schema)
}

// Each definition says what its source does, and each link has its target.
pub spec fn are_complete(definitions: [Definition], catalog: Catalog) -> Bool {
  definitions.size > 0 and every definition in definitions {
    definition.is_read_from(catalog) and every link in definition.links {
      link.target < definitions.size and definitions[link.target].place == link.target_place
    }
  }
}

spec fn are_numbered(links: [Link], places: [Place]) -> Bool {
  every link in links {
    link.target < places.size and places[link.target] == link.target_place
  }
}

pub fn gather(catalog: Catalog, root: Place) -> Gathered {
  from catalog

  claim if succeeds and result.requests.is_empty() {
    are_complete(result.definitions, catalog)
      and stands_for(catalog, root, result.definitions[0].place)
  }

  var search = Search { catalog }, definitions = List<Definition>()
  _ = search.number(root)
  while definitions.size < search.places.size {
    invariant if search.missing.is_empty() {
      search.places.size > 0 and stands_for(catalog, root, search.places[0])
    }

    invariant every number, definition in definitions {
      definition.place == search.places[number] and are_numbered(definition.links, search.places)
    }

    invariant if search.missing.is_empty() {
      every definition in definitions { definition.is_read_from(catalog) }
    }

    place = copy search.places[definitions.size]
    var links = List<Link>()
    body = search.read(place, :schema, catalog.schema(place), "", edit links)
    definitions.push(Definition { place, body, links, renamed: replace(edit search.renamed, []) })
  }

  unevaluated.check(catalog, search.at_risk)
  requests = search.missing.map((address, wanted_by) => Request { address, wanted_by })
  Gathered { definitions, requests: requests.sorted_by(each => each.address[..]) }
}

type Search {
  catalog: read Catalog,
  // Where each definition is, by its number.
  places: List<Place> = [],
  // The definition that each place stands for. It's none for an alias into a missing document.
  numbers: Map<Place, Size?> = Map(),
  missing: Map<Text, Location> = Map(),
  // Those of the definition that's being read.
  renamed: List<Renamed> = [],
  // The schemas whose `unevaluatedItems` mustn't see a `contains`.
  at_risk: List<Place> = [],
}

// Each place that has a number stands for the definition with that number.
spec fn Search.is_sound(self) -> Bool {
  every place: Place {
    if @numbers.get(place) is some(number) { @is_number_of(place, number) }
  }
}

spec fn Search.is_number_of(self, place: Place, found: Size?) -> Bool {
  number = found else return not @missing.is_empty()
  number < @places.size and stands_for(@catalog, place, @places[number])
}

// A search only ever adds to what it has found.
spec fn Search.follows(self, earlier: Search) -> Bool {
  @is_sound()
    and identical(@catalog, earlier.catalog)
    and earlier.places.is_prefix_of(@places)
    and @missing.size >= earlier.missing.size
}

// Returns the body of the value at a place, and adds its links to `links`. `at` points to it from
// the top of its definition's copy.
fn Search.read(
  edit self,
  place: Place,
  role: Role,
  value: Tree,
  at: Str,
  edit links: List<Link>,
) -> Body {
  from value
  decreases (value.weight(), 1)
  proved require @is_sound() and are_numbered(links, @places)

  claim if succeeds { @follows(old self) and are_numbered(links, @places) }
  claim if succeeds and @missing.is_empty() { result.is_read_from(@catalog, place, role, value) }
  claim every link: Link {
    if succeeds and (result.has(link) or (old links).has(link)) { links.has(link) }
  }

  match value {
    :list(items) if role is :schemas => {
      var bodies = List<Body>()
      for index, item in items {
        step = pointer.to_item(index)
        bodies.push(@read(@catalog.below(place, step), :schema, item, at + step, edit links))
      }

      :list(bodies)
    }
    :object(_) if role is :named_schemas(_) =>
      :object(@read_members(place, role, value, at, edit links))
    :object(_) if role is :schema | :schemas => {
      @check(place, value)
      translation = @catalog.translation(place)
      if unevaluated.is_at_risk(translation, value) { @at_risk.push(place) }
      if translation.is_bare_reference(value) { return @link(place, value, at, true, edit links) }

      :object(@read_members(place, role, value, at, edit links))
    }
    else => :verbatim(value)
  }
}

fn Search.read_members(
  edit self,
  place: Place,
  role: Role,
  value: Tree,
  at: Str,
  edit links: List<Link>,
) -> List<Member> {
  from value
  decreases (value.weight(), 0)
  proved require @is_sound() and are_numbered(links, @places)

  claim if succeeds { @follows(old self) and are_numbered(links, @places) }
  claim if succeeds and @missing.is_empty() {
    every member in result { member.is_read_from(@catalog, place, role, value) }
  }

  claim if succeeds { result.all_distinct(member => member.name) }
  claim if succeeds and value is :object(_) {
    every name: Text {
      translation_spec.source_of(@catalog.translation(place), role, value, name) is none
        or any member in result { member.name == name }
    }
  }

  claim every link: Link {
    if succeeds and (result.any(member => member.body.has(link)) or (old links).has(link)) {
      links.has(link)
    }
  }

  :object(fields) = value else return []
  all_kept = @catalog.translation(place).members(role, value)
  var members = List<Member>()
  members.reserve(all_kept.size)
  for done, kept in all_kept {
    invariant members.size == done and every i in 0..done { members[i].name == all_kept[i].name }

    written = fields.names[kept.index]
    inner = fields.values[kept.index]
    is_renamed = kept.name != written
    if is_renamed {
      origin = @catalog.location(place).below(pointer.child("", written))
      @renamed.push(Renamed { at: pointer.child(at, kept.name), origin })
    }

    body = match kept.role {
      :reference => @link(place, value, at, false, edit links)
      :schema | :schemas | :named_schemas(_) => {
        step = pointer.child("", written)
        inner_at = if is_renamed { pointer.child(at, kept.name) } else { at + step }
        @read(@catalog.below(place, step), kept.role, inner, inner_at, edit links)
      }
      else => Body.verbatim(inner)
    }

    members.push(Member { name: kept.name, body })
  }

  members
}

// Follows a schema's `$ref`. If that has to wait for a document, the body is never written.
fn Search.link(
  edit self,
  place: Place,
  schema: Tree,
  at: Str,
  is_bare: Bool,
  edit links: List<Link>,
) -> Body {
  from schema
  proved require schema.member_named("$ref") is not none
  proved require @is_sound() and are_numbered(links, @places)

  claim if succeeds { @follows(old self) and are_numbered(links, @places) }
  claim if succeeds and @missing.is_empty() {
    result is :link(link) and link.is_bare == is_bare and link.is_read_from(@catalog, place, schema)
  }

  referent = @referent(place, schema) else return :verbatim(schema)
  target = @number(referent) else return :verbatim(schema)
  link = Link { at, target, is_bare, target_place: proof_only(@places[target]) }
  links.push(link)
  :link(link)
}

// Returns the number of the definition at the end of any aliases, and adds it if it's new.
fn Search.number(edit self, start: Place) -> Size? {
  proved require @is_sound()

  claim if succeeds { @follows(old self) and @is_number_of(start, result) }
  claim if succeeds { @places.size <= old @places.size + 1 }

  var aliases = Set<Place>(), place = copy start
  while not @numbers.has(place) {
    invariant @follows(old self) and @places.size == old @places.size
    invariant place == start or aliases.has(start)
    invariant every alias: Place {
      every end: Place {
        if aliases.has(alias) and stands_for(@catalog, place, end) {
          stands_for(@catalog, alias, end)
        }
      }
    }

    schema = @catalog.schema(place)
    if not @catalog.translation(place).is_bare_reference(schema) {
      proof meaning.stands_for_itself(@catalog, place)
      @numbers[place] = @places.size
      @places.push(place)
      break
    }

    @check(place, schema)
    if not aliases.add(place) { fail @catalog.refusal(place, :alias_loop) }
    if @referent(place, schema) is some(next) {
      proof meaning.alias_stands_for_the_same(@catalog, place, next)
      place = next
    } else {
      @numbers[place] = none
    }
  }

  number = @numbers[place]
  for alias in aliases {
    invariant @is_sound()

    @numbers[alias] = number
  }

  number
}

// Returns where a schema's `$ref` leads, or none if it has none or has to wait for a document.
fn Search.referent(edit self, place: Place, schema: Tree) -> Place? {
  claim identical(self, Search { ..old self, missing: @missing })
    and @missing.size >= old @missing.size
  claim if succeeds { result == referent_of(@catalog, place, schema) }
  claim if succeeds and result is none {
    schema.member_named("$ref") is none or not @missing.is_empty()
  }

  value = try schema.get("$ref")
  written = value.as_text() else fail @catalog.refusal(place, :bad_uri(value.json()))
  target = address.resolve(@catalog.base(place), written)
    else fail @catalog.refusal(place, :bad_uri(written))

  uncounted.check(@catalog, place, written, target)
  found = @catalog.find(place, target)
  if found is none and not @missing.has(target.address) {
    @missing[target.address] = @catalog.location(place)
  }

  found
}

// Refuses a schema that couldn't be relied on to mean the same in a bundle.
fn Search.check(self, place: Place, schema: Tree) {
  claim if succeeds { is_movable(@catalog, place, schema) }

  @catalog.check_dialect(place, schema)

  :object(fields) = schema else return
  translation = @catalog.translation(place)
  for i, keyword in fields.names {
    if translation.drops(schema, keyword) { continue }

    // Its target depends on the borders between documents, which a bundle doesn't have.
    if keyword is "$dynamicRef" | "$recursiveRef" {
      fail @catalog.refusal(place, :dynamic_reference)
    }

    // Some tools follow `"properties": {"$ref": "…"}`. If it were copied as data, it would dangle.
    if fields.values[i].get("$ref") is some(:text(_))
        and dialect.named_schema_keywords.has(keyword) {
      fail @catalog.refusal(@catalog.below(place, "/{keyword}"), :misplaced_reference)
    }
  }

  // A listed keyword that's still there can affect a verdict. Both of its names count.
  if @catalog.listed.is_empty() { return }
  for kept in translation.members(:schema, schema) {
    @catalog.check_unlisted(place, fields.names[kept.index])
    @catalog.check_unlisted(place, kept.name)
  }
}
