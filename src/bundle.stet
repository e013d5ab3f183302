// Writes gathered definitions out as one schema, and records where each part came from.
//
// The bundle's *defs* are its `$defs`, or in older drafts its `definitions`.
part proofs/bundle

import json { Tree }
import ./body { Body, Link, Member, bare_size }
import ./catalog { Catalog, Place }
import ./dialect { Dialect, Role }
import ./gather { Definition }
import ./inlining { Budget, Outline, Plan }
import ./location { Location }
import ./meaning
import ./names { Subject }
import ./pointer
import ./promise { Source, Sources, definition_in, is_added, names_definition }
import ./translation_spec

pub type Bundle {
  pub readonly schema: Tree,
  // Where the root, each definition, each inlined copy and each renamed keyword came from, by its
  // pointer in `schema`.
  pub readonly origins: Map<Text, Location>,
  // Pointers to the members that the bundler put at the top.
  added: List<Text>,
}

// Returns where the value at a JSON Pointer in the bundle was copied from. Returns none if there's
// no such value, or if it's the bundle's own `$schema`, id or defs.
pub fn Bundle.origin_of(self, at: Str) -> Location? {
  if pointer.find(@schema, at) is none or @added.has(at) { return none }

  // `find` accepts a `~` that isn't escaped, and `origins` has only the proper spelling.
  proper = pointer.steps(at).map(step => pointer.child("", step)).join("")
  var copied = proper[..]
  while not @origins.has(copied) { copied = copied.cut_last('/').0 }
  @origins[copied].below(proper[copied.size..])
}

// `definitions` have to be complete. `id` is what the bundle calls itself.
pub fn write(catalog: Catalog, definitions: [Definition], id: Text?, budget: Budget) -> Bundle {
  proved require gather.are_complete(definitions, catalog)

  claim every root: Place {
    if meaning.stands_for(catalog, root, definitions[0].place) {
      promise.is_faithful(result.schema, catalog, root)
    }
  }

  claim if id is none {
    result.schema.member_named(catalog.dialect.id_keyword()) is none
  }

  dialect = catalog.dialect

  // Names are chosen before inlining, so that they're the same under any budget.
  layout = lay_out(catalog, definitions)
  plan = inlining.plan(measure(definitions, layout), empty_defs_size(dialect), budget)

  spec sources = sources_of(catalog, definitions, layout.names, plan.referred_to)
  writer = Writer {
    catalog,
    definitions,
    references: layout.references,
    plan,
    sources: proof_only(sources),
  }

  var origins = Map<Text, Location>()
  top = writer.write(0, "", edit origins)
  defs = writer.write_defs(layout, edit origins)

  proof copy_has_nothing_added(sources, definitions[0].place, top)
  schema = assemble(dialect, id, top, defs)
  prove sources.explain(schema, top)

  added: List<Text> = ["/$schema", "/{dialect.id_keyword()}", "/{dialect.definitions_keyword}"]
  Bundle { schema, origins, added }
}

// Where each definition goes if it isn't inlined. The first is the root, which has no name.
data Layout { names: List<Text>, pointers: List<Text>, references: List<Text> }

fn lay_out(catalog: Catalog, definitions: [Definition]) -> Layout {
  proved require definitions.size > 0

  claim result.names.size == result.pointers.size == result.references.size == definitions.size
  claim are_distinct(result.names)
  claim result.references[0] == "#"
  claim every i in 1..definitions.size {
    names_definition(result.references[i], catalog.dialect, result.names[i])
  } by {
    pointer.name_reads_back(result.names[i])
  }

  names = [""] + name_all(catalog, definitions[1..])
  keyword = catalog.dialect.definitions_keyword
  pointers = [""] + names[1..].map(name => pointer.child("/{keyword}", name))
  references = pointers.map(at => pointer.to_reference(at))
  Layout { names, pointers, references }
}

fn name_all(catalog: Catalog, definitions: [Definition]) -> List<Text> {
  first_homes = catalog.first_homes()
  names.choose(definitions.map(definition => {
    place = definition.place
    location = catalog.location(place)
    is_in_root_document = catalog.is_root_document(location.document)
    Subject {
      id: catalog.base(place),
      pointer: place.pointer,
      location,
      is_in_root_document,
      first_home: first_homes[place.resource],
    }
  }))
}

fn measure(definitions: [Definition], layout: Layout) -> List<Outline> {
  List.filled_by(definitions.size, i => Outline {
    links: definitions[i].links,
    extent: definitions[i].body.extent(layout.references),
    reference_size: bare_size(layout.references[i]),
    label_size: json.quote(layout.names[i]).size + ":,".size,
    level: pointer.depth(layout.pointers[i]),
  })
}

// Returns the bytes that the defs take beyond those of their entries. The comma before them is
// counted with their last entry, which has none of its own.
fn empty_defs_size(dialect: Dialect) -> Size {
  json.quote(dialect.definitions_keyword).size + ":\{}".size
}

type Writer {
  catalog: read Catalog,
  definitions: [Definition],
  references: [Text],
  plan: read Plan,
  sources: ProofOnly<Sources>,
}
  claim gather.are_complete(@definitions, @sources.catalog)
  claim @references.size == @definitions.size and every number, definition in @definitions {
    if @plan.referred_to.has(number) {
      @sources.is_reference_to(definition.place, @references[number])
    }
  }
  claim @plan.ranks.size == @definitions.size
  claim every number, definition in @definitions {
    every link in definition.links { @plan.provides_for(link, number) }
  }

// Returns an object with each definition that's still referred to, under its name.
fn Writer.write_defs(self, layout: Layout, edit origins: Map<Text, Location>) -> Tree {
  proved require layout.names.size == @definitions.size and are_distinct(layout.names)
  claim @has_written(result, layout.names, @definitions.size)

  var defs = json.from_members([])
  for i in 1..@definitions.size {
    invariant defs is :object(_) and @has_written(defs, layout.names, i)

    if @plan.referred_to.has(i) {
      _ = defs.put(layout.names[i], @write(i, layout.pointers[i], edit origins))
    }
  }

  defs
}

// Returns a definition as it's to appear at the pointer `at`.
fn Writer.write(self, number: Size, at: Str, edit origins: Map<Text, Location>) -> Tree {
  proved require number < @definitions.size
  claim @sources.is_copy_of(@definitions[number].place, result)
  claim terminates
  decreases (@plan.ranks[number], @definitions[number].body.weight() + 1)

  origins[at] = @catalog.location(@definitions[number].place)

  // These go first, since a renamed keyword's value may be inlined, and so come from elsewhere.
  for renamed in @definitions[number].renamed { origins[at + renamed.at] = renamed.origin }
  @write_part(number, @definitions[number].body, at, edit origins)
}

// `body` is a part of the definition `number`, and `at` is where the whole of that is to appear.
fn Writer.write_part(
  self,
  number: Size,
  body: Body,
  at: Str,
  edit origins: Map<Text, Location>,
) -> Tree {
  proved require number < @definitions.size
  proved require every link: Link {
    if body.has(link) { @definitions[number].links.has(link) }
  }

  decreases (@plan.ranks[number], body.weight())

  claim is_written_from(result, body, @sources)

  tree: Tree = match body {
    :verbatim(value) => value
    // allow(deep-input): each call nests the bundle deeper, which the budget limits.
    :link(link) if @plan.replaces(link) => @write(link.target, at + link.at, edit origins)
    :link(link) if link.is_bare => json.from_members([("$ref", :text(@references[link.target]))])
    :link(link) => :text(@references[link.target])
    :list(bodies) => {
      var items = List<Tree>()
      for index, item in bodies {
        invariant items.size == index
          and every i in 0..index { is_written_from(items[i], bodies[i], @sources) }

        items.push(@write_part(number, item, at, edit origins))
      }

      :list(items)
    }
    :object(members) => {
      var pairs = List<(Str, Tree)>()
      for index, member in members {
        invariant pairs.size == index and every i in 0..index {
          pairs[i].0 == members[i].name and is_written_from(pairs[i].1, members[i].body, @sources)
        }

        pairs.push((member.name, @write_part(number, member.body, at, edit origins)))
      }

      json.from_members(pairs)
    }
  }

  proof built_is_written(tree, body, @sources)
  tree
}

fn assemble(dialect: Dialect, id: Text?, top: Tree, take defs: Tree) -> Tree {
  proved require every name: Text {
    if is_added(dialect, name) { top.member_named(name) is none }
  }

  claim if top is :object(_) {
    result.member_named("$schema") is some(:text(uri)) and uri == dialect.uri and every name: Text {
      (is_added(dialect, name) or result.member_named(name) == top.member_named(name))
        and definition_in(result, dialect, name) == (old defs).member_named(name)
    }
  } else {
    result == top
  }

  claim if id is none { result.member_named(dialect.id_keyword()) is none }

  :object(fields) = top else return top

  // The dialect is always stated, since whoever gets the bundle may have another default.
  var schema = json.from_members([("$schema", :text(dialect.uri))])
  if id is some(uri) { _ = schema.put(dialect.id_keyword(), :text(uri)) }
  spec headers = schema
  for i, keyword in fields.names {
    invariant schema is :object(_) and every name: Text {
      schema.member_named(name)
        == if fields.names[..i].has(name) {
          top.member_named(name)
        } else {
          headers.member_named(name)
        }
    }

    _ = schema.put(keyword, fields.values[i])
  }

  if defs != json.from_members([]) { _ = schema.put(dialect.definitions_keyword, defs) }
  schema
}
