// Writes gathered definitions out as one schema, and records where each part came from.
import json { Tree }
import ./body { Body, Link, bare_size }
import ./catalog { Catalog }
import ./dialect { Dialect }
import ./gather { Definition }
import ./inlining { Budget, Outline, Plan }
import ./location { Location }
import ./names { Subject }
import ./pointer

pub type Bundle {
  pub readonly schema: Tree,
  // Where the root, each definition and each inlined copy came from, by its pointer in `schema`.
  pub readonly origins: Map<Text, Location>,
  // Pointers to the members that the bundler put at the top.
  added: List<Text>,
}

// Returns where the value at a JSON Pointer in the bundle was copied from. Returns none if there's
// no such value, or if it's the bundle's own `$schema`, id or list of definitions.
pub fn Bundle.origin_of(self, at: Str) -> Location? {
  if pointer.find(@schema, at) is none or @added.has(at) { return none }
  var copied = at
  while not @origins.has(copied) { copied = copied.cut_last('/').0 }
  @origins[copied].below(at[copied.size..])
}

// `definitions` have to be complete. `id` is what the bundle calls itself.
pub fn write(catalog: Catalog, definitions: [Definition], id: Text?, budget: Budget) -> Bundle {
  dialect = catalog.dialect

  // Names are chosen before inlining, so that they're the same under any budget.
  names = [""] + name_all(catalog, definitions[1..])
  homes = [""] + names[1..].map(name => pointer.child("/{dialect.definitions_keyword}", name))
  references = homes.map(home => pointer.to_reference(home))
  plan = inlining.plan(
    List.filled_by(definitions.size, i => Outline {
      links: definitions[i].links,
      extent: definitions[i].body.extent(references),
      reference_size: bare_size(references[i]),
      label_size: json.quote(names[i]).size + ":,".size,
      level: pointer.depth(homes[i]),
    }),
    budget,
  )

  writer = Writer { catalog, definitions, references, plan }
  var origins = Map<Text, Location>()
  root = writer.write(0, "", edit origins)
  var listed = List<(Str, Tree)>()
  for i in 1..definitions.size {
    if plan.referred_to.has(i) {
      listed.push((names[i], writer.write(i, homes[i], edit origins)))
    }
  }

  added: List<Text> = ["/$schema", "/{dialect.id_keyword()}", "/{dialect.definitions_keyword}"]
  Bundle { schema: assemble(dialect, id, root, listed), origins, added }
}

fn name_all(catalog: Catalog, definitions: [Definition]) -> List<Text> {
  first_addresses = catalog.first_addresses()
  names.choose(definitions.map(definition => {
    place = definition.place
    location = catalog.location(place)
    is_in_root_document = catalog.is_root_document(location.document)
    Subject {
      id: catalog.base(place),
      pointer: place.pointer,
      location,
      is_in_root_document,
      first_address: first_addresses[place.resource],
    }
  }))
}

type Writer {
  catalog: read Catalog,
  definitions: [Definition],
  references: [Text],
  plan: read Plan,
}
  claim @plan.ranks.size == @definitions.size
  claim every number, definition in @definitions {
    every link in definition.links { @plan.provides_for(link, number) }
  }

// Returns a definition as it's to appear at the pointer `at`.
fn Writer.write(self, number: Size, at: Str, edit origins: Map<Text, Location>) -> Tree {
  proved require number < @definitions.size
  claim terminates
  decreases (@plan.ranks[number], @definitions[number].body.weight() + 1)

  origins[at] = @catalog.location(@definitions[number].place)
  @write_part(number, @definitions[number].body, at, edit origins)
}

// `body` is a part of the definition `number`, and `at` is where the whole of that is to appear.
fn Writer.write_part(
  self,
  number: Size,
  body: Body,
  at: Str,
  edit origins: Map<Text, Location>,
) -> Tree {
  proved require number < @definitions.size
  proved require every link: Link {
    if body.has(link) { @plan.provides_for(link, number) }
  }

  decreases (@plan.ranks[number], body.weight())

  match body {
    :verbatim(tree) => tree
    // allow(deep-input): each call nests the bundle deeper, which the budget limits.
    :link(link) if @plan.replaces(link) => @write(link.target, at + link.at, edit origins)
    :link(link) if link.is_bare => json.from_members([("$ref", :text(@references[link.target]))])
    :link(link) => :text(@references[link.target])
    :list(items) => :list(items.map(item => @write_part(number, item, at, edit origins)))
    :object(members) => json.from_members(
      members.map(member => (member.name, @write_part(number, member.body, at, edit origins)))
    )
  }
}

fn assemble(dialect: Dialect, id: Text?, take root: Tree, take listed: List<(Str, Tree)>) -> Tree {
  :object(body) = root else return root

  // The dialect is always stated, since whoever gets the bundle may have another default.
  var members: List<(Str, Tree)> = [("$schema", :text(dialect.uri))]
  if id is some(uri) { members.push((dialect.id_keyword(), :text(uri))) }
  for i, keyword in body.names { members.push((keyword, body.values[i])) }
  if not listed.is_empty() {
    members.push((dialect.definitions_keyword, json.from_members(listed)))
  }

  json.from_members(members)
}
