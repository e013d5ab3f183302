# bundler
Gathers a JSON Schema that's spread over many documents into one self-contained schema. It asks you
for each document that the root leads to, copies only the definitions that are reached, settles
name clashes, inlines small definitions, and maps every part back to its source. It reads no files
and calls no servers. It takes drafts 4, 6, 7, 2019-09 and 2020-12, and translates schemas that are
older than the bundle. It can leave out keywords that aren't meant for outsiders.

## Using it
Add this folder to your project with `stet add DIR schemas/bundler`.

```stet
import json { Tree }
import schemas/bundler { Bundler }

// Yours would read a file or call a server. Any format that gives a Tree will do.
fn load(address: Str) -> Tree? {
  json.parse(match address {
    "https://example.com/order.json" => `{"properties": {"total": {"$ref": "money.json"}}}`
    "https://example.com/money.json" => `{"type": "integer", "$comment": "Cents", "x-team": "pay"}`
    else => return none
  }).tree()
}

fn main() {
  root = "https://example.com/order.json"
  first = load(root) else panic("there's no root")
  var gatherer = Bundler.new(root, first, leave_out: ["$comment", "x-*"])
  loop {
    // A request that can't be loaded may be for an id, which another document will bring.
    var supplied = 0
    for request in gatherer.needs() {
      document = load(request.address) else continue
      gatherer.supply(request.address, document)
      supplied += 1
    }

    if supplied == 0 { break }
  }

  // This fails if a document is still missing, and says what refers to it.
  bundle = gatherer.bundle()
  Console.print(bundle.schema.json())
  if bundle.origin_of("/properties/total/type") is some(origin) { Console.print("{origin}") }
}
```
```
{"$schema":"https://json-schema.org/draft/2020-12/schema","properties":{"total":{"type":"integer"}}}
https://example.com/money.json#/type
```

A schema can name any address, so if you don't trust it, limit what `load` will fetch.
demo/main.stet does that for a folder of files:

    stet build demo/main.stet -o tmp/demo
    tmp/demo demo/schemas order.json

A third argument, such as `draft2020`, names the bundle's draft.

Limit an untrusted schema's time and memory too, as `tasks.isolated` does. The budget only covers
inlining, and each reference into the middle of a schema gets its own copy of that part.

| Call | What it does |
|-|-|
| `Bundler.new(root, document, default_dialect, bundle_dialect, leave_out)` | Starts from an absolute URI, such as `file:///a/order.json`. A fragment picks one schema in the document. If that declares no `$schema`, it's read as `default_dialect`, which is `:draft2020` unless you pass another. The bundle is in that document's draft, unless you pass `bundle_dialect`. `leave_out` lists keywords that the bundle mustn't have, and is empty unless you pass it. |
| `needs()` | Lists the documents to supply next, each with a place that refers to it. It searches from the root each time, so supply all that you can before you ask again. |
| `supply(uri, document, default_dialect)` | Adds a document, asked for or not. References can then name it by its address or by any `$id` in it. If it declares no `$schema`, it's read as `default_dialect` if you pass that, or else in the root document's draft. |
| `bundle(budget)` | Returns the `schema`, and its `origins`: the source of the root, each definition, each inlined copy and each renamed keyword, by JSON Pointer. |
| `bundle.origin_of(pointer)` | Returns the document and pointer that any value in the bundle was copied from. |

Each of the first four can fail with a `Refusal`, which has a place and a reason, and prints as a
sentence. Besides broken references, it refuses what might change its meaning in a bundle:
`$dynamicRef` and `$recursiveRef`, a schema that's newer than the bundle, a custom `$schema`, a URI
that two different schemas claim, a reference that depends on ids under an unknown keyword, and a
listed keyword that the bundle can't do without.

**Drafts.** A schema is in the draft of the nearest `$schema` at or above it, or else in its
document's. If that's older than the bundle's, it's translated:

| From | Into | What changes |
|-|-|-|
| 4 | 6 or later | `"exclusiveMinimum": true` takes over the number of `minimum`, and any other `exclusiveMinimum` is left out. The maximum works alike. |
| 4 to 7 | 2019-09 or later | `dependencies` splits into `dependentRequired` and `dependentSchemas`. |
| Any | 2020-12 | A list under `items` becomes `prefixItems`, and its `additionalItems` becomes `items`. Any other `additionalItems` is left out. |
| Any | Any later one | A keyword that its own draft ignores is left out if the bundle's would let it affect a verdict or a reference, or wouldn't allow its value. Examples are `const` in draft 4, and `maxLength` beside a `$ref` in draft 7. One that only drafts later than the bundle's have stays, whatever its value. The root's id loses its fragment. |

Pointers in references and refusals, and the names of definitions, go by the sources as written.
`unevaluatedProperties` and `unevaluatedItems` see an older schema as it's translated. A 2019-09
`unevaluatedItems` is refused if, in 2020-12, it would start to see a `contains` on the same array.

A bundle's verdicts can still differ from its sources' in these ways:
- Drafts and validators differ on whether `format` and the content keywords are checked, and on
  whether 1.0 is an integer. Nothing is translated or refused over those. If you list `format` or a
  content keyword, it goes, even though your validator may have checked it.
- Every draft's keywords are searched for references and ids in each draft, unless they're
  left out. A strict validator may read ids there differently. In draft 7 it ignores an id
  under `$defs`, so it can send a relative reference there to another document than the bundle does.

**Leaving keywords out.** An entry of `leave_out` matches a keyword exactly, case included. One that
ends in `*` matches every keyword that begins with the rest of it. A keyword that matches goes, with
its value, from every schema in the bundle. What only it leads to is neither asked for nor copied, a
schema that's left with only its `$ref` is an alias, and the budget measures what's written. Names
of properties and definitions stay, and data, such as the value of `default` or of an unknown
keyword, is copied whole. Sources that differ only in a listed keyword are still different schemas.

You get the refusal `needed_keyword` if the list matches:
- a keyword that can affect a verdict, such as `type` or `$ref`, in a schema that's reached. If
  translation renames it, both names count. One that its own draft ignores just goes.
- the bundle's own `$schema`, or its `$defs` or `definitions` if it has any. So list `$comment`, and
  not `$*`. The bundle's id just goes.

**Names.** A definition is named after the last step of its pointer, or else its file. The root
document's definitions keep their names. Others that clash take on as much of their addresses as
tells them apart, as in `billing_Address` and `shipping_Address`, and are numbered as a last resort.

**Order.** The same documents give the same bundle, or the same refusal, in any order. But an `$id`
stands for a document that you haven't supplied. If `a` has the id `b`, then once you supply `a`, `b`
is no longer needed, and a different schema at that address goes unnoticed. Supplying all that you
can of `needs()` before you ask again, as above, gives one outcome in every order. Below the top of a
document, an id with a fragment, such as `b#c`, only stands for the anchors in `b`. A reference from
outside it to `b`, or to a pointer in `b`, still asks for `b`.

**Inlining.** A definition replaces each `$ref` to it that has no other keywords beside it, if it
isn't recursive and it fits the `Budget`. Sizes are in bytes of translated JSON with no whitespace.
If the bundle that you'd get with no limit on growth is within `max_growth`, you get that bundle.
Otherwise the definitions take turns, starting with those that others are built from, and each is
inlined if it fits in what's left. That choice isn't always the best one, since a definition that's
passed over isn't tried again when a later one saves bytes.

| Field | Default | Limits |
|-|-|-|
| `max_size` | 256 | The size of a definition that's inlined. `Budget { max_size: 0 }` turns inlining off. |
| `max_growth` | 4096 | How much larger the bundle may be than with no inlining. |
| `max_depth` | 100 | The levels of nesting that inlining may lead to. |

## What's proved
These hold for every call that returns. That a valid schema is accepted, and that nothing panics, is
only tested.

- **Every reference in the bundle resolves inside it.** It points to the top or to a definition
  that's there. No anchor, dynamic reference or id below the top is left to send it elsewhere.
- **The bundle is a faithful copy of the root.** Each schema in it has its source's keywords and
  data, apart from ids, anchors, `$schema`, definitions, what you listed and the changes in the
  table of drafts. None comes from a newer draft. Each reference leads to a copy of what it led to
  before, or is replaced by that copy if it has no other keywords left.
- **No schema in the bundle has a keyword that you listed.**
- **Your list never takes away a keyword that can affect a verdict in its own draft.** That a list is
  refused only as described above is only tested.
- **A keyword that's copied takes effect in the bundle's draft just if it did in its own.** The
  exception is an invalid `dependencies` that isn't an object.
- **Translation never leaves out a keyword over its value if only drafts later than the bundle's
  have it.**
- **Inlining comes to an end,** even if definitions are recursive.
- **What's chosen for inlining keeps to all three limits of the budget.** That sizes and depths are
  measured rightly, and that you get the unlimited bundle if it fits, are only tested.
- **No two definitions get the same name, and the order in which they're found changes no name.**
  That every order of supply finds the same definitions, in the same places, is only tested.
- **If two different schemas claim one address or id, a reference to it never just picks one,**
  whichever came first. The exception is a reference from inside one of them, which means that one.
  Only the documents that you've supplied count. That a repeated anchor is refused is only tested,
  and so is which ids claim a whole document.
- **A call of `supply` that fails changes nothing.** But it doesn't catch every fault. A document
  that `needs()` or `bundle()` refuses later stays in the Bundler, and can't be replaced.

These rules share three gaps:
- **Data isn't covered.** A "schema" is the top, a definition, or what's under a keyword that holds
  subschemas in any of the drafts. Other values, such as those of `default` and of unknown keywords,
  are copied whole. So a `$ref` there may lead nowhere, and a listed keyword there stays.
- **Verdicts are only tested.** The proofs go by a list of the keywords that take effect in each
  draft, and not by what a validator does. `format` and the content keywords aren't on that list,
  though your validator may check them.
- **Reading the sources is only tested.** The proofs trust the code that keeps the documents, finds
  their ids, tells copies from different schemas, and says what a reference names and which draft
  that's in. They also trust the choice of the bundle's root, draft and id, and the code that says
  which values a draft allows, and so which ignored keywords are left out. The map and the refusal
  of `unevaluatedItems` are only tested too.

The first three are the claims on `Bundler.bundle`. src/promise.stet, src/meaning.stet,
src/drafts.stet and src/listing.stet define their terms, with lists of keywords of their own.

## What's only tested
- On random documents, against the graphs that they were written from: each reference leads where it
  did, only what's reached is asked for or copied, no recursive definition is inlined, the written
  JSON keeps to the budget, the map is right, the order of supply changes nothing, and the order of
  members changes nothing else. They cover all five drafts, alone and mixed, every keyword that
  holds a subschema, roots inside a document, and references by address, id, pointer and anchor.
- On the same documents, a list gives the bundle and the map that deleting its keywords from the
  sources would, or a refusal if one of them takes effect.
- On the same documents, the bundle with no limit on growth is given just if it's within the limit.
- On random documents whose ids collide, the order of supply matters only as described under Order.
- Each kind of id, at the top and below it, claims what it should. A change to any kind of member
  makes a different document. A reference below up to three ids under an unknown keyword is refused
  just if counting some of them would change where it leads.
- Python's jsonschema gives the same verdicts for a bundle as for its sources, in all five drafts,
  with and without ids and anchors. That test is skipped where it isn't installed.
- It does so too for each older draft translated into each newer one, and finds each such bundle
  valid in its draft, whatever valid sources put under the keywords that they ignore. A source only
  counts as valid if all that its references point to is too. It can't judge an unevaluated keyword
  that looks into another draft, so only examples cover those.
- 20,000 documents that are asked for together, 100,000 definitions and 10,000 levels of nesting
  each take under two seconds, or about three with an id at every level. 1,000 documents that are
  asked for one after another take under two as well. The time grows with the square of that chain's
  length, and of the depth of nesting. Each keyword is compared with every entry of `leave_out`, and
  those 100,000 definitions are also timed with 100.
