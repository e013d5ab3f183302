# Notes

## Open questions about the spec
None.

## Rules that must always hold
1. Every reference in my bundle resolves inside it.
2. My bundle accepts and rejects just what the original documents did, each in its own draft. If that can't be promised, I get a refusal that says where.
3. A recursive definition is never inlined, and inlining never goes over my budget.
4. No two definitions get the same name, and the order in which I supply documents doesn't change any name.
5. I'm asked only for documents that the root leads to, and only what it leads to is copied. A keyword that translation or my list leaves out leads nowhere.
6. The map takes each part of the bundle back to the place that it was copied from, which is really in its source, even if the part was renamed or moved.
7. The same documents give the same bundle or the same refusal, in any order. Two orders of answering my requests give the same schema, as JSON compares them, unless their documents, taken together, are refused because two different schemas claim one URI.
8. If each source is valid in its own draft, translation puts nothing in my bundle that its draft doesn't allow.
9. No schema in my bundle has a keyword that I listed.
10. With an empty list, every answer is the same as with no list.

## Other rules
- The schemas are JSON Schema, in drafts 4, 6, 7, 2019-09 and 2020-12.
- The bundle's draft is the root document's, unless the caller names another. The bundle always declares it, unless it's just `true` or `false`.
- A schema's own draft is that of the nearest `$schema` at or above it, or else the one that its document was supplied as, or else the root document's. Its ids and references are read in that draft.
- A reached schema that's older than the bundle is translated. One that's newer is refused at its own place, but a pointer may pass through it to an older one. Custom dialects and dynamic references are refused. So is a pointer through another draft's `$schema` that stands among names, as directly under `properties`.
- Translation respells draft 4's exclusive bounds, `dependencies` and lists of `items`. It leaves out a keyword that its own draft ignores, if the bundle's would let it affect a verdict or a reference, or wouldn't allow its value. A value that holds schemas is judged as it would be translated. Any value is allowed if only drafts later than the bundle's have the keyword.
- A number under draft 4's `exclusiveMinimum` means nothing in that draft, so translation leaves it out, and `minimum` stays. The maximum works alike.
- A `$dynamicRef` in a draft that doesn't have it is left out if the bundle's draft would follow it, or if it's listed. Otherwise it's refused. `$recursiveRef` works alike.
- Ids and anchors don't count in a left-out keyword that the schema's own draft ignores, so draft 7's `$anchor` names nothing in a 2020-12 bundle. They do count where its own draft reads them, as under an `additionalItems` that has no list. They also do under `$defs` and `definitions`, even beside a `$ref`.
- A reached schema is refused if it has a listed keyword that can affect a verdict, such as `type` or `$ref`. That goes by the keyword and not by its value or its schema's place, so `"minLength": 0` is refused too. Where its own draft ignores it, or translation leaves it out anyway, it just goes.
- If the list matches a keyword that the bundler writes, as `$*` does, the bundle's id just goes. `$schema` is refused at the root, since a bundle without it could be read in another draft. So is the bundle's `$defs` or `definitions`, if a definition is left after inlining.
- The list goes by a keyword's name both before translation and after. A list under draft 7's `items` is refused in a 2020-12 bundle if `items` or `prefixItems` is listed, and a draft 4 root's id goes if `id` or the bundle's `$id` is.
- A listed keyword counts as one that translation left out. So ids under a listed `contentSchema` count in 2020-12, and don't in draft 7. The list never makes an id count that otherwise wouldn't.
- The list plays no part in whether two sources are the same schema. Rule 7 makes one exception: if it hides an `$anchor` that just one copy also has in its id's fragment, they answer to different names, and so differ.
- A 2019-09 `unevaluatedItems` is refused in a 2020-12 bundle if it would see a `contains`: beside it, or through `$ref`, `allOf`, `anyOf`, `oneOf`, `if`, or the `then` or `else` of an `if`.
- Nothing is translated or refused over `format`, the content keywords, or whether 1.0 is an integer.
- The bundle keeps the root document's id, unless a fragment picked the root. A translated root's id loses its fragment, and goes if that was all of it. It's kept even beside a `$ref`, where drafts 4 to 7 ignore it. Every other id and anchor is dropped.
- An alias is a schema that's only a `$ref`, once it's translated, or a second name given by an id or an anchor. Both are followed.
- An id stands for a document that isn't supplied. If `a` has the id `b`, supplying `a` ends the request for `b`.
- Below the top of a document, an id such as `t#a`, whose fragment isn't empty, is no claim to `t` or to a pointer in `t`, so a reference to either asks for `t`. References inside that subschema still take their base from it, so there `t` and `#` mean the subschema. A reference to an anchor in `t` still goes by the id, and is refused if a different `t` is supplied too.
- Limiting what a hostile schema can cost is the caller's job. The budget only covers inlining, and measures the translated JSON.
- Aliases don't appear in the bundle. A root that's an alias is replaced by its target, and a loop of aliases is refused.
- A `$ref` inside `const`, `enum`, `default`, `examples` or an unknown keyword is data, and is copied as it is. A reference may still point into such a value, and then that part is copied as a schema, but ids and anchors in it don't count. Some validators do count them, so a reference there is refused if an id above it, or any number of them together, could send it elsewhere. For `#`, that includes an id that repeats its parent's URI. A reference with a URI goes by that URI alone, so under such an id `b`, a reference to `b` asks for `b`. The same goes for a reference into an ignored keyword that's left out.
- Keywords of any of the five drafts are searched for references and ids in all of them, unless they're left out. So are the keywords beside a `$ref` in drafts 4 to 7, where validators should ignore them. An id beside a `$ref` doesn't count in those drafts.
- A reference to the middle of a schema gets its own copy of that part, and the original stays where it was.
- Pointers in references and refusals, and the names of definitions, go by the sources as written.
- Copies of a schema with the same id, draft and contents are one definition. The map names the one in the root document, or else the first by address. Contents may differ in the order of members and in how they spell ids and `$schema`, but `1.0` isn't `1`.
- A subschema that repeats its parent's URI is a second claim to it, and `#` inside that subschema means the subschema.
- Addresses that differ in their escapes, as `%7Ea` and `~a` do, are different documents.
- Supplying the same document again does nothing, and a different one at the same address is refused, as is the same text in another draft. So is a document with an id that isn't a URI, even if nothing reaches it. A document is different even if it only changes an id that's ignored beside a `$ref`, or a member named like an id or `$schema` that isn't a string.
- Numbered names go in the order of their schemas' ids, then pointers, then places in the documents. A document that only repeats a part of another doesn't count there, since it's only asked for in some orders.
- Names don't depend on the budget. If the bundle that I'd get with no limit on growth is within my limit, I get that bundle. Otherwise each definition has to fit in what's left at its turn: those that others are built from come first, and then those whose references come first by pointer, as translated. The order of a schema's members plays no part.
