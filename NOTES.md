# Notes

## Open questions about the spec
- **Which schemas?** The spec doesn't say. This takes JSON Schema, drafts 4, 6, 7, 2019-09 and 2020-12.
- **What's an alias?** Both readings are followed: a definition that's only a `$ref`, and a second name given by `$id` or an anchor.
- **Should dynamic references or mixed drafts be bundled?** Both are refused, because moving them into one document with one draft can change what they accept.
- **Should an id stand for a document that hasn't been supplied?** It does, since an id such as `urn:a` can't be fetched. So if `a` has the id `b`, supplying `a` ends the request for `b`, and a different schema at the address `b` is never seen. Supplying all that can be loaded of `needs()` before asking again makes the outcome the same in every order.

## Rules that must always hold
1. Every reference in my bundle resolves inside it.
2. My bundle accepts and rejects just what the original documents did. If that can't be promised, I get a refusal that says where.
3. A recursive definition is never inlined, and inlining never goes over my budget.
4. No two definitions get the same name, and the order in which I supply documents doesn't change any name.
5. I'm asked only for documents that the root leads to, and only what it leads to is copied.
6. The map takes each part of the bundle back to the place that it was copied from.
7. The same documents give the same bundle or the same refusal, in any order. Two orders of answering my requests give the same schema, as JSON compares them, unless their documents, taken together, are refused because two different schemas claim one URI.

## Other rules
- A document that declares no `$schema` is read in the root's draft. The bundle always declares its draft, unless it's just `true` or `false`.
- The bundle keeps the root document's `$id`, unless a fragment picked the root. Every other id and anchor is dropped.
- Aliases don't appear in the bundle. A root that's an alias is replaced by its target, and a loop of aliases is refused.
- A `$ref` inside `const`, `enum`, `default`, `examples` or an unknown keyword is data, and is copied as it is. A reference may still point into such a value, and then that part is copied as a schema, but ids and anchors in it don't count. Some validators do count them, so a reference there is refused if an id above it could send it elsewhere.
- Keywords of any of the five drafts are searched for references in all of them. So are the keywords beside a `$ref` in drafts 4 to 7, where validators should ignore them. An id beside a `$ref` doesn't count in those drafts.
- A reference to the middle of a schema gets its own copy of that part, and the original stays where it was.
- Copies of a schema with the same id and contents are one definition. The map names the one in the root document, or else the first by address.
- Supplying the same document again does nothing, and a different one at the same address is refused. So is a document with an id that isn't a URI, even if nothing reaches it.
- Numbered names go in the order of their schemas' ids, then pointers, then places in the documents. A document that only repeats a part of another doesn't count there, since it's only asked for in some orders.
- Names don't depend on the budget. If the budget can't cover every definition, those that others are built from come first, and then those whose references come first by pointer. The order of a schema's members plays no part.
