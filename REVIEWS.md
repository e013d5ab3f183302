# Reviews

## 2027-01-07, at 9d093ed
I found two bugs. Neither gives a bundle that accepts or rejects the wrong thing.

### What I tried
All of it went through the demo, or through a caller that isn't committed.
- 24,000 random sets of four documents, with mixed drafts, ids, anchors, lists and budgets. A
  separate evaluator gave each bundle its sources' verdicts. The map was right, the growth was within
  budget, no listed keyword was left, and reversing the order of supply changed nothing. Another
  5,236 bundles came out unchanged when they were bundled again with no inlining.
- 60,000 odd references against eight kinds of base. Supplying a request always ended it.
- Odd names, properties named like keywords, huge numbers, draft 7's own schema, the same schema
  twice, and one document inside another.
- 50,000 ids, anchors, copies or properties, and 20,000 files with one id: each under a second.

### Bugs
**1. Translation silently drops a keyword that the bundle's draft allows.**

Run the demo on a folder with these two files, starting from `r`:

    r    {"$schema":"http://json-schema.org/draft-07/schema#","properties":{"a":{"$ref":"old"}}}
    old  {"$schema":"http://json-schema.org/draft-04/schema#","type":"string","deprecated":"Use total"}

- Right: `/properties/a` is `{"type":"string","deprecated":"Use total"}`. By README.md and NOTES.md,
  an ignored keyword goes only if the bundle's draft would act on it or wouldn't allow its value.
  Draft 7 has no `deprecated`, so it allows any value there, as Python's jsonschema confirms.
- Got: `{"type":"string"}`, with no warning.
- Likewise, `"readOnly":"admins"` and `"$comment":["a","b"]` are lost from draft 4 into 6, and
  `"prefixItems":"x"` from draft 7 into 2019-09.

**2. With a list, two identical copies of a schema can be refused as different.** This is rare, since
it takes an id that isn't a URI. The documents are 2020-12, under `https://x.test/`. The list is
`dependencies`, and the root is `r`:

    r  {"allOf":[{"$ref":"e"},{"$ref":"f"}]}
    e  {"$id":"https://x.test/e","dependencies":{"a":{"$id":"h"}}}
    f  {"$defs":{"e":{"$id":"https://x.test/e","dependencies":{"a":{"$id":"h"}}}},
        "dependencies":{"b":{"$id":"1:a"}}}

- Right: `{"allOf":[{},{}]}`, as it is with `ok` in place of `1:a`. NOTES.md says that ids don't
  count in a listed keyword that its own draft ignores, that copies with the same id, draft and
  contents are one definition, and that the list plays no part in that.
- Got: `https://x.test/r#/allOf/0: this could mean either https://x.test/e or
  https://x.test/f#/$defs/e`.

### Known gaps that could hurt, for the owner to decide
Each follows README.md or NOTES.md, and none gives a warning.
1. **A pasted id can replace a document.** The root refers to `a` and `c`, and `c` refers to `b`.
   `a` is `{"$id":"b","type":"string"}`, and `b` is `{"type":"integer"}`. Under README.md's loop, `b`
   is never asked for, and `c` gets the string.
2. **A listed remark can still reach outsiders.** With `$comment` listed,
   `{"items":{"$ref":"#/components/a"},"components":{"a":{"$comment":"secret"}}}` keeps `secret`
   under `components`, though the reference shows that it's a schema.
3. **An id under draft 7's `$defs` can change a verdict.** The root is
   `{"items":{"$ref":"#/$defs/a"},"$defs":{"a":{"$id":"sub/a","items":{"$ref":"b"}}}}`, `b` is
   `{"const":1}` and `sub/b` is `{"const":2}`. Python's jsonschema accepts `[[1]]` by the sources,
   and rejects it by the bundle.
4. **`format` can start or stop counting.** Draft 7 ignores it in `{"$ref":"s","format":"email"}`.
   It stays in a 2020-12 bundle, where Python's jsonschema, checking formats, rejects a `"no"` that
   the sources accepted. Listing `format` has the opposite effect.
5. **A `$ref` under an unknown keyword can be left dangling.** In
   `{"oneOf":[{"$ref":"#/$defs/cat"}],"x-ui":{"$ref":"#/$defs/cat"},"$defs":{"cat":{"type":"null"}}}`,
   `cat` is inlined and `$defs` goes, but `x-ui` still points there.
6. **A wrong document can't be taken back.** `supply` accepts a document in a newer draft, `needs()`
   then refuses it, and supplying it again in the right draft is refused too. The caller has to start
   over.
