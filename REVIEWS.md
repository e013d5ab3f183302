# Reviews

## 2027-01-07, at 9d093ed
I found two bugs. Neither gives a bundle that accepts or rejects the wrong thing.

### What I tried
All of it went through the demo, or through a caller that isn't committed.
- 24,000 random sets of four documents, with mixed drafts, ids, anchors, lists and budgets. A
  separate evaluator gave each bundle its sources' verdicts. The map was right, the growth was within
  budget, no listed keyword was left, and reversing the order of supply changed nothing. Another
  5,236 bundles came out unchanged when they were bundled again with no inlining.
- 60,000 odd references against eight kinds of base. Supplying a request always ended it.
- Odd names, properties named like keywords, huge numbers, draft 7's own schema, the same schema
  twice, and one document inside another.
- 50,000 ids, anchors, copies or properties, and 20,000 files with one id: each under a second.

### Bugs
**1. Translation silently drops a keyword that the bundle's draft allows.**

Run the demo on a folder with these two files, starting from `r`:

    r    {"$schema":"http://json-schema.org/draft-07/schema#","properties":{"a":{"$ref":"old"}}}
    old  {"$schema":"http://json-schema.org/draft-04/schema#","type":"string","deprecated":"Use total"}

- Right: `/properties/a` is `{"type":"string","deprecated":"Use total"}`. By README.md and NOTES.md,
  an ignored keyword goes only if the bundle's draft would act on it or wouldn't allow its value.
  Draft 7 has no `deprecated`, so it allows any value there, as Python's jsonschema confirms.
- Got: `{"type":"string"}`, with no warning.
- Likewise, `"readOnly":"admins"` and `"$comment":["a","b"]` are lost from draft 4 into 6, and
  `"prefixItems":"x"` from draft 7 into 2019-09.

**2. With a list, two identical copies of a schema can be refused as different.** This is rare, since
it takes an id that isn't a URI. The documents are 2020-12, under `https://x.test/`. The list is
`dependencies`, and the root is `r`:

    r  {"allOf":[{"$ref":"e"},{"$ref":"f"}]}
    e  {"$id":"https://x.test/e","dependencies":{"a":{"$id":"h"}}}
    f  {"$defs":{"e":{"$id":"https://x.test/e","dependencies":{"a":{"$id":"h"}}}},
        "dependencies":{"b":{"$id":"1:a"}}}

- Right: `{"allOf":[{},{}]}`, as it is with `ok` in place of `1:a`. NOTES.md says that ids don't
  count in a listed keyword that its own draft ignores, that copies with the same id, draft and
  contents are one definition, and that the list plays no part in that.
- Got: `https://x.test/r#/allOf/0: this could mean either https://x.test/e or
  https://x.test/f#/$defs/e`.

### Known gaps that could hurt, for the owner to decide
Each follows README.md or NOTES.md, and none gives a warning.
1. **A pasted id can replace a document.** The root refers to `a` and `c`, and `c` refers to `b`.
   `a` is `{"$id":"b","type":"string"}`, and `b` is `{"type":"integer"}`. Under README.md's loop, `b`
   is never asked for, and `c` gets the string.
2. **A listed remark can still reach outsiders.** With `$comment` listed,
   `{"items":{"$ref":"#/components/a"},"components":{"a":{"$comment":"secret"}}}` keeps `secret`
   under `components`, though the reference shows that it's a schema.
3. **An id under draft 7's `$defs` can change a verdict.** The root is
   `{"items":{"$ref":"#/$defs/a"},"$defs":{"a":{"$id":"sub/a","items":{"$ref":"b"}}}}`, `b` is
   `{"const":1}` and `sub/b` is `{"const":2}`. Python's jsonschema accepts `[[1]]` by the sources,
   and rejects it by the bundle.
4. **`format` can start or stop counting.** Draft 7 ignores it in `{"$ref":"s","format":"email"}`.
   It stays in a 2020-12 bundle, where Python's jsonschema, checking formats, rejects a `"no"` that
   the sources accepted. Listing `format` has the opposite effect.
5. **A `$ref` under an unknown keyword can be left dangling.** In
   `{"oneOf":[{"$ref":"#/$defs/cat"}],"x-ui":{"$ref":"#/$defs/cat"},"$defs":{"cat":{"type":"null"}}}`,
   `cat` is inlined and `$defs` goes, but `x-ui` still points there.
6. **A wrong document can't be taken back.** `supply` accepts a document in a newer draft, `needs()`
   then refuses it, and supplying it again in the right draft is refused too. The caller has to start
   over.

## 2027-01-07, a second review, at 828e422
I found five more bugs. Only the third showed up on real schemas, and only the first two could
change what a validator accepts. The code hasn't changed, so the two above are still open.

### What I tried
All of it went through another project that adds this package and isn't committed.
- README.md's example, which prints what it says.
- 1,909 real schemas, from CloudFormation, SAM, OpenAPI and the drafts themselves, each as a root.
  1,867 were bundled, kept to the budget, and matched their sources with every reference followed.
  The rest were refused for another dialect, a dynamic or broken reference, or a document that I
  didn't supply. I also translated them to 2020-12 with a list, and checked a quarter of those:
  each valid source gave a valid bundle.
- Ids with fragments, ids inside ids, files that only hold named schemas, a changed document supplied
  again, copies that are spelled differently, and one schema under several budgets.
- 100,000 keywords, dependencies, references to one large enum, or `$schema`s under an unknown
  keyword: 1.2 s at most. A chain of 1,000 documents with 100 properties each took 6 s.
- 10,000 levels of nesting, and definitions that double at each step, inside `tasks.isolated`. With
  an unlimited budget, its memory limit stopped the doubling cleanly.

Below, documents are under `https://x.test/`, the root is `r`, and the draft is 2020-12 unless given.

### Bugs
**1. A reference that depends on two ids under an unknown keyword isn't refused.** This is rare.

    r    {"$ref":"#/c/a","c":{"a":{"$id":"a/i","items":{"$id":"b/j","items":{"$ref":"../x"}}}}}
    x    {"const":1}
    a/x  {"const":2}

- Right: the refusal `uncertain_id`. By NOTES.md, "a reference there is refused if an id above it
  could send it elsewhere". If the ids count, `../x` means `a/x`, as it does with `$defs` for `c`.
  It is refused when the inner id is written `a/b/j` and the outer one is removed.
- Got: a bundle with `{"const":1}` there, and no warning.

**2. A changed document is accepted at the same address, and then ignored.** The root is the draft 4
`{"items":{"$ref":"c#/id"}}`. Supply `c` as `{"id":{"type":"integer"}}`, and then again as
`{"id":{"type":"string"}}`.

- Right: the second call is refused with `supplied_twice`, as NOTES.md says, and as it is when the
  member is named `key`.
- Got: both calls succeed, and the bundle has `"items":{"type":"integer"}`.

**3. Definitions that fit the budget aren't inlined.** The budget is `Budget { max_growth: 0 }`.

    r  {"properties":{"b":{"$ref":"x"},"c":{"$ref":"x"},"d":{"$ref":"x"},"z":{"$ref":"y"}}}
    x  {"type":"string","format":"date-time"}
    y  {"type":"null"}

- Right: both are inlined, as they are if the property `z` is named `a`. That takes 222 bytes, against
  246 with no inlining. README.md says that what fits is inlined, and the order in NOTES.md is only
  for when "the budget can't cover every definition".
- Got: `x` stays under `$defs`, with its three references.
- The default budget does it too, on 13 of the real schemas. One for `AWS::QuickSight::Dashboard`
  would grow by just 221 of the 4,096 bytes if every small definition were inlined.

**4. A root definition loses its name if the root has a copy of it.** The root is in draft 7, and the
budget is `Budget { max_size: 0 }`.

    r  {"definitions":{"Price":{"$id":"money","type":"integer"}},
        "contains":{"$id":"money","type":"integer"},"not":{"$ref":"#/definitions/Price"}}

- Right: it's named `Price`, as it is with `items` for `contains`. By README.md, "the root document's
  definitions keep their names".
- Got: it's named `money`.

**5. Two copies are refused as different over how they spell an inner id or `$schema`.** The
documents are in draft 7.

    r  {"allOf":[{"$ref":"e"},{"$ref":"f"}]}
    e  {"items":{"$id":"#a"}}
    f  {"definitions":{"e":{"$id":"e","items":{"$id":"e#a"}}}}

- Right: `{"allOf":[{"items":{}},{}]}`. By NOTES.md, copies may differ "in how they spell ids and
  `$schema`".
- Got: `https://x.test/r#/allOf/0: this could mean either https://x.test/e or
  https://x.test/f#/definitions/e`.
- Likewise if each copy's `items` has only draft 7's `$schema`, one with its final `#` and one without.

### More gaps that could hurt, for the owner to decide
Each looks deliberate, and none gives a warning. README.md and NOTES.md don't mention the first or
the third.
1. **The id `t#a` also stands for the whole document `t`.** The draft 7 root is
   `{"properties":{"a":{"$id":"t#a","type":"null"},"b":{"$ref":"t"}}}`, and `t` is
   `{"type":"string"}`. `t` is never asked for. Python's jsonschema accepts `{"b":"x"}` by the sources,
   and rejects it by the bundle. src/catalog.tests expects this reading.
2. **A document with no `$schema` takes the root's draft, and not its referrer's.** The root refers to
   the draft 7 `old`, which refers to `part`, `{"dependencies":{"card":["cvc"]}}`. That's copied as
   2020-12, where it does nothing. Python's jsonschema rejects `{"card":1}` by the sources, and accepts
   it by the bundle.
3. **`"$schema":"http://json-schema.org/schema#"` counts as none.** So by default an old root with it
   is labelled 2020-12, with its `dependencies` and its list of `items` untranslated.
4. **A translated draft 4 schema can accept more.** As 2020-12, Python's jsonschema starts to accept
   `1.0` for `{"type":"integer"}`. It also starts to accept `0` for `{"minimum":0,"exclusiveMinimum":5}`,
   which is invalid in draft 4 and becomes `{"minimum":0}`.
5. **A root alias's name can go to another schema.** The root's `$defs/Address` is `{"$ref":"bill"}`,
   and it also refers to `ship#/$defs/Address`. With no inlining, the bundle keeps the root's id, but
   its `#/$defs/Address` is the one from `ship`. An outsider's reference to it changes meaning.
6. **What's under a listed keyword still goes out if a reference points into it.** With `x-*` listed,
   `{"x-private":{"s":{"enum":["secret"]}},"items":{"$ref":"#/x-private/s"}}` gives
   `{"items":{"enum":["secret"]}}`.
7. **In drafts 4 to 7, a root's id beside a `$ref` is kept but not followed.** The root is
   `{"$id":"https://x.test/v2/r","$ref":"#/definitions/A","definitions":{"A":{"items":{"$ref":"b"}}}}`.
   The bundle calls itself `v2/r`, and holds `b` and not `v2/b`. Python's jsonschema reads `b` too.
