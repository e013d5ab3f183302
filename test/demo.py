#!/usr/bin/env python3
"""Checks the demo's loop, which callers copy, on requests that it can't load."""
import itertools
import json

from support import run_demo


def run(documents):
    return run_demo(documents, "0.json")


done = run({"0.json": {"allOf": [{"$ref": "urn:a"}, {"$ref": "a.json"}]},
            "a.json": {"$id": "urn:a", "type": "null"}})
assert done.returncode == 0, done.stderr
assert json.loads(done.stdout)["allOf"] == [{"type": "null"}] * 2

# In a chain of files, an id may be asked for before, with or after the file that has it.
ids = ["urn:a", "https://x.test/a", "file:///0-a", "file:///ids/a"]
for uri, by_id, by_address in itertools.product(ids, range(3), [0, 1, 2, None]):
    documents = {f"{i}.json": {"not": {"$ref": f"{(i + 1) % 3}.json"}} for i in range(3)}
    documents["a.json"] = {"$id": uri, "type": "null"}
    documents[f"{by_id}.json"]["if"] = {"$ref": uri}
    if by_address is None:
        done = run(documents)
        assert done.returncode == 1 and uri in done.stderr and not done.stdout, done
    else:
        documents[f"{by_address}.json"]["then"] = {"$ref": "a.json"}
        done = run(documents)
        assert done.returncode == 0 and done.stdout.count('"null"') == 2, done.stderr

# A file that's there and can't be read isn't passed over for a schema that has its id.
done = run({"0.json": {"allOf": [{"$ref": "a.json"}, {"$ref": "b.json"}]},
            "a.json": float("nan"), "b.json": {"$id": "a.json"}})
assert done.returncode == 1 and not done.stdout, done
