#!/usr/bin/env python3
"""Checks the demo's loop, which callers copy, on requests that it can't load."""
import json
import subprocess
import tempfile
from pathlib import Path


def run(documents):
    folder = Path(tempfile.mkdtemp(dir=scratch))
    for file, document in documents.items():
        (folder / file).write_text(json.dumps(document))
    return subprocess.run([demo, folder, "0.json"], capture_output=True, text=True, timeout=60)


with tempfile.TemporaryDirectory() as scratch:
    demo = f"{scratch}/demo"
    subprocess.run(["stet", "build", "demo/main.stet", "-o", demo], check=True)

    done = run({"0.json": {"allOf": [{"$ref": "urn:a"}, {"$ref": "a.json"}]},
                "a.json": {"$id": "urn:a", "type": "null"}})
    assert done.returncode == 0, done.stderr
    assert json.loads(done.stdout)["allOf"] == [{"type": "null"}] * 2
