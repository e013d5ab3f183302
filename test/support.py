"""What the scripts here share. It isn't a script itself."""
import functools
import importlib
import json
import os
import subprocess
import sys
import tempfile
from pathlib import Path

# It's removed when the script ends.
scratch = tempfile.TemporaryDirectory()


def import_or_skip(name):
    try:
        return importlib.import_module(name)
    except ImportError:
        Path(os.environ["SKIP_FILE"]).write_text(f"Python's {name} isn't installed")
        sys.exit(0)


def validators_by_draft():
    """Returns jsonschema's validators, oldest first, by the demo's names for their drafts."""
    jsonschema = import_or_skip("jsonschema")
    return {
        "draft4": jsonschema.Draft4Validator,
        "draft6": jsonschema.Draft6Validator,
        "draft7": jsonschema.Draft7Validator,
        "draft2019": jsonschema.Draft201909Validator,
        "draft2020": jsonschema.Draft202012Validator,
    }


def uri_of(validator):
    return validator.META_SCHEMA["$schema"]


@functools.cache
def built_demo():
    demo = f"{scratch.name}/demo"
    subprocess.run(["stet", "build", "demo/main.stet", "-o", demo], check=True)
    return demo


def run_demo(documents, *arguments):
    """Runs the demo on a folder with these files. The arguments are the root, and maybe a draft."""
    with tempfile.TemporaryDirectory(dir=scratch.name) as folder:
        for file, document in documents.items():
            Path(folder, file).parent.mkdir(exist_ok=True)
            Path(folder, file).write_text(json.dumps(document))
        return subprocess.run([built_demo(), folder, *arguments],
                              capture_output=True, text=True, timeout=60)


def valid_bundle(run, validator, sources):
    """Returns the bundle that the demo printed, which has to be valid in this validator's draft."""
    assert run.returncode == 0, (run.stderr, sources)
    bundle = json.loads(run.stdout)
    assert import_or_skip("jsonschema").validators.validator_for(bundle) is validator
    validator.check_schema(bundle)
    return bundle


class Verdicts:
    """Compares the verdicts of sources and of their bundles, and counts them."""

    def __init__(self):
        self.counts = {True: 0, False: 0}

    def compare(self, before, after, instances, sources):
        for instance in instances:
            verdict = before.is_valid(instance)
            assert after.is_valid(instance) == verdict, (sources, after.schema, instance)
            self.counts[verdict] += 1

    def check_mix(self, least):
        print(self.counts)
        assert min(self.counts.values()) > least, "there should be valid and invalid instances"
