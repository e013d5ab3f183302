import json { Tree }

pub fn tree(source: Str) -> Tree { json.parse(source).tree() }
