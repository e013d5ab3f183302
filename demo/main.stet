// Bundles the schemas in a folder. It prints the bundle, and logs where each part came from.
//
//     demo FOLDER ROOT, such as demo demo/schemas order.json
import bundler { Bundler }
import io
import json { Tree }

// The folder stands for the top of the file system, so a reference can't lead out of it.
const top = "file:///"

data NotInFolder { address: Text }

NotInFolder is Shown {
  fn text(self) -> Text { "{@address} isn't a file in the folder" }
}

fn load(folder: Path, address: Str) -> Tree {
  name = address.strip_prefix(top)?.percent_decode() else fail NotInFolder { address }
  path = folder.inside(name) else fail NotInFolder { address }
  json.parse(io.read(path)).tree()
}

fn main() -> u8 {
  [folder_argument, root_argument] = Env.args() else {
    Log.line("usage: demo FOLDER ROOT")
    return 2
  }

  folder: Path = "{folder_argument}"
  root = "{top}{root_argument}"
  var gatherer = Bundler.new(root, load(folder, root.cut('#').0))
  loop {
    requests = gatherer.needs()
    if requests.is_empty() { break }
    for request in requests {
      gatherer.supply(request.address, load(folder, request.address))
    }
  }

  bundle = gatherer.bundle()
  Console.print(json.pretty(bundle.schema.json()))
  for at, origin in bundle.origins { Log.line("{at} came from {origin}") }
  0
}
