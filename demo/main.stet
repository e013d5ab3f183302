// Bundles the schemas in a folder. It prints the bundle, and logs where each part came from.
//
//     demo FOLDER ROOT [DRAFT], such as demo demo/schemas order.json draft2020
import bundler { Bundler, Dialect }
import io
import json { Tree }

// The folder stands for the top of the file system, so a reference can't lead out of it.
const top = "file:///"

data NotInFolder { address: Text }

NotInFolder is Shown {
  fn text(self) -> Text { "{@address} isn't a file in the folder" }
}

// Returns none if the folder has no file at this address.
fn load(folder: Path, address: Str) -> Tree? {
  name = try address.strip_prefix(top)?.percent_decode()
  path = try folder.inside(name)
  contents = io.read(path) catch io.Error { reason: :missing, .. } { return none }
  json.parse(contents).tree()
}

fn main() -> u8 {
  arguments = Env.args()
  draft = if arguments is [_, _, name] { Dialect.from_name("{name}") } else { none }
  if arguments.size != 2 and draft is none {
    Log.line("usage: demo FOLDER ROOT [draft4 | draft6 | draft7 | draft2019 | draft2020]")
    return 2
  }

  folder: Path = "{arguments[0]}"
  root = "{top}{arguments[1]}"
  first = load(folder, root.cut('#').0) else fail NotInFolder { address: root }
  var gatherer = Bundler.new(root, first, bundle_dialect: draft)
  loop {
    // A request that can't be loaded may be for an id, which another document will bring.
    var supplied = 0
    for request in gatherer.needs() {
      document = load(folder, request.address) else continue
      gatherer.supply(request.address, document)
      supplied += 1
    }

    if supplied == 0 { break }
  }

  // This fails if a document is still missing, and says what refers to it.
  bundle = gatherer.bundle()
  Console.print(json.pretty(bundle.schema.json()))
  for at, origin in bundle.origins { Log.line("{at} came from {origin}") }
  0
}
