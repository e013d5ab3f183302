// Addresses are absolute URIs with no fragment. They're spelled as `url.resolve` spells them, so
// that `../b/c.json` and `c.json` lead to one document.
import url

// What a reference names. The fragment is decoded, and is empty, a pointer or an anchor's name.
pub data Target { address: Text, fragment: Text }

pub fn Target.is_pointer(self) -> Bool { @fragment.is_empty() or @fragment.starts_with("/") }

// Reads a reference that stands in the document at `base`. Returns none if it isn't a URI.
pub fn resolve(base: Str, reference: Str) -> Target? {
  (before, after) = reference.cut('#')
  written = after else ""

  // People write names such as `50%` without escaping them, and that has only one meaning.
  fragment = written.percent_decode() else written
  if before.is_empty() { return Target { address: base, fragment } }
  Target { address: try url.resolve(base, before), fragment }
}

// Whether a reference has nothing before its fragment, and so stays in the resource that it's in.
pub fn is_local(reference: Str) -> Bool { reference.cut('#').0.is_empty() }

// Whether a reference might go up a folder. It may escape the dots of `..`.
pub fn may_climb(reference: Str) -> Bool { reference.contains("..") or reference.has('%') }

// Among the addresses of one site, this is larger for those that are more folders down.
pub fn depth(address: Str) -> Int { address.cut('?').0.count("/") }

// Reads an absolute URI. Returns none if it's relative, or isn't a URI.
pub fn parse(uri: Str) -> Target? {
  parts = try url.parse(try url.repair(uri))
  if parts.raw_scheme is none { return none }
  resolve("about:blank", uri)
}
