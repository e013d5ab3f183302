// The caller's list of keywords to leave out.

pub spec fn is_listed(entries: [Text], keyword: Str) -> Bool {
  opaque

  any entry in entries {
    entry == keyword
      or (entry.bytes.last() == '*' and entry.bytes[..entry.size - 1].is_prefix_of(keyword.bytes))
  }
}

// An entry matches a keyword exactly, unless it ends in `*`, which stands for any ending.
pub fn matches(entries: [Text], keyword: Str) -> Bool {
  claim result == is_listed(entries, keyword)

  entries.any(entry => if entry.strip_suffix("*") is some(start) {
    keyword.starts_with(start)
  } else {
    keyword == entry
  })
}
