// The caller's list of keywords to leave out.

// An entry matches a keyword exactly, unless it ends in `*`, which stands for any ending.
pub fn matches(entries: [Text], keyword: Str) -> Bool {
  entries.any(entry => if entry.strip_suffix("*") is some(start) {
    keyword.starts_with(start)
  } else {
    keyword == entry
  })
}
