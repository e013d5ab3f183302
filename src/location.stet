import ./pointer

// A place in a document that the caller supplied: its address, and a JSON Pointer into it.
pub data Location { document: Text, pointer: Text = "" }

pub Location is Ordered

pub Location is Shown {
  fn text(self) -> Text {
    if @pointer.is_empty() { @document } else { @document + pointer.to_reference(@pointer) }
  }
}

// Returns the place that `rest`, a pointer, leads to from here.
internal fn Location.below(self, rest: Str) -> Location {
  Location { document: @document, pointer: @pointer + rest }
}
