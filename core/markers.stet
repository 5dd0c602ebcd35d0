// Recognizes the markers that begin and end a copy, even when they're damaged.

import ./distance { suffix_distances }
import ./wire

// How many of a marker's characters may be wrong, missing or spurious. Allowing more would find
// markers in plain static.
pub const max_marker_errors = 2

// If `heard` ends with a marker, perhaps a damaged one, returns what came before it and its line
// break. Where it's unclear whether a character belongs to the marker, it's left in the text.
pub fn before_marker(heard: [Char], marker: [Char]) -> [Char]? {
  tail = heard.last_items(1 + marker.size + max_marker_errors)
  if suffix_distances(tail, marker).all(errors => errors > max_marker_errors) { return none }

  line_break: List<Char> = ['\n']
  distances = suffix_distances(tail, line_break + marker)
  size = distances.find_min_by(errors => errors) else panic("the empty suffix has a distance")
  heard[..heard.size - size]
}

// A marker is found as soon as enough of it has come, so its last letters may follow. They're the
// same in every copy, so no vote would remove them. Returns how many of them `heard` begins with.
pub fn marker_tail(heard: [Char], marker: [Char]) -> Size {
  tail = marker.last_items(max_marker_errors)
  if heard.first_items(tail.size) == tail { tail.size } else { 0 }
}

// Takes what followed the point where an end marker was found, and drops the rest of its line.
// That's its last letters, perhaps damaged, and a line break, which may have two returns before it.
pub fn after_end_marker(heard: [Char]) -> [Char] {
  claim result.size <= heard.size and result == heard[heard.size - result.size..]

  line_break = heard.first_items(max_marker_errors + 3).find('\n')
  heard[line_break.map(at => at + 1) else marker_tail(heard, wire.end_marker)..]
}

// If `heard` breaks off in an end marker, too early for it to be found, returns the size of what
// came before it. Otherwise that's all of it.
pub fn size_before_broken_end(heard: [Char]) -> Size {
  claim result <= heard.size

  line_break = heard.find_last_where(c => c == '\n') else return heard.size
  last_line = heard[line_break + 1..]
  if last_line == wire.end_marker.first_items(last_line.size) { line_break } else { heard.size }
}
