// Edit distance, which counts the characters that are wrong, missing or spurious.

// Returns the fewest wrong, missing or spurious characters that would turn one text into the other.
pub fn errors_between(a: [Char], b: [Char]) -> Int { suffix_distances(a, b)[a.size] }

// Item n of the result is the edit distance between `pattern` and the last n characters of `text`.
pub fn suffix_distances(text: [Char], pattern: [Char]) -> List<Int> {
  var distances = List.filled_by(text.size + 1, size => size)
  for at, wanted in reverse pattern {
    invariant distances.size == text.size + 1
    invariant every distance in distances { 0 <= distance <= text.size + pattern.size - at }

    var diagonal = distances[0]
    distances[0] += 1
    for size in 1..text.size + 1 {
      spec most = text.size + pattern.size - at

      invariant distances.size == text.size + 1 and 0 <= diagonal < most
      invariant every distance in distances { 0 <= distance <= most }
      invariant every later in size..distances.size { distances[later] < most }

      paired = diagonal + (if text[text.size - size] == wanted { 0 } else { 1 })
      diagonal = distances[size]
      distances[size] = min(paired, min(distances[size], distances[size - 1]) + 1)
    }
  }

  distances
}
