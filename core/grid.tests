import ./helpers { grid_of, reception_of }

// Returns the outcome of the vote, with doubtful letters in lower case.
fn voted(sketches: [Str]) -> Text {
  Text.from_chars(grid_of(sketches).ballots().filter_map(ballots => match vote.decide(ballots) {
    :agreed(c) => some(c)
    :doubtful(c) => some(c.lower_ascii())
    :narrowly_omitted(_) | :omitted => none
  }))
}

test "a third copy settles wrong, missing and spurious characters" {
  expect voted(["BOJL WATER", "BOIL WTERK"]) == "BOjL WaTERk"
  expect voted(["BOJL WATER", "BOIL WTERK", "OIL WATER"]) == "BOIL WATER"
}

test "two fades that overlap don't erase what a third copy heard" {
  copies = [
    "THE WELL WATER IS NOT SAFE TO DRINK TODAY",
    "THE WELL SAFE TO DRINK TODAY",
    "THE WELL WATER IS DRINK TODAY",
  ]
  first = each(0..3)
  expect voted([copies[first], copies[(first + 1) % 3], copies[(first + 2) % 3]]).contains("not")
}

test "a gap of four places is a fade, and one of three is a vote for nothing" {
  (whole, without_c) = ("THE WELL ABCDE IS SAFE", "THE WELL ABDE IS SAFE")
  expect voted([whole, whole, without_c, "THE WELL A IS SAFE"]) == whole
  expect voted([whole, whole, without_c, "THE WELL AE IS SAFE"]) == "THE WELL ABcDE IS SAFE"
}

test "copies that were cut off don't vote on the rest" {
  expect voted(["BOIL THE WA~", "BOIL THE WA~", "BOIL THE WATER"]) == "BOIL THE WAter"
  expect voted(["~L THE WATER", "~L THE WATER", "BOIL THE WATER"]) == "boiL THE WATER"
}

test "static is voted out by two copies that lack it" {
  noisy = each("~KJQVZKJQVZBOIL THE WATER", "BOIL THKJQVZKJQVZE WATER", "BOIL THE WATERKJQVZKJQVZ~")
  expect voted([noisy, "BOIL THE WATER", "BOIL THE WATER"]) == "BOIL THE WATER"
}

test "removing a copy removes the places that only it had" {
  var copies = grid_of(["BOIL WATER", "BOIL WAKKTER", "BIL WATER"])
  expect Text.from_chars(copies.remove(1).text) == "BOIL WAKKTER"

  var without = grid_of(["BOIL WATER"])
  without.add(reception_of("BIL WATER", sending: 3))
  expect copies == without
}

test "static over the same words in two copies doesn't erase them" {
  copies = [
    "THE WELL IS NOT AT ALL SAFE TO DRINK",
    "THE WELL IS 1234567890 SAFE TO DRINK",
    "THE WELL IS QZJXVQZJXV SAFE TO DRINK",
  ]
  first = each(0..3)
  expect voted([copies[first], copies[(first + 1) % 3], copies[(first + 2) % 3]])
    .contains("not at all")
}
