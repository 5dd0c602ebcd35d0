import ./helpers { dossier_of, reception_of }

const river = "KALU GANGA AT RATNAPURA IS AT 9.4m AND RISING"
const update = "KALU GANGA AT RATNAPURA IS AT 9.9m AND RISING"
const clinic = "THE CLINIC AT THE TEMPLE OPENS AT DAWN"

fn choice(known: [Text], heard: Str) -> Size? {
  choose(known.map(sketch => dossier_of([sketch])), reception_of(heard))
}

test "a readable serial number decides between similar bulletins" {
  expect choice(["7 7|{river}", "8 8|{update}"], "8 8|{river}") == 1
  expect choice(["7 7|{river}"], each("8 8|{river}", "8 7 8|{river}")) is none
}

test "a serial number that's used again for other text begins a new bulletin" {
  expect choice(["7 7|{river}"], "7 7|{clinic}") is none
  expect choice(["7 7|{river}", "7 7|{clinic}"], "7 7|{clinic}") == 1
}

test "what's left of a damaged header still counts" {
  expect choice(["7 7|{river}", "8 8|{update}"], "3 8|{river}") == 1
  expect choice(["7 7|{river}"], "8|{update}") is none
}

test "a copy with no header goes by similarity" {
  expect choice(["7 7|{river}", "8 8|{clinic}"], "~xq CLINIC AT TE TEMPLE OPkNS AT DAWN") == 1
  expect choice(["7 7|{river}"], clinic) is none
  expect choice(["7 7|{river}"], "~ING") is none
}

test "a copy with no header joins neither of two similar numbered bulletins" {
  expect choice(["7 7|{river}", "8 8|{update}"], river) is none
  expect choice(["7 7|{river}", "8 8|{update}", river], river) == 2
}

test "a numbered copy joins earlier ones that had no number" {
  expect choice([clinic, river], "7 7|{river}") == 1
  expect choice([river, "7 7|{update}"], "7 7|{river}") == 1
}

test "a copy never joins another piece of its own sending" {
  expect choose([dossier_of(["7 7|{river}~"])], reception_of("~{river}", sending: 1)) is none
  expect choose([dossier_of(["7 7|{river}~"])], reception_of("~{river}", sending: 2)) == 0
}

test "about half of the shorter text has to match" {
  expect choice(["7 7|ABCDEFGHIJKL"], "7 7|ABCDEFmnopqr") == 0
  expect choice(["7 7|ABCDEFGHIJKL"], "7 7|ABCDEmnopqrs") is none
}

test "a fragment needs twenty matching characters, unless its header names the bulletin" {
  expect choice(["7 7|{river}"], "~{river.last_bytes(20)}") == 0
  expect choice(["7 7|{river}"], "~{river.last_bytes(19)}") is none
  expect choice(["7 7|{river}"], "7 7|KALU GANGA~") == 0
}

test "a shared tag counts first, then having a number, and then the closer text" {
  expect choice(["7|{update}", "~{river}"], "7|{river}") == 0
  expect choice([river, "7 7|{update}"], river) == 1
  expect choice([update, river], river) == 1
  expect choice([river, update], river) == 0
}

test "a tag in the text rules a bulletin out, but doesn't choose one" {
  expect choice(["7 7|{river}"], "~#0008 {update}") is none
  expect choice(["7 7|{river}", "8 8|{update}"], "~REPLACES #0007 {update}") is none
}

test "a numbered copy stays with its bulletin, whatever tag an earlier copy has in its text" {
  known = dossier_of(["7 7|SEE #0006 {river}", "~SEE #0006 {river}"])
  expect choose([known], reception_of("7 7|SEE #0x06 {river}")) == 0
}

test "a readable check rules a bulletin out if it's more than three errors from all of its own" {
  known: List<Text> = ["7 7|{river}\n=ABCDEFGH"]
  near = each("ABCDEFGH", "PBCPEFGP", "BCDEFGHP", "PABCDEPG")
  expect choice(known, "7 7|{river}\n={near}") == 0

  far = each("PBCPEPGP", "CDEFGHPP", "PONMLKJI")
  expect choice(known, "{each("7 7|", "~")}{river}\n={far}") is none
}

test "one similar check is enough, whether it's a copy's or the vote's" {
  two = dossier_of(["7 7|{river}\n=ABCDEFGH", "7 7|{river}\n=PPPDEFGH"])
  expect choose([two], reception_of("7 7|{river}\n={each("ABCDEOOO", "PPPDEOOO")}")) == 0

  mended = dossier_of(["{river}\n=xBCDEFGH", "{river}\n=ABCxEFGH", "{river}\n=ABCDEFxH"])
  expect choose([mended], reception_of("{river}\n=ABCDEFGP")) == 0
  expect choose([mended], reception_of("{river}\n=PONMLKJI")) is none
}

test "checks rule nothing out unless both sides have a readable one" {
  (readable, other) = ("7 7|{river}\n=ABCDEFGH", "7 7|{update}{each("", "\n=PONxLKJI")}")
  expect choice([readable], other) == 0 and choice([other], readable) == 0
}
