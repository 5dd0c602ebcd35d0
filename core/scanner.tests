// Shows each copy as "serial<text>", with a ~ in place of a marker that wasn't found.
fn scan(heard: Str, copy_size: CopySizeLimit = 200) -> Text {
  var scanner = Scanner.new(copy_size), found = List<Text>()
  for c in heard.chars {
    if scanner.push(c) is some(reception) { found.push(describe(reception)) }
  }

  if scanner.flush() is some(reception) { found.push(describe(reception)) }
  found.join(" ")
}

fn describe(reception: Reception) -> Text {
  serial = reception.serial().map(number => "{number}") else ""
  start = if reception.edges.has_start { "<" } else { "~" }
  end = if reception.edges.has_end { ">" } else { "~" }
  "{serial}{start}{Text.from_chars(reception.text)}{end}"
}

const start_7 = "ZCZCZCZC #0007 #0007 #0007\n"
const start_8 = "ZCZCZCZC #0008 #0008 #0008\n"
const ending = "\nQXQXQXQX\n"

test "copies are picked out of static" {
  expect scan("k3 j{start_7}BOIL WATER{ending}e,w{start_8}STAY\nHOME{ending}zz")
    == "7<BOIL WATER> 8<STAY\nHOME>"
}

test "markers are found with two errors in each" {
  expect scan("ZC4CZZC #0007 #0p07 #0007\nBOIL WATER\nQXXQ-QX") == "7<BOIL WATER>"
}

test "a copy whose end was lost ends at the next start, or at a flush" {
  expect scan("{start_7}BOIL WATER\n{start_8}STAY HO") == "7<BOIL WATER~ 8<STAY HO~"
}

test "a copy whose start was lost is found by its end" {
  expect scan("IL WATER{ending}") == "~IL WATER>"

  // A marker is found before its last letters, which may be damaged or have lost their line break.
  marker = each("QXQXQXQX\n", "QXQXQXQX\r\n", "QXkXQXQX\n", "QXQXQXkX\n", "QXQXQXQX")
  expect scan("{start_7}GO\n{marker}50 KG{ending}") == "7<GO> ~50 KG>"
}

test "a later piece keeps letters that only look like the rest of a marker" {
  first_piece = "STOP ALL OF THE LORRIES, BUSES AND THE CARS"
  expect scan("{start_7}GO{ending}{start_7}{first_piece} QX 1 AND 2{ending}", 64)
    == "7<GO> 7<{first_piece}~ ~QX 1 AND 2>"
}

test "a readable header begins a copy even without its marker" {
  expect scan("hiss #0008 #0008 #0008\nSTAY HOME{ending}") == "8<STAY HOME>"
  expect scan("{start_7}BOIL WA08 #0008 #0008\nSTAY HOME{ending}") == "7<BOIL WA08~ 8<STAY HOME>"
  expect scan("{start_7}BOIL WA #0007 #0007\nBOIL WATER{ending}") == "7<BOIL WA~ 7<BOIL WATER>"
}

test "a fade from one header into the next gives the text to the second" {
  expect scan("ZCZCZCZC #0007 #0007 #0008 #0008\nSTAY HOME{ending}") == "8<STAY HOME>"
  expect scan("ZCZCZCZC #0007 #0007 #0007#0008 #0008\nSTAY HOME{ending}") == "8<STAY HOME>"
}

test "static, and markers with no text, aren't copies" {
  expect scan(each("", "RUNNING NINE CANNONS", start_7, ending, "{start_7}{ending}{ending}")) == ""
}

test "an overlong copy comes in two pieces, and long static is forgotten" {
  first_piece = "USE NO WELL IN THE TOWN UNTIL YOU BOIL ALL D"
  expect scan("{start_7}{first_piece}RINKING WATER{ending}", 64)
    == "7<{first_piece}~ ~RINKING WATER>"
  expect scan("{"x".repeat(220)}{start_7}GO{ending}", 64) == "7<GO>"
}

test "a copy whose start was lost is whole, however much static came before it" {
  static = "x".repeat(each(0..150))
  expect scan("{static}BOIL WATER{ending}", 64).ends_with("BOIL WATER>")
}
