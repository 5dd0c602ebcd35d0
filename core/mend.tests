import ./helpers { grid_of }

fn marked(sketches: [Str]) -> Text { mend(grid_of(sketches)).marked_text() }

test "doubt shrinks with each copy" {
  copies = ["SEMD 250 KG RICE", "SEND 280 KG RICE", "SEND 250 KG RCE"]
  expect marked(copies[..1]) == "[SEMD 250 KG RICE]"
  expect marked(copies[..2]) == "SE[M]D [250 KG] RICE"
  expect marked(copies) == "SEND 250 KG RICE"
}

test "quantities are listed with their positions" {
  expect mend(grid_of(["4 BOATS 30 TENTS", "4 BOATS 80 TENTS"])).quantities == [
    Quantity { start: 0, end: 7, is_confirmed: true },
    Quantity { start: 8, end: 16, is_confirmed: false },
  ]
}

test "a number that's pieced together from several copies isn't confirmed" {
  expect marked(["SEND 750 KG", "SEND 280 KG", "SEND 259 KG"]) == "SEND [250 KG]"
  expect marked(["SEND 750 KG", "SEND 280 KG", "SEND 250 KG"]) == "SEND [250 KG]"

  // These line up as if each copy had lost a digit.
  expect marked(["SEND 950 KG", "SEND 290 KG", "SEND 259 KG"]) == "SEND [2950 KG]"
  expect marked(["SEND 950 KG", "SEND 290 KG", "SEND 250 KG"]) == "SEND [2950 KG]"
}

test "the unit, the sign and the decimal point are part of a quantity" {
  expect marked(["GIVE 5 MG", "GIVE 5 KG", "GIVE 6 MG"]) == "GIVE [5 MG]"
  expect marked(["LEVEL -2.5m", "LEVEL 2.5m", "LEVEL -25m"]) == "LEVEL [-2.5m]"
}

test "Sinhala and Tamil digits are held back like any others" {
  (a, b, c) = each(('෧', '෨', '෩'), ('௧', '௨', '௰'), ('𑇡', '𑇢', '𑇴'), ('¼', '½', '¾'))
  expect marked(["GO {a}{b} KM", "GO {a}{c} KM"]) == "GO [{a}{b} KM]"
  expect marked(["GO {a}{b} KM", "GO {a}{c} KM", "GO {a}{b} KM"]) == "GO {a}{b} KM"
}

test "part of a longer number is no witness" {
  expect marked(["SEND 150 KG", "SEND 2150 KG", "SEND 170 KG"]) == "SEND [150 KG]"
}

test "a wrong letter in the word before doesn't spoil a witness, but a digit does" {
  expect marked(["SEND 250 KG", "SEND 280 KG", "~txND 250 KG"]) == "SEND 250 KG"
  expect marked(["SEND 250 KG", "SEND 280 KG", "~t4ND 250 KG"]) == "SEND [250 KG]"
}

test "the same number somewhere else is no witness" {
  expect marked(["RICE 50 KG DHAL 50 KG", "RICE 50 KG DHAL 60 KG", "RICE 50 KG DHAL 57 KG"])
    == "RICE 50 KG DHAL [50 KG]"
}

test "two copies against two confirm nothing" {
  expect marked(["GO 5 KM", "GO 5 KM", "GO 6 KM", "GO 6 KM"]) == "GO [5 KM]"
  expect marked(["GO 5 KM", "GO 5 KM", "GO15 KM", "GO15 KM"]) == "GO[ 5 KM]"
  expect marked(["AT 5 M UP", "AT 5 M UP", "AT 5 MLUP", "AT 5 MLUP"]) == "AT [5 M ]UP"
}

test "a character that two copies lack is ruled out only by a third" {
  expect marked(["USE 2 L", "USE 20 L", "USE 2 L"]) == "USE [2 L]"
  expect marked(["USE 25 ML", "USE 2.5 ML", "USE 25 ML"]) == "USE [25 ML]"
  expect marked(["USE 2 L", "USE 20 L", "USE 2 L", "USE 2 L"]) == "USE 2 L"
  expect marked(["USE 2 L", "USE 2x L", "USE 2 L"]) == "USE [2 L]"
  expect marked(["USE 2 L NOW", each("USEx 2 L NOW", "USE 2 L xNOW"), "USE 2 L NOW"])
    == "USE 2 L NOW"
}

test "that goes for a sign, for a digit at either end, and for any script" {
  (sent, lossy) = each(("-2m", "2m"), ("12m", "2m"), ("120", "12"), ("௧௨m", "௨m"), ("෧෨m", "෨m"))
  expect marked(["LEVEL {lossy}", "LEVEL {sent}", "LEVEL {lossy}"]) == "LEVEL [{lossy}]"
}

test "static goes at a lost start or end, and stays at one that was heard" {
  (noisy, shown) = each(
    ("~kjvBOIL THE WATER", "BOIL THE WATER"),
    ("BOIL THE WATERkjv~", "BOIL THE WATER"),
    ("kjvBOIL THE WATER~", "[kjv]BOIL THE WATER"),
    ("~BOIL THE WATERkjv", "BOIL THE WATER[kjv]"),
  )
  expect marked([noisy, "BOIL THE WATER", "BOIL THE WATER"]) == shown
}

test "neither a wrong character nor another copy's static is a lack beside a stretch" {
  expect marked(["IT IS NOT xAFE", "IT IS SAFE", "IT IS SAFE"]) == "IT IS[ NOT] SAFE"
  expect marked(["IT IS NEVER SAFE", "IT ISkjvwqzz SAFE", "IT IS SAFE"]).contains(" NEVER")
}

test "a copy that has no vote doesn't add to the lead" {
  copies = ["7 7|THE WATER IS NOT SAFE", "THE WATER IS SAFE", "7 7|THE WATER IS SAFE", "THE WAT~"]
  expect marked(copies) == "THE WATER IS[ NOT] SAFE"
}

test "a number where both copies break off isn't confirmed" {
  expect marked(["SEND 15~", "SEND 15~"]) == "SEND [15][...]"
  expect marked(["~50 KG RICE", "~50 KG RICE"]) == "[...][50 KG] RICE"
}

test "copies with no serial number can't confirm a quantity that no numbered copy has" {
  expect marked(["7 7|LEVEL 3m", "LEVEL 4m", "LEVEL 4m"]) == "LEVEL [3m]"
  expect marked(["7 7|LEVEL~", "LEVEL 4m", "LEVEL 4m"]) == "LEVEL [4m]"
  expect marked(["7 7|LEVEL 4m", "LEVEL 4m"]) == "LEVEL 4m"
}

test "received characters can't pass for marks, or control a terminal" {
  expect marked(["A]\u{1b}\\[B"]) == `[A\]\u{1b}\\\[B]`
}

test "a mark takes in a consonant together with its vowel sign" {
  expect marked(["அரிசி தேவை", "அருசி தேவை"]) == "அ[ரி]சி தேவை"
}

test "tabs and teleprinter line endings are shown as space" {
  expect marked(["A\tB\r\nC", "A\tB\r\nC"]) == "A\tB \nC"
}

test "the digits in a control character's code are marked, even if the copies agree on it" {
  expect marked(["SEND \u{15} BOATS", "SEND \u{15} BOATS"]) == `SEND [\u{15}] BOATS`
  expect marked(["A\u{7}B\u{202e}C", "A\u{7}B\u{202e}C"]) == `A[\u{07}]B[\u{202e}]C`
}

test "a readable check isn't shown, whether a copy has it or the vote mends it" {
  expect marked(["BOIL WATER\n=ABCDEFGH"]) == "[BOIL WATER]"
  expect marked(["BOIL WATER\r\n=ABCDEFGH", "BOIL WATER\r\n=ABCDEFGH"]) == "BOIL WATER"
  expect marked(["BOIL WATER\n=AxCDEFGH", "BOIL WATER\n=ABCDxFGH", "BOIL WATERx=ABCDEFG"])
    == "BOIL WATER"
}

test "one readable check hides a damaged one that's lined up with it" {
  whole = "GO NOW\n=ABCDEFGH"
  damaged = "GO NOW\n{each("=ABxDEFGH", "ABCDEFGH", "=ABC~", "=ABC3DEFGH")}"
  expect marked(each([whole, damaged], [damaged, whole])) == "GO NOW"
}

test "a damaged check shows as text until it's mended" {
  expect marked(["GO NOW\n=ABxDEFGH"]) == "[GO NOW\n=ABxDEFGH]"
  expect marked(["GO NOW\n=ABCDEFGH", "GO NOW\n=ABCDEFGH kjv~"]) == "GO NOW\n[ kjv]"
}

test "a check isn't shown when only some of the sendings have one" {
  var copies = List<Text>.filled(each(1..4), "BOIL WATER")
  copies.insert(each(0..=copies.size), "BOIL WATER\n=ABCDEFGH")
  expect marked(copies.map(text => text[..])) == "BOIL WATER"
}

test "another copy's words aren't hidden along with a check" {
  (checked, longer) = ("THE WELL IS SAFE\n=ABCDEFGH", "THE WELL IS SAFE FOR WASHING ONLY")
  shown = marked(each([checked, longer], [longer, checked]))
  expect shown.contains(" FOR WASHING ONLY]") and not shown.contains("=")

  whole = "THE CODE IS\n=ABCDEFGH\nDO NOT GO"
  expect marked(["THE CODE IS\n=ABCDEFGH~", whole, whole]) == whole
}

test "a check is no part of a quantity, even in a copy where it's damaged" {
  other = each("BOATS: 12\n=ABCDEFGH", "BOATS: 12\n=ABCDEFGH~", "BOATS: 12\n=AB7DEFGH")
  expect mend(grid_of(["BOATS: 12\n=ABCDEFGH", other])).quantities
    == [Quantity { start: 7, end: 9, is_confirmed: true }]
}

test "a quantity before a check is still held back by doubt at its edge" {
  (short, long) = ("BOATS: 12\n=ABCDEFGH", each("BOATS: 125\n=ABCDEFGH", "BOATS: 125=ABCDEFGH"))
  copies = if long.has('\n') { [short, long, short][..] } else { [short, long, short, long][..] }
  expect marked(copies) == "BOATS: [12]"
}

test "a check with no text before it is shown as a missing start" {
  expect marked(["=ABCDEFGH"]) == "[...]"
  expect marked(["x=ABCDEFGH", "=ABCxDEFGH", "=ABCDEFGHx"]) == "[...]"
}
