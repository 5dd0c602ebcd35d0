import ./tests/radio { push_all }

// Returns each version that comes out, as "id: text".
fn Receiver.hear(edit self, heard: Str) -> List<Text> {
  push_all(edit self, heard).map(mended => "{mended.id}: {mended.marked_text()}")
}

test "a better version comes out after each copy" {
  var receiver = Receiver.new(Limits {})
  expect receiver.hear("e;rZCZCZCZC #0417 #0417 #0417\nSEMD 250 KG RICE\nQXQXQXQX\n")
    == ["1: [SEMD 250 KG RICE]"]
  expect receiver.hear("ZCZZC7C #041 #0417 #0x17\nSEND 280 KG RICE\nQXQQXQX\nkk")
    == ["1: SE[M]D [250 KG] RICE"]

  // This copy has a digit just before the number, so it doesn't confirm where the number begins.
  expect receiver.hear("t4ND 250 KG RICE\nQXQXQXQX\n") == ["1: SE[M]D [250 KG] RICE"]
  expect receiver.hear("ZCZCZCZC #0417 #0417 #0417\nSEND 250 KG RIC").is_empty()
  expect receiver.flush()?.marked_text() == "SEND 250 KG RICE"
  expect receiver.flush() is none
}

test "an update is kept apart from the bulletin that it replaces, when they take turns" {
  first = "ZCZCZCZC #0007 #0007 #0007\nTHE RIVER IS AT 9.4m\nQXQXQXQX\n"
  update = "ZCZCZCZC #0008 #0008 #0008\nTHE RIVER IS AT 9.9m\nQXQXQXQX\n"
  var receiver = Receiver.new(Limits {})
  expect receiver.hear("{first}{update}{first}{update}") == [
    "1: [THE RIVER IS AT 9.4m]",
    "2: [THE RIVER IS AT 9.9m]",
    "1: THE RIVER IS AT 9.4m",
    "2: THE RIVER IS AT 9.9m",
  ]
}

test "Sinhala and Tamil are mended a character at a time" {
  var receiver = Receiver.new(Limits {}), versions = List<Text>()
  for text in ["මීටර් 3.5 வெxளம்", "මීටk් 3.5 வெள்ளம்", "මීටර් 3.5 வெள்ளம்", "මීටර් 3.5 வெள்ளம்"] {
    versions += receiver.hear("ZCZCZCZC #0007 #0007 #0007\n{text}\nQXQXQXQX\n")
  }

  expect versions[2..] == ["1: [මීටර් 3.5 வெள்ளம்]", "1: මීටර් 3.5 வெள்ளம்"]
}

test "a code that isn't a character leaves its place in doubt" {
  var receiver = Receiver.new(Limits {}), versions = List<Text>()
  for code in [u32(0xd800), 0xffff_ffff] {
    _ = receiver.hear("ZCZCZCZC #0007 #0007 #0007\nSEND 1")
    expect receiver.push(code) is none
    versions += receiver.hear("0 KG\nQXQXQXQX\n")
  }

  expect versions[1] == "1: SEND [1\u{fffd}0 KG]"
}

const two_camps = "GALLE CAMP NEEDS 250 KG RICE TODAY.   MATARA CAMP NEEDS 250 KG RICE TODAY."

test "the two pieces of an overlong sending don't confirm each other" {
  var receiver = Receiver.new(Limits { copy_size: 64 })
  expect receiver.hear(sender.frame(9, two_camps)) == [
    "1: [GALLE CAMP NEEDS 250 KG RICE TODAY.   MATARA][...]",
    "2: [...][CAMP NEEDS 250 KG RICE TODAY.]",
  ]
  expect receiver.hear(sender.frame(9, two_camps)) == [
    "1: GALLE CAMP NEEDS 250 KG RICE TODAY.   MATARA[...]",
    "2: [...]CAMP NEEDS 250 KG RICE TODAY.",
  ]
}

test "one sending of a long list confirms nothing under the standard limits" {
  list = List.filled_by(55, camp => "CAMP {camp + 1} NEEDS 250 KG RICE AND 40 KG DHAL").join("\n")
  var receiver = Receiver.new(Limits {})
  versions = push_all(edit receiver, sender.frame(9, list, 4096))
  expect versions.map(mended => mended.copies) == [1, 1]
  expect versions.all(mended => mended.letters.all(letter => letter.is_doubtful))
}

test "a flush in the middle of a sending doesn't make two copies of it" {
  var receiver = Receiver.new(Limits {})
  expect receiver.hear("ZCZCZCZC #0009 #0009 #0009\n{two_camps[..38]}").is_empty()
  expect receiver.flush()?.id == 1
  expect receiver.hear("{two_camps[38..]}\nQXQXQXQX\n")
    == ["2: [...][MATARA CAMP NEEDS 250 KG RICE TODAY.]"]
}

test "the rest of an overlong sending never joins a bulletin with another serial number" {
  update = two_camps.replace("250", "900")
  var receiver = Receiver.new(Limits { copy_size: 64 })
  for _ in 0..2 { _ = receiver.hear(sender.frame(9, two_camps)) }
  expect receiver.hear(sender.frame(10, update)) == [
    "3: [GALLE CAMP NEEDS 900 KG RICE TODAY.   MATARA][...]",
    "4: [...][CAMP NEEDS 900 KG RICE TODAY.]",
  ]
}

test "the last letters of an end marker aren't the next copy's text, or the edge of its number" {
  var receiver = Receiver.new(Limits {})
  _ = receiver.hear(sender.frame(7, "GO"))
  expect receiver.hear("50 KG RICE\nQXQXQXQX\n".repeat(2))[1] == "2: [...][50 KG] RICE"
}

test "the last letters of a start marker aren't text when the header is lost" {
  var receiver = Receiver.new(Limits {})
  expect receiver.hear("ZCZCZCZCBOIL WATER\nQXQXQXQX\n".repeat(2))[1] == "1: BOIL WATER"
}

test "an end marker that's cut by the size limit isn't text" {
  var receiver = Receiver.new(Limits { copy_size: 64 })
  text = "BOIL ALL WELL WATER BEFORE YOU DRINK IT"
  expect receiver.hear(sender.frame(7, text).repeat(2))[1] == "1: {text}[...]"
}

test "two copies that break off after a sentence don't erase the rest" {
  var receiver = Receiver.new(Limits {})
  cut_off = "ZCZCZCZC #0007 #0007 #0007\nTHE BRIDGE IS OPEN."
  whole = sender.frame(7, "THE BRIDGE IS OPEN. DO NOT DRINK THE WATER.")
  expect receiver.hear("{cut_off}{cut_off}{whole}")[2]
    == "1: THE BRIDGE IS OPEN.[ DO NOT DRINK THE WATER.]"
}

test "a copy that breaks off after one camp doesn't confirm the next camp's quantity" {
  var receiver = Receiver.new(Limits {})
  _ = receiver.hear("ZCZCZCZC #0007 #0007 #0007\nGALLE 250 KG RICE.")
  expect receiver.hear(sender.frame(7, "GALLE 250 KG RICE. MATARA 250 KG RICE."))[1]
    == "1: GALLE 250 KG RICE.[ MATARA 250 KG RICE.]"
}

test "a quantity isn't confirmed by a copy in which it's just part of one" {
  (damaged, sent, shown) = each(
    ("SEND I 500 KG RICE", "SEND 1 500 KG RICE", "SEND [I] [500 KG] RICE"),
    ("PAY UST 500 EACH", "PAY USD 500 EACH", "PAY US[T] [500 EACH]"),
    ("GIVE 250\n5G DAILY", "GIVE 250\nMG DAILY", "GIVE [250]\n[5G DAILY]"),
  )
  var receiver = Receiver.new(Limits {})
  expect receiver.hear(sender.frame(7, damaged) + sender.frame(7, sent))[1] == "1: {shown}"
}

test "a header whose marker was lost doesn't take the first words of the text" {
  (heard, shown) = each(
    ("\n#0416 IS CANCELED", "#0416 IS CANCELED"),
    ("STOP\nDRINKING WELL WATER", "STOP\nDRINKING WELL WATER"),
  )
  var receiver = Receiver.new(Limits {})
  expect receiver.hear("#0417 #0417 #0417{heard}\nQXQXQXQX\n".repeat(2))[1] == "1: {shown}"
}

test "a short copy whose end was lost isn't dropped" {
  var receiver = Receiver.new(Limits {})
  _ = receiver.hear("#0417 #0417\nEVACUATE")
  expect receiver.flush()?.marked_text() == "[EVACUATE][...]"
}

test "an update that has lost its marker and two tags is still kept apart by the third" {
  var receiver = Receiver.new(Limits {})
  _ = receiver.hear(sender.frame(7, "THE BRIDGE AT RATNAPURA IS OPEN").repeat(2))
  expect receiver.hear("#0008\nTHE BRIDGE AT RATNAPURA IS SHUT\nQXQXQXQX\n")
    == ["2: [...][#0008\nTHE BRIDGE AT RATNAPURA IS SHUT]"]
}

type Piece = start | end | tag(Bool) | line_break | words(Bool) | code(u32) | flush

test "any jumble of markers and text gives one version for each copy" (pieces: List<Piece>) {
  var receiver = Receiver.new(Limits { copy_size: 64, copies: 3, bulletins: 2 })
  var versions = List<Bulletin?>()
  for piece in pieces {
    var text = ""
    match piece {
      :start => text = "ZCZCZCZC"
      :end => text = "QXQXQXQX"
      :tag(is_first) => text = if is_first { " #0001" } else { " #0002" }
      :line_break => text = "\n"
      :words(is_long) => text = if is_long { "SEND 250 KG OF RICE TO GALLE " } else { "5 " }
      :code(code) => versions.push(receiver.push(code))
      :flush => versions.push(receiver.flush())
    }

    for mended in push_all(edit receiver, text) { versions.push(mended) }
  }

  var seen = Map<Int, Int>()
  for version in versions {
    mended = version else continue
    seen.increment(mended.id)
    expect mended.copies == min(seen[mended.id], 3)
    if mended.copies == 1 { expect mended.letters.all(letter => letter.is_doubtful) }
  }
}
