// Sends copies to a new receiver, and fits the last version into rooms of different sizes.

import ../core/bulletin { Bulletin }
import ../core/sender { frame, frame_with_check }
import ../core/shorten { Room }
import ./radio { garbled, hear_flushing_each, rice }

fn last_version(transmissions: [Text]) -> Bulletin {
  hear_flushing_each(transmissions).last() else panic("no bulletin came out")
}

fn heard_twice(heard: Text) -> Bulletin { last_version([heard, heard]) }

fn sent_twice(text: Str) -> Bulletin { heard_twice(frame(7, text)) }

test "a bulletin that doesn't fit is cut at the last word that does" {
  mended = sent_twice(rice)
  expect mended.short_form(each(26, Int.max_value())) == rice
  expect mended.short_form(each(25, 22)) == "SEND 250 KG RICE TO >>"
  expect mended.short_form(21) == "SEND 250 KG RICE >>"
}

expect Room.of(15) is none and Room.of(16) is not none

test "a bracket that's open at the cut is closed, and takes room" {
  mended = last_version([frame(7, rice)])
  expect mended.short_form(28) == "[{rice}]"
  expect mended.short_form(27) == "[SEND 250 KG RICE TO] >>"
  expect mended.short_form(23) == "[SEND 250 KG RICE] >>"
}

test "what's kept keeps its marks, and the bulletin doesn't change" {
  mended = last_version([frame_with_check(7, rice)])
  expect mended.short_form(21) == "SEND [250 KG] RICE >>"
  expect mended.marked_text() == "SEND [250 KG] RICE TO GALLE."
}

test "the mark of a missing start stays, if any word does" {
  expect heard_twice("{rice}\nQXQXQXQX\n").short_form(24) == "[...]SEND 250 KG RICE >>"
  expect heard_twice("RATNAPURA IS CUT OFF.\nQXQXQXQX\n").short_form(16) == ">>"
}

test "the mark of a missing end goes with what's cut" {
  mended = heard_twice("ZCZCZCZC #0007 #0007 #0007\n{rice}")
  expect mended.short_form(31) == "{rice}[...]"
  expect mended.short_form(30) == "{rice} >>"
}

test "a line break takes room, and any white space at the cut is dropped" {
  mended = sent_twice("BOIL ALL WELL WATER.\nSTAY INDOORS TONIGHT.")
  expect mended.short_form(28) == "BOIL ALL WELL WATER.\nSTAY >>"
  expect mended.short_form(27) == "BOIL ALL WELL WATER. >>"

  space = each("\r\n", " \t ", "\u{a0}", "\u{c}")
  expect sent_twice("BOIL WATER.{space}IMMEDIATELY.").short_form(22) == "BOIL WATER. >>"
}

test "the room is counted in code points" {
  mended = sent_twice("ජලය උතුරවා බොන්න.")
  expect mended.short_form(17) == "ජලය උතුරවා බොන්න."
  expect mended.short_form(16) == "ජලය උතුරවා >>"
}

test "escapes are kept, and take room" {
  gate = sent_twice("USE GATE [B] AT THE SCHOOL.")
  expect gate.short_form(17) == `USE GATE \[B\] >>`
  expect gate.short_form(16) == "USE GATE >>"

  bell = sent_twice("BOIL \u{7} ALL WELL WATER.")
  expect bell.short_form(16) == `BOIL [\u{07}] >>`
}

test "if the first word doesn't fit, there's only the sign that there's more" {
  mended = sent_twice("KAHATAGASDIGILIYA IS CUT OFF.")
  expect mended.short_form(20) == "KAHATAGASDIGILIYA >>"
  expect mended.short_form(19) == ">>"
}

test "a mark still takes in a consonant together with its vowel sign" {
  mended = last_version([frame(7, "அரிசி தேவை உடனடியாக"), frame(7, "அருசி தேவை உடனடியாக")])
  expect mended.short_form(16) == "அ[ரி]சி தேவை >>"
}

// The copies have these texts, and the check of `meant`.
fn mismatched(meant: Str, texts: [Str]) -> Bulletin {
  mended = last_version(texts.map(text => garbled(meant, text)))
  expect mended.state is :mismatched
  mended
}

test "a mismatched bulletin whose doubt is all past the cut is all doubtful" {
  mended = mismatched(rice, ["SEND 280 KG RICE TO GAxLE.", "SEND 280 KG RICE TO GALLE."])
  expect mended.short_form(28) == "SEND 280 KG RICE TO GA[x]LE."
  expect mended.short_form(each(27, 24)) == "[SEND 280 KG RICE TO] >>"
  expect mended.short_form(each(23, 22)) == "[SEND 280 KG RICE] >>"
  expect mended.marked_text() == "SEND 280 KG RICE TO GA[x]LE."
}

test "a mismatched bulletin that keeps a doubtful letter is cut as any other is" {
  mended = mismatched(rice, ["SEND 280 KG RxCE TO GALLE.", "SEND 280 KG RICE TO GALLE."])
  expect mended.short_form(21) == "SEND 280 KG R[x]CE >>"
  expect mended.short_form(20) == "[SEND 280 KG] >>"
}

test "a control character's code isn't mark enough for a mismatched short form" {
  mended =
    mismatched("GO \u{7} NORTH AT DAWN", ["GO \u{7} SOUTH AT DxWN", "GO \u{7} SOUTH AT DAWN"])
  expect mended.short_form(20) == `[GO \u{07} SOUTH] >>`
}

test "a mismatched bulletin shows no word that it has no room to mark" {
  meant = "KAHATAGASDIGILIYA IS SHUT."
  mended = mismatched(meant, ["KAHATAGASDIGILIYA IS OPxN.", "KAHATAGASDIGILIYA IS OPEN."])
  expect mended.short_form(22) == "[KAHATAGASDIGILIYA] >>"
  expect mended.short_form(21) == ">>"
}

test "a number in several groups is kept whole or not at all, confirmed or not" {
  appeal = "GALLE NEEDS 1 500 KG RICE TODAY."
  once = last_version([frame(7, appeal)])
  expect once.short_form(24) == "[GALLE NEEDS] >>"
  expect once.short_form(25) == "[GALLE NEEDS 1 500 KG] >>"
  expect sent_twice(appeal).short_form(each(16, 22)) == "GALLE NEEDS >>"
  expect sent_twice(appeal).short_form(23) == "GALLE NEEDS 1 500 KG >>"
}

test "so is an amount with its currency and its unit, even if that leaves no word" {
  grant = sent_twice("GALLE GETS Rs 5 million TODAY.")
  expect grant.short_form(each(17, 25)) == "GALLE GETS >>"
  expect grant.short_form(26) == "GALLE GETS Rs 5 million >>"
  expect sent_twice("Rs 25 000 000 million IS SENT.").short_form(16) == ">>"
}

test "a Sinhala list is cut between its lines" {
  list = "ගාල්ල 50\nමාතර 20\nකළුතර 10"
  mended = sent_twice(list)
  expect mended.short_form(each(16, 18)) == "ගාල්ල 50 >>"
  expect mended.short_form(each(19, 24)) == "ගාල්ල 50\nමාතර 20 >>"
  expect mended.short_form(25) == list
}
