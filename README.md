# Mender
Mender is a library that mends text bulletins which arrive garbled over the radio. It was written
for a flood relief project, which sends each bulletin several times when the phone lines are down.

Your C program runs the radio, and pushes each character that it decodes into a *receiver*. Some of
those characters are wrong, missing or spurious. The receiver finds the *copies* of each bulletin,
lines them up and takes a vote at each *place*. After every copy it gives you a better version of
that bulletin, with brackets around whatever is still in doubt. If the sender adds a *check*, the
receiver can also tell you when the text is right. Bulletins can be in any script, including Sinhala
and Tamil.

## Send and receive a bulletin
This program, [hosts/c/example.c](hosts/c/example.c), frames a bulletin under the serial number 7,
and prints what goes on the air. It then passes that to a receiver three times, with a different
wrong character each time.

```c
#include <stdio.h>
#include <string.h>
#include "mender.h"

// Stands in for the radio. It pushes one copy with a wrong character, and prints what comes out.
static void transmit(mender_Text copy, size_t wrong_at, mender_Receiver *receiver) {
  for (size_t at = 0; at < copy.size; at++) {
    // `push` takes code points. This text is ASCII, so each byte is one.
    uint32_t code = at == wrong_at ? 'x' : (uint8_t)copy.data[at];
    mender_BulletinOrNone result = mender_Receiver_push(receiver, code);
    if (!result.is_some) continue;

    bool is_verified = result.value.state == mender_State_verified;
    mender_Text text = mender_Bulletin_marked_text(&result.value);
    printf("%s: %.*s\n", is_verified ? "verified" : "not verified", (int)text.size, text.data);
    mender_drop_Text(&text);
    mender_drop_Bulletin(&result.value);
  }
}

int main(void) {
  mender_Limits limits = mender_Limits_standard();
  const char *words = "SEND 250 KG RICE TO GALLE.";
  mender_TextOrUnsendable copy =
      mender_frame_with_check(7, (mender_Str){words, strlen(words)}, limits.copy_size);
  if (copy.kind != mender_TextOrUnsendable_ok) return 1;
  fwrite(copy.ok.data, 1, copy.ok.size, stdout);

  mender_Receiver receiver;
  mender_Receiver_new(&limits, &receiver);
  transmit(copy.ok, 33, &receiver);
  transmit(copy.ok, 40, &receiver);
  transmit(copy.ok, 49, &receiver);
  mender_drop_Receiver(&receiver);
  mender_drop_Text(&copy.ok);
}
```

Build the library and run the example from the top of the project:

```sh
stet release mender.stet --lib c -o out
cc -O2 -iquote out hosts/c/example.c out/mender_rt.c out/libmender.a -pthread -o out/example
out/example
```

It prints this:

```text
ZCZCZCZC #0007 #0007 #0007
SEND 250 KG RICE TO GALLE.
=JDOPHFOD
QXQXQXQX
not verified: [SEND 2x0 KG RICE TO GALLE.]
verified: SEND [250 KG] RICE TO GALLE.
verified: SEND 250 KG RICE TO GALLE.
```

The first copy doesn't match its check, so all of it is in doubt. The first two hold every right
character between them, so the text is verified. The quantity stays in brackets until the third,
because it takes two copies that have all of it to confirm it.

For a real receiving program, start from [hosts/c/listen.c](hosts/c/listen.c), which decodes UTF-8
from its standard input. Build it in the same way, and give it hosts/c/sample.txt to try it.

## Calling it
Start from [hosts/c/listen.c](hosts/c/listen.c). The generated out/mender.h documents every field.

| Function | What it does |
|-|-|
| `mender_Limits_standard` | Gives limits that you may change: 2,048 characters in a copy, 9 copies of a bulletin and 64 bulletins |
| `mender_Receiver_new` | Makes a receiver for one channel. Use it from one thread at a time |
| `mender_Receiver_push` | Takes a code point, or U+FFFD for one that couldn't be decoded. Returns a bulletin if that ended a copy |
| `mender_Receiver_flush` | Call it when the signal goes, and during a fade if you like. Returns a bulletin if a copy's end marker was lost. Text that follows before the next marker can't vote with that copy |
| `mender_Bulletin_marked_text` | Gives UTF-8 for a person to read, with a size and no zero byte. `[...]` is a start or an end that wasn't heard |
| `mender_Bulletin_short_form` | Takes a bulletin and a room of at least 16 characters, and gives as much of the marked text as fits. See [Short forms](#short-forms) |
| `mender_frame` | Takes a serial number, a text and the receivers' `copy_size`, and gives the sender one copy, ready to send. It refuses a text that's `blank`, `looks_like_marker` or is `too_long` |
| `mender_frame_with_check` | Does the same, and adds a check |

A bulletin has its `state`, its `letters`, each with `is_doubtful`, and its `quantities`, each with
`is_confirmed`. It replaces any earlier one with the same `id`. Free what you get with
`mender_drop_Bulletin`, `mender_drop_Text` and `mender_drop_Receiver`.

If you push long static instead of flushing, two copies that both lose their ends can come out as
two bulletins with one number. A flush during a fade costs a vote if one copy loses its end there
and the next loses its start.

A text can have 27 characters fewer than `copy_size`, so 2,021 under the standard limits, or 2,011
with a check. Give `frame` the smallest limit that any receiver has. A copy that's over a receiver's
limit comes as two bulletins, and only the first shows its serial number. If it's over twice the
limit, its middle is lost.

`push` accepts any code. A limit, a room or a serial number out of range, invalid UTF-8 for `frame`,
or a lack of memory aborts the process, unless the call is inside `mender_TRY`. If you give that a
heap, free the call's results inside a `mender_TRY` with the same heap.

The push that ends a copy does the work, so don't make it from an audio callback. With nine copies
it takes about 10 ms for 300 characters. For 2,000 it takes half a second and 16 MB, or two seconds
or so if it's badly garbled or has no header and has to be compared with 64 others. The search
for a reading that matches a check adds up to about a tenth of a second to those.

## Short forms
A short form fits a bulletin on a small screen. Its *room* is a number of code points, and
everything counts, including brackets, backslashes and line breaks.

    mender_Text text = mender_Bulletin_short_form(&bulletin, 21);
    fwrite(text.data, 1, text.size, stdout);
    mender_drop_Text(&text);

If the marked text fits, you get exactly that. Otherwise you get as many of the first words as fit,
with their marks and escapes, and then a space and `>>`. A quantity is kept whole or not at all,
whether or not it's confirmed. White space at the cut is dropped, and an open bracket is closed. The
`[...]` of a missing start stays, and that of a missing end goes. If none fits, you get just `>>`.

| Marked text | Room | Short form |
|-|-|-|
| `SEND [250 KG] RICE TO GALLE.` | 21 | `SEND [250 KG] RICE >>` |
| `[SEND 250 KG RICE TO GALLE.]` | 23 | `[SEND 250 KG RICE] >>` |
| `[...]SEND 250 KG RICE TO GALLE.` | 24 | `[...]SEND 250 KG RICE >>` |
| `GALLE GETS Rs 5 million TODAY.` | 25 | `GALLE GETS >>` |
| `KAHATAGASDIGILIYA IS CUT OFF.` | 19 | `>>` |
| `SEND 280 KG RICE TO GA[x]LE.`, mismatched | 22 | `[SEND 280 KG RICE] >>` |

As in the last row, a mismatched bulletin's words are never shown without a mark. If all of its
doubt is past the cut, all that's kept goes in brackets, and those take room too.

A `>>` in the text isn't escaped, so a bulletin that ends with one looks as if it had been cut.

You can shorten any version as often as you like, which changes neither it nor the receiver. It
takes under a millisecond for 2,000 characters.

## On the air
    ZCZCZCZC #0417 #0417 #0417
    The text, on any number of lines.
    QXQXQXQX

A marker is found with up to two errors. The serial number, from 0000 to 9999, is *readable* when
two of its three sendings agree, and then it begins a copy even if the marker was lost. The text may
mention any other number, even the one that a damaged tag was changed to. **Give any changed text a
new serial number,** or the old copies may outvote the change. An update that loses its whole header
may be outvoted too. A check usually keeps it apart, but don't rely on that.

Damage that forms a marker or a header may split a sending, and with a marker, the halves can
confirm each other. **Put a word between two serial numbers in a text,** since one wrong digit turns
`#0415 #0416` into a header. It takes 14 characters between them to rule that out, as in
`#0415 AND BULLETIN #0416`.

Copies are compared by the characters that could be decoded, so U+FFFD never makes two of them
alike. **An idle pattern such as `RYRY…` can't be told from text.** Copies whose starts were lost
begin with it, and enough of it can merge unrelated bulletins, so don't push it.

A *quantity* is a word with a digit in it, together with a unit of one word: `9.4m`, `250 KG`,
`Rs 5 million`. A number that's spelled out is voted on like any other word, and is never listed.

A Sinhala word or a currency before a number is part of it too. So **give each item of such a list
its own line, or put a comma after its number,** as in `ගාල්ල 50, මාතර 20`. Otherwise the whole line
is one quantity, which isn't confirmed until two copies have all of it.

## Checks
    ZCZCZCZC #0007 #0007 #0007
    SEND 250 KG RICE TO GALLE.
    =JDOPHFOD
    QXQXQXQX

The eight letters spell the common CRC-32 of the serial number's four digits followed by the text,
in UTF-8, with the highest hex digit first and A to P for 0 to F. A last line of exactly that form
is a *readable* check, in a copy or once mended, and isn't shown. A damaged one may show as text
until it's mended. A text whose own last line has that form is refused as `looks_like_marker`, with
a check or without.

| State | What it means | What's marked |
|-|-|-|
| `verified` | The text and its serial number match a check | Only a quantity that fewer than two sendings had all of |
| `mismatched` | It has a serial number and a readable check, but nothing matched | What the vote leaves in doubt, or all of it if that's no letter |
| `unchecked` | Anything else | What the vote leaves in doubt |

If the vote doesn't match, other *readings* are tried, likeliest first. A reading takes what some
copy has at each place, which may be nothing. At most 4,096 are tried for each version. Then each
copy's own text is tried with every copy's readable check, so it's enough that one has just the
right text and another the right check. With nine copies that's at most 162 more tries, so about one
in a million of the versions with no right text is verified wrongly. A check catches accidents, and
anyone can forge one. A verified bulletin keeps its text for as long as the receiver keeps the
bulletin, and later copies can only confirm its quantities.

A copy doesn't join a bulletin whose readable checks are all more than three errors from its own,
and one that verifies alone doesn't join a bulletin that's verified with another text. That keeps an
update apart even under its old number. **But a copy of an update whose check is lost or unreadable
can join the old bulletin.** If that's verified, you're shown the old text again, still verified,
with no sign of the change, however many such copies come. If it isn't, the two texts are voted on
together. It takes a readable check on both sides to keep them apart, so still give an update a new
number.

## What's proved
These hold whatever is pushed, for every bulletin that `push` or `flush` returns. They're numbered
as the rules are in [NOTES.md](NOTES.md). A *place* is a column of the copies once they're lined up.
Rules 5, 7 and 8 are about unverified bulletins, and leave out the places of a readable check.

1. **Characters.** Each copy is an unbroken stretch of what was pushed, and lining it up loses,
   repeats and moves none of its characters. The bulletin takes at most one character from each
   place, in order. If it's unverified, it skips a place only if most copies have nothing there or
   the place is a readable check's.
2. **Quantities.** A quantity is confirmed only if copies from two sendings have all of it, and
   otherwise all of it is doubtful. Two *sendings* have a marker or a readable header between them.
   In the bulletin and in both copies, a confirmed quantity is whole words. It doesn't stop at a
   digit when another word follows on its line, or begin right after a digit on its line. In an
   unverified bulletin, both copies have it at the place where it's shown. In a verified one that's
   only tested.
3. **Serial numbers.** Copies whose headers were read as different numbers are never merged, and a
   bulletin shows only its copies' number. A header is read as a number just when two whole tags,
   such as `#0417`, agree in its first 23 characters, even if its marker was lost. Once a readable
   header has its line break within those 23, no tag on that line is read as part of a later one.
   No two bulletins share an `id`, and an `id` that has a number keeps it. That a copy keeps its
   number and its text, whichever character of its header is wrong, is only tested.
4. **Digits.** Each one is doubtful or part of a confirmed quantity. That covers 0 to 9, ¼, ½, ¾,
   and the Sinhala and Tamil digits and number signs.
5. **Doubt.** A character is doubtful unless at least two copies have it at its place. They must
   outnumber the copies for each rival character, and also the copies that plainly lack it. A copy
   *plainly lacks* it if its gap there is three places or fewer, and isn't at a lost start or end.
6. **Limits.** The bulletins, their copies and the buffered characters stay within the limits that
   you gave. A copy has at most one character over `copy_size`, and a bulletin has no more places
   than its copies have characters. A verified text is no longer than the copies that it came from,
   taken together. `push` and `flush` always end, and never panic unless a 64-bit count of markers
   or bulletins runs out.
7. **Close votes.** Any place that's left out inside a confirmed quantity, or right at either edge,
   has at least two more votes for nothing than for characters.
8. **Stretches.** Two or more characters in a row that are each voted out by a lead of one stay in
   the bulletin, as doubtful, if their copy lacks nothing right beside them. A start or an end that
   it heard counts as nothing lacking. Nothing else that's voted out stays.
9. **Sending.** That a text which `frame` accepts comes back whole **isn't proved.** On every call,
   `frame` checks that the text and any check are read back as one whole copy. The rest is tested.
10. **Verified.** Exactly the text that's shown, under the number that's shown, matches a check. The
    text begins a reading of the bulletin's own copies, as they were when it was verified. The check
    is the rest of that reading, or else one of those copies' last line. The bulletin has its start
    and its end, and only its unconfirmed quantities are doubtful. That the check is the common
    CRC-32 of all of that number and text is only tested.
11. **Later copies.** An `id` that's verified stays verified, with the same text.
12. **Mismatched.** An unverified bulletin is mismatched just when it has a serial number and a
    readable check was found. Then it has a doubtful letter, or else it has no text and shows
    `[...]`. The mark needn't be on what's wrong, so a wrong quantity can still be confirmed.

`marked_text` is proved too. It shows the bulletin's letters in order, with a return as a space and
a code in place of a control character. Each doubtful letter and each code is in brackets, and
`[...]` stands for a missing start or end. It always ends, and never panics.

So is `short_form`, for any bulletin and any room of 16 or more. It always ends, and never panics.

13. **Room.** It never has more characters than its room, and it's exactly the marked text if that
    fits.
14. **Marks.** If the marked text doesn't fit, the short form is just `>>`, or it's the first words
    and then a space and `>>`, outside any bracket. Whatever is in brackets in the marked text is
    in brackets there too. A mismatched bulletin's kept words have at least one mark, and any other
    bulletin's gain none.

For rule 17, it's proved that the cut never falls inside any of the bulletin's `quantities`. Which
words belong to a quantity is proved only as far as rule 2 says.

## Where the proofs stop
- They don't say that a copy was put with the right bulletin, or lined up well. If the lining up
  puts one camp's `50 KG` opposite another's, they count as the same place.
- They count only the copies that a bulletin has kept. Which copies and bulletins are forgotten, and
  that it happens only at your limits, is only tested.
- Rules 7 and 8 count the votes that were cast. Which copies have no vote, because they were cut
  off or faded, is only tested.
- Finding an unverified bulletin's readable checks, and which places are theirs, is only tested.
  It's proved that if none is found, no place is hidden.
- They don't say that a copy keeps all of the text that was heard, or that it's free of static and
  of pieces of its header.
- They take the word of the code that finds markers. Damage that happens to look like a marker or a
  header makes two sendings of one, and the second may have another number. A header that's split by
  `flush` or the size limit may be unreadable.
- They say what may be shown, and not that anything is. A receiver that returned nothing, marked
  everything or verified nothing would meet them.
- They don't limit time, or the memory that's used during a call. Both grow with the square of
  `copy_size`, and running out of memory isn't ruled out if you set it very high.

## What's only tested
Finding markers, where a header ends and its text begins, grouping by similarity and that U+FFFD
plays no part in it, how good the lining up is, that it keeps a lost stretch in one piece, that a
copy has no vote where it was cut off, and whether a longer gap is a fade or a vote for nothing. So
are keeping bulletins apart by a single tag, the other rules for units, the digits of other scripts,
holding back a quantity for a doubtful space, marking whole Sinhala and Tamil signs, which texts
`frame` refuses, the C caller, and that bulletins come out and get better at all. The C tests run
long streams of static and of copies in a 256 KB heap.

Of checks, these are only tested: the order of the readings, that at most 4,096 are tried, that the
right one is found if a copy is undamaged or there are no more than that, that one copy's text is
verified by another's check, keeping an update apart, and that any two sendings with all of a
verified quantity do confirm it.

Of short forms, it's only tested that no more words are dropped than have to be, so one that gave
`>>` for everything too long would meet the proofs. So is which of a mismatched bulletin's words
gain brackets, and that a control character's code isn't taken for its mark. The tests compare short
forms with a slow model, in every room up to the marked text's size.

Limits, rooms, serial numbers and UTF-8 that come from C are checked at run time.

This is how 300 bulletins of about 80 characters fared on the simulated radio in
tests/channel.tests, with `rounds: 100` and no check:

| Characters damaged | Copies with a fade | Exact after 3 copies | After 5 | After 9 |
|-|-|-|-|-|
| 3% | none | 90% | 100% | 100% |
| 5% | 25% | 46% | 90% | 99.7% |
| 10% | 25% | 8% | 50% | 95% |

And this is how many of 300 were verified, with `has_check: true`. None was verified wrongly, in any
version.

| Characters damaged | Copies with a fade | After 1 copy | After 2 | After 3 | After 5 | Wrongly |
|-|-|-|-|-|-|-|
| 3% | none | 14 (5%) | 269 (90%) | 297 (99%) | 300 (100%) | 0 |
| 5% | 25% | 1 (0.3%) | 122 (41%) | 261 (87%) | 300 (100%) | 0 |
| 10% | 25% | 0 | 12 (4%) | 153 (51%) | 287 (96%) | 0 |

The rest of this page is about bulletins that aren't verified, which includes mismatched ones.

**Confirmed doesn't mean certain.** Two copies that both lose a zero agree on `100 KG` for
`1000 KG`, until a copy that has it arrives. And two with the same wrong digit outvote a third. In
the runs with no check, up to about 1 confirmed quantity in 300 differed from what was sent, and up
to 4 of the 300 bulletins had an error and no mark. Later copies can overturn a confirmation.

**Unmarked doesn't mean complete.** If two of three copies lose the same `NOT`, it stays, as
`IS[ NOT] SAFE`, and so does a burst of static in the third. But these can still vanish unmarked:
- A single character that most copies lack. Inside a quantity or at its edge, a lead of one leaves
  that unconfirmed. Beyond the space, as with the `1` of `1 500 KG`, it doesn't.
- Anything that's voted out by a lead of two, as when three of four copies lose it.
- Words whose copy lacks something right beside them, or that are at a start or an end that it lost.
  Those look just like static. So can five or more characters with any other damage within a
  character or two of them.
- Anything that every copy lost, and the changes in an update that's outvoted.

Now and then a few characters are shown twice with no mark, as in `DO NOT CROROSS`, when two copies
break off at the same point and a third fades just before it. Another whole copy usually mends that.
