# Mender
Mender is a library that mends text bulletins which arrive garbled over the radio. It was written
for a flood relief project, which sends each bulletin several times when the phone lines are down.

Your C program runs the radio, and pushes each character that it decodes into a *receiver*. Some of
those characters are wrong, missing or spurious. The receiver finds the *copies* of each bulletin,
lines them up and takes a vote at each *place*. After every copy it gives you a better version of
that bulletin, with brackets around whatever is still in doubt. If the sender adds a *check*, the
receiver can also tell you when the text is right. Bulletins can be in any script, including Sinhala
and Tamil.

## Send and receive a bulletin
This program, [hosts/c/example.c](hosts/c/example.c), frames a bulletin under the serial number 7,
and prints what goes on the air. It then passes that to a receiver three times, with a different
wrong character each time.

```c
#include <stdio.h>
#include <string.h>
#include "mender.h"

// Stands in for the radio. It pushes one copy with a wrong character, and prints what comes out.
static void transmit(mender_Text copy, size_t wrong_at, mender_Receiver *receiver) {
  for (size_t at = 0; at < copy.size; at++) {
    // `push` takes code points. This text is ASCII, so each byte is one.
    uint32_t code = at == wrong_at ? 'x' : (uint8_t)copy.data[at];
    mender_BulletinOrNone result = mender_Receiver_push(receiver, code);
    if (!result.is_some) continue;

    bool is_verified = result.value.state == mender_State_verified;
    mender_Text text = mender_Bulletin_marked_text(&result.value);
    printf("%s: %.*s\n", is_verified ? "verified" : "not verified", (int)text.size, text.data);
    mender_drop_Text(&text);
    mender_drop_Bulletin(&result.value);
  }
}

int main(void) {
  mender_Limits limits = mender_Limits_standard();
  const char *words = "SEND 250 KG RICE TO GALLE.";
  mender_TextOrUnsendable copy =
      mender_frame_with_check(7, (mender_Str){words, strlen(words)}, limits.copy_size);
  if (copy.kind != mender_TextOrUnsendable_ok) return 1;
  fwrite(copy.ok.data, 1, copy.ok.size, stdout);

  mender_Receiver receiver;
  mender_Receiver_new(&limits, &receiver);
  transmit(copy.ok, 33, &receiver);
  transmit(copy.ok, 40, &receiver);
  transmit(copy.ok, 49, &receiver);
  mender_drop_Receiver(&receiver);
  mender_drop_Text(&copy.ok);
}
```

Build the library and run the example from the top of the project:

```sh
stet release mender.stet --lib c -o out
cc -O2 -iquote out hosts/c/example.c out/mender_rt.c out/libmender.a -pthread -o out/example
out/example
```

It prints this:

```text
ZCZCZCZC #0007 #0007 #0007
SEND 250 KG RICE TO GALLE.
=JDOPHFOD
QXQXQXQX
not verified: [SEND 2x0 KG RICE TO GALLE.]
verified: SEND [250 KG] RICE TO GALLE.
verified: SEND 250 KG RICE TO GALLE.
```

The first copy doesn't match its check, so all of it is in doubt. The first two hold every right
character between them, so the text is verified. The quantity stays in brackets until the third,
because it takes two copies that have all of it to confirm it.

For a real receiving program, start from [hosts/c/listen.c](hosts/c/listen.c), which decodes UTF-8
from its standard input. Build it in the same way, and give it hosts/c/sample.txt to try it.

## The calls
The generated out/mender.h documents every field.

| Function | What it does |
|-|-|
| `mender_frame` | Takes a serial number from 0 to 9999, a text and the receivers' `copy_size`, and gives one copy that's ready to send. It refuses a text that's `blank`, `looks_like_marker` or is `too_long`. |
| `mender_frame_with_check` | Does the same, and adds a check. |
| `mender_Limits_standard` | Gives limits that you may change. They allow 2,048 characters in a copy, and keep 9 copies each of 64 bulletins. |
| `mender_Receiver_new` | Makes a receiver for one channel. |
| `mender_Receiver_push` | Takes a code point, or U+FFFD for a character that couldn't be decoded. It returns a bulletin if that ended a copy. |
| `mender_Receiver_flush` | Tells the receiver that a transmission is over. It returns a bulletin if a copy's end marker was lost. |
| `mender_Bulletin_marked_text` | Gives the text for a person to read, in UTF-8, with a size and no zero byte. |
| `mender_Bulletin_short_form` | Gives as much of the marked text as fits on a small screen. |

Free what you get with `mender_drop_Bulletin`, `mender_drop_Text` and `mender_drop_Receiver`.

## Reading a bulletin
Each bulletin that you get replaces any earlier one with the same `id`. It has a `state`, a list of
`letters`, each with `is_doubtful`, and a list of `quantities`, each with `is_confirmed`.

In the marked text, doubtful letters are in brackets, and `[...]` stands for a start or an end that
wasn't heard. A control character is shown by its code, as in `[\u{1b}]`, and is always in brackets.

A *quantity* is a word with a digit in it, together with a unit of one word, as in `9.4m`, `250 KG`
or `Rs 5 million`. It's *confirmed* only when two sendings of the bulletin agree on all of it. A
number that's spelled out is voted on like any other word.

| State | What it means | What's marked |
|-|-|-|
| `verified` | The text and its serial number match a check. | Only a quantity that isn't confirmed yet is marked. |
| `mismatched` | It has a serial number and a readable check, but nothing matched. | Whatever the vote leaves in doubt is marked. If that's no letter, all of it is. |
| `unchecked` | It lacks a serial number or a readable check. | Whatever the vote leaves in doubt is marked. |

### Short forms
A short form fits a bulletin into a *room* of 16 code points or more. Everything counts, including
brackets, backslashes and line breaks. You can shorten any version as often as you like.

If the marked text fits, you get exactly that. Otherwise you get as many of the first words as fit,
with their marks and escapes, and then a space and `>>`. A quantity is kept whole or not at all,
whether or not it's confirmed. White space at the cut is dropped, and an open bracket is closed. The
`[...]` of a missing start stays, and that of a missing end goes. If no word fits, you get just
`>>`, with no mark of any kind.

| Marked text | Room | Short form |
|-|-|-|
| `SEND [250 KG] RICE TO GALLE.` | 21 | `SEND [250 KG] RICE >>` |
| `[SEND 250 KG RICE TO GALLE.]` | 23 | `[SEND 250 KG RICE] >>` |
| `[...]SEND 250 KG RICE TO GALLE.` | 24 | `[...]SEND 250 KG RICE >>` |
| `GALLE GETS Rs 5 million TODAY.` | 25 | `GALLE GETS >>` |
| `KAHATAGASDIGILIYA IS CUT OFF.` | 19 | `>>` |
| `SEND 280 KG RICE TO GA[x]LE.`, mismatched | 22 | `[SEND 280 KG RICE] >>` |

As in the last row, a mismatched bulletin's words are never shown without a mark. If all of its
doubt is past the cut, all that's kept goes in brackets, and those take room too.

## On the air
    ZCZCZCZC #0007 #0007 #0007
    SEND 250 KG RICE TO GALLE.
    =JDOPHFOD
    QXQXQXQX

A copy has a start marker, a header of three *tags*, a text of any number of lines, an optional
check and an end marker. A marker is found with up to two errors. The serial number is *readable*
when two tags agree, and then it begins a copy even if the marker was lost. A *sending* is what
comes between one marker or readable header and the next.

A check's eight letters spell the common CRC-32 of the serial number's four digits followed by the
text, in UTF-8, with the highest hex digit first and A to P for 0 to F. A last line of exactly that
form is a *readable* check, in a copy or once mended, and isn't shown. A damaged one may show as
text until it's mended. Both `frame` calls refuse a text whose own last line has that form.

If the vote doesn't match the check, the receiver tries up to 4,096 *readings*, likeliest first. A
reading takes what some copy has at each place, which may be nothing. Then it tries each copy's own
text with every copy's readable check, which is at most 162 more tries with nine copies. Once a
bulletin is verified, its text never changes, and later copies can only confirm its quantities.

A copy doesn't join a bulletin whose readable checks are all more than three errors from its own.
Nor does one that verifies alone join a bulletin that's verified with another text.

## Limits that you have to allow for
### When you send
- **Give any changed text a new serial number.** Otherwise the old copies may outvote the change, or
  a verified bulletin may go on showing its old text, still verified. A check keeps an update apart
  only if it's readable on both sides. An update that loses its whole header runs the same risk.
- **Give `frame` the smallest `copy_size` that any receiver has.** A text can have 27 characters
  fewer than that, so 2,021 under the standard limits, or 2,011 with a check. A copy that's over a
  receiver's limit comes as two bulletins, and only the first shows its serial number. If it's over
  twice the limit, its middle is lost.
- **Put 14 characters between two serial numbers in a text,** as in `#0415 AND BULLETIN #0416`. One
  wrong digit turns `#0415 #0416` into a header, and the rest of the text into another bulletin.
- **Give each item of a Sinhala list its own line, or put a comma after its number,** as in
  `ගාල්ල 50, මාතර 20`. A Sinhala word or a currency before a number is part of its quantity, so
  otherwise the whole line is one quantity, which two copies have to have all of.
- **Don't begin with a very short line, or with the bulletin's own number.** A missing or spurious
  character in the header can cost you those.
- **Don't end a text with `>>`.** It isn't escaped, so the bulletin looks as if it had been cut.

### When you run a receiver
- **Flush when a transmission is over, and not during a fade.** Text that follows a flush can't vote
  with the text before it, so a flush in each fade can keep a bulletin from ever being whole. With
  nine faded copies, 17 of 200 runs were verified with those flushes, and all 200 without.
- **Don't push long static in place of that flush.** A check that's followed by static in place of
  the end marker is ignored, so a wrong text comes out unchecked and not mismatched. And two copies
  that both lose their ends can come out as two bulletins with one number.
- **Don't push an idle pattern such as `RYRY…`.** It can't be told from text, and enough of it can
  merge unrelated bulletins whose starts were lost. A run of U+FFFD never does that.
- **If your channel adds a return to each line break, take it out before you push.** It spoils the
  check of a text of several lines, which then stays mismatched.
- **Use a receiver from one thread at a time, and not from an audio callback.** The push that ends a
  copy does all of the work, as the table below shows. Its time and memory grow with the square of
  `copy_size`.
- **Keep your arguments in range.** `push` accepts any code. But a limit, a room or a serial number
  that's out of range, invalid UTF-8 for `frame`, or a lack of memory aborts the process, unless the
  call is inside `mender_TRY`. If you give that a heap, free the call's results inside a
  `mender_TRY` with the same heap.

| The push that ends | It took about |
|-|-|
| A ninth copy of 300 characters | 10 ms |
| A ninth copy of 2,000 characters | 0.4 s and 15 MB, or 0.6 s and 20 MB if the copies are badly garbled |
| A copy of 2,000 characters with no header, against 64 bulletins that have nine such copies each | 3.3 s, or 4.1 s if those are badly garbled |

The search for a reading that matches a check adds up to about a tenth of a second. A short form
takes under a millisecond.

### When you read a bulletin
**Send a check whenever you can, and trust a verified bulletin most.** Of the versions that have no
right text, about one in a million is verified wrongly. A check only catches accidents, and anyone
can forge one. A bulletin that isn't verified can mislead you in these ways:
- **A confirmed quantity can be wrong.** Two copies that both lose a zero agree on `100 KG` for
  `1000 KG`, and two with the same wrong digit outvote a third. Later copies can overturn that.
  Damage that forms a marker splits a sending in two, and the halves can confirm each other.
- **A mismatched bulletin's mark needn't be on what's wrong.** If two copies have `280` for `250`
  and one has `RxCE`, only that letter is marked, and `280 KG` is confirmed.
- **A mismatched bulletin can be sound.** That happens when one of its copies fades into another
  bulletin's check, and it lasts while that copy is kept.
- **A bulletin that broke off can be finished with another's words,** with no mark, if the other's
  copies have lost their headers and begin in the same way.
- **A list can lose its middle.** If one copy has just its first lines and another just its last,
  the two ends can be laid over each other with no `[...]`.
- **A few characters can be shown twice with no mark,** as in `DO NOT CROROSS`, when two copies
  break off at the same point and a third fades just before it. A further whole copy usually mends
  that.
- **Text can vanish with no mark.** If two of three copies lose the same `NOT`, it stays, as
  `IS[ NOT] SAFE`, and so does a burst of static in the third. But these don't stay:
  - A single character is dropped if most copies lack it. If that's the `1` of `1 500 KG`, then
    `500 KG` can be confirmed.
  - Any stretch is dropped if it loses by two votes, as when three of four copies lack it.
  - Words are dropped if their copy lacks something right beside them, or if they're at a start or
    an end that it lost, since they look just like static. Five or more characters can be dropped
    too, if there's other damage within a character or two of them.
  - Nothing can restore what every copy lost.

## What's proved
The compiler proves these statements for everything that could ever be pushed.

**For every bulletin:**
- Nothing is made up. Each character comes from one of the bulletin's own copies, and each copy is
  an unbroken stretch of what was pushed. Lining up never loses, repeats or reorders a copy's
  characters, and the bulletin takes at most one from each place, in order.
- A quantity is confirmed only if copies from two sendings have all of it, as whole words. It
  doesn't stop at a digit when another word follows on its line, or begin right after a digit on its
  line. A quantity that isn't confirmed is doubtful from end to end.
- Every digit is either doubtful or part of a confirmed quantity. That covers 0 to 9, ¼, ½, ¾, and
  the Sinhala and Tamil digits and number signs.
- Copies whose headers were read as different numbers are never merged, and a bulletin shows only
  its copies' number. A header is read as a number just when two whole tags agree in its first 23
  characters, even if its marker was lost. Once a readable header has its line break within those
  23, no tag on that line is read as part of a later header.
- No two bulletins share an `id`, and an `id` that has a number keeps it.

**For a bulletin that isn't verified,** leaving aside the places of its check:
- A character is unmarked only if at least two copies have it at its place. They outnumber the
  copies for each rival character, and also those that have a gap there of up to three places,
  between things that they heard.
- A place is left out only if most copies have nothing there.
- Both copies that confirm a quantity have it at the place where it's shown. Anything that's left
  out inside it or right at its edge was voted out by a lead of at least two.
- Two or more characters in a row that are each voted out by a lead of one stay, marked, if their
  copy lacks nothing right beside them. Nothing else that's voted out stays.
- It's mismatched just when it has a serial number and a readable check was found. Then it has a
  doubtful letter, or else it has no text and shows `[...]`.

**For a verified bulletin:**
- Exactly the text that's shown, under the number that's shown, matches a check from its copies.
- It has its start and its end, and only its unconfirmed quantities are doubtful.
- It stays verified, with the same text, for as long as the receiver keeps it.

**For what a person sees:**
- The marked text shows the bulletin's letters in order, with a return as a space. Each doubtful
  letter and each control character's code is in brackets, and a missing start or end is `[...]`.
- A short form never has more characters than its room, and it's exactly the marked text if that
  fits. Otherwise it's just `>>`, or the first words and then ` >>`, and the cut is never inside one
  of the bulletin's quantities.
- The words in a short form keep their brackets. A mismatched bulletin's have at least one mark, and
  any other bulletin's gain none.

**For the receiver:**
- It never keeps more bulletins, copies or waiting characters than your limits allow. A copy has at
  most one character over `copy_size`, and no text is longer than the copies that it came from,
  taken together.
- `push`, `flush`, `marked_text` and `short_form` always end and never panic, so long as there's
  enough memory and a 64-bit count of markers or bulletins doesn't run out.

## What's only tested
The proofs say what may be shown, and not that anything is. A receiver that marked everything or
verified nothing would meet them. So it's the tests that show that bulletins come out and get
better, and they alone cover these jobs:
- **Sending.** An accepted text comes back whole, and the right texts are refused. `frame` also
  checks on every call that its text and check are read back as one whole copy.
- **Finding copies.** Markers are recognized, and a copy keeps all of its text and no static. It
  keeps its number if one character of its header is wrong. The proofs take this code's word for
  where a sending begins and ends.
- **Grouping.** A copy joins the right bulletin by its similarity, its leftover tags and its check,
  and U+FFFD plays no part in that. The right copies and bulletins are forgotten, and only at your
  limits. The proofs count only the copies that were kept.
- **Lining up.** The same words end up at the same places, and a copy has no vote where it was cut
  off or faded. The proofs take the places and the votes as they find them.
- **Quantities.** The right words are taken as units, the digits of other scripts count, and a
  doubtful space holds a quantity back. A verified quantity is confirmed by any two sendings that
  have it at the right place, and by no others.
- **Checks.** A check is the common CRC-32, and an unverified bulletin's checks are found and
  hidden. The search keeps to its order and its limit, and finds a right text that's within reach.
- **Marks and short forms.** A mark takes in a whole Sinhala or Tamil sign. A short form drops no
  more words than it has to, and a mismatched one gains the right brackets. Short forms are compared
  with a slow model in every room.
- **Calling from C.** Arguments are checked at run time. Long streams of static, and of copies under
  small limits, fit in a 256 KB heap. No proof limits a call's time or memory.

This is how 300 bulletins of about 80 characters fared on the simulated radio in
tests/channel.tests, with `rounds: 100` and no check. Up to about 1 confirmed quantity in 300
differed from what was sent, and up to 4 of the 300 bulletins had an error and no mark.

| Characters damaged | Copies with a fade | Exact after 3 copies | After 5 | After 9 |
|-|-|-|-|-|
| 3% | none | 90% | 100% | 100% |
| 5% | 25% | 46% | 90% | 99.7% |
| 10% | 25% | 8% | 50% | 95% |

And this is how many of 300 were verified, with `has_check: true`. None was verified wrongly, in any
version.

| Characters damaged | Copies with a fade | After 1 copy | After 2 | After 3 | After 5 | Wrongly |
|-|-|-|-|-|-|-|
| 3% | none | 14 (5%) | 269 (90%) | 297 (99%) | 300 (100%) | 0 |
| 5% | 25% | 1 (0.3%) | 122 (41%) | 261 (87%) | 300 (100%) | 0 |
| 10% | 25% | 0 | 12 (4%) | 153 (51%) | 287 (96%) | 0 |

## Working on it
[mender.stet](mender.stet) is the receiver, and each file in core/ begins by saying what it's for.
[NOTES.md](NOTES.md) has the rules that must always hold, and the finer ones that this page leaves
out. Run `stet prove --thorough` for the proofs, and `stet test --thorough --scripts` for the tests.
