# Reviews

## 2027-01-08, at 3077d2c
I called the C library, and tried single errors at every position of a copy, 60,000 sets of copies
with fades, static and lost ends, similar bulletins mixed together, updates, text that resembles a
header or a check, Sinhala lists, and 5 MB of random bytes. I also sent about 24,000 odd texts
through `frame` and back, and shortened them in every room. Nothing panicked, nothing was verified
wrongly, and short forms followed the ticket. The slowest push took 4.5 s, where README.md says
about two: a copy with no header, against 64 bulletins with nine copies of 2,000 characters each.

### Bugs
**1. One wrong digit merges a cancellation into the bulletin that it cancels, and confirms that.**
Give this to hosts/c/listen.c. `frame` accepts both texts, and the only damage is in the second
header's last digit.

    ZCZCZCZC #0416 #0416 #0416
    SEND 250 KG RICE TO GALLE.
    QXQXQXQX
    ZCZCZCZC #0417 #0417 #0416
    CANCEL #0416 SEND 250 KG RICE TO GALLE.
    QXQXQXQX

The second copy should begin a new bulletin, #0417, with all of its text. Two of its three tags
agree, so its number is readable, and SPEC.md says that different readable numbers are never merged.
The sender has followed README.md's advice, since the text has only one serial number. But no #0417
appears, `CANCEL #0416` is lost with no mark, and the second answer is:

    == #0416, copies: 2, quantities confirmed: 1 of 1, unchecked
    SEND 250 KG RICE TO GALLE.

It happens when the mention has up to 12 characters before it, as in `REPLACES #0416.` With checks
on both, they aren't merged, but the copy still loses its first words and is shown as a second
#0416, mismatched.

**2. A Sinhala list of names and numbers is all one quantity, so it stays in doubt.** Send the three
lines `ගාල්ල 50`, `මාතර 20` and `කළුතර 10` three times under #0007, with their check. The first copy
has `5x` for `50`, the second `2x` for `20`, and the third `1x` for `10`.

There should be three quantities, since README.md gives each "a unit of one word". A number that two
sendings have whole, with the words on both sides, should be confirmed. With `GALLE`, `MATARA` and
`KALUTARA`, all three are. In Sinhala, the bulletin is verified but wholly in brackets, with one
quantity, unconfirmed. With eight such lines and 5% damage, 189 of 199 verified bulletins had
nothing confirmed after nine copies, against none of 200 in English. Each link between two words
follows NOTES.md, which doesn't say that they can run on through a whole list.

### For the owner to decide
README.md or NOTES.md allows each of these. I saw them all, and each could hurt a user.
- **A short form can cut a number in two.** `GALLE NEEDS 1 500 KG RICE TODAY.` twice, in a room of
  16, gives `GALLE NEEDS 1 >>`. The open question in NOTES.md mentions only a number and its unit.
- **A mismatched bulletin can confirm the number that's wrong.** Two copies with `280` for `250`,
  one of them with `RxCE`, give `SEND 280 KG R[I]CE TO GALLE.`, with `280 KG` confirmed.
- **A whole check is ignored if static follows it in place of the end marker.** Two such copies
  with `280` for `250` are unchecked, with `280 KG` confirmed.
- **An update can be answered with the old text, verified.** After `THE BRIDGE AT GALLE IS OPEN.` is
  verified, each copy of `… IS SHUT.` gives `OPEN` again if it has the old number and static after
  its check. So does one with a new number, if it has lost its header and has no check.
- **A channel that adds a return to each line break spoils the check of a text of several lines.**
  Three copies with no other damage stay mismatched, and wholly in brackets.
- **Words and digits can vanish with no mark.** A `NOT` does if three of four copies lose it. If two
  of three lose the `1` of `1 500 KG`, then `500 KG` is confirmed.
- **A wrong digit in a text can move its end to another bulletin.** Under #0007,
  `… SEE BULLETINS #0415 AND #0416. DO NOT CROSS THE BRIDGE.` with `#0415` for `#0416` shows the
  warning as #0415.
- **A piece of a header can be confirmed.** If two copies each pick up four spurious characters
  before the second tag, the text begins with an unmarked `#0417`.
