# Reviews

## 2027-01-08, at 3077d2c
I called the C library, and tried single errors at every position of a copy, 60,000 sets of copies
with fades, static and lost ends, similar bulletins mixed together, updates, text that resembles a
header or a check, Sinhala lists, and 5 MB of random bytes. I also sent about 24,000 odd texts
through `frame` and back, and shortened them in every room. Nothing panicked, nothing was verified
wrongly, and short forms followed the ticket. The slowest push took 4.5 s, where README.md says
about two: a copy with no header, against 64 bulletins with nine copies of 2,000 characters each.

### Bugs
**1. One wrong digit merges a cancellation into the bulletin that it cancels, and confirms that.**
Give this to hosts/c/listen.c. `frame` accepts both texts, and the only damage is in the second
header's last digit.

    ZCZCZCZC #0416 #0416 #0416
    SEND 250 KG RICE TO GALLE.
    QXQXQXQX
    ZCZCZCZC #0417 #0417 #0416
    CANCEL #0416 SEND 250 KG RICE TO GALLE.
    QXQXQXQX

The second copy should begin a new bulletin, #0417, with all of its text. Two of its three tags
agree, so its number is readable, and SPEC.md says that different readable numbers are never merged.
The sender has followed README.md's advice, since the text has only one serial number. But no #0417
appears, `CANCEL #0416` is lost with no mark, and the second answer is:

    == #0416, copies: 2, quantities confirmed: 1 of 1, unchecked
    SEND 250 KG RICE TO GALLE.

It happens when the mention has up to 12 characters before it, as in `REPLACES #0416.` With checks
on both, they aren't merged, but the copy still loses its first words and is shown as a second
#0416, mismatched.

**2. A Sinhala list of names and numbers is all one quantity, so it stays in doubt.** Send the three
lines `ගාල්ල 50`, `මාතර 20` and `කළුතර 10` three times under #0007, with their check. The first copy
has `5x` for `50`, the second `2x` for `20`, and the third `1x` for `10`.

There should be three quantities, since README.md gives each "a unit of one word". A number that two
sendings have whole, with the words on both sides, should be confirmed. With `GALLE`, `MATARA` and
`KALUTARA`, all three are. In Sinhala, the bulletin is verified but wholly in brackets, with one
quantity, unconfirmed. With eight such lines and 5% damage, 189 of 199 verified bulletins had
nothing confirmed after nine copies, against none of 200 in English. Each link between two words
follows NOTES.md, which doesn't say that they can run on through a whole list.

### For the owner to decide
README.md or NOTES.md allows each of these. I saw them all, and each could hurt a user.
- **A short form can cut a number in two.** `GALLE NEEDS 1 500 KG RICE TODAY.` twice, in a room of
  16, gives `GALLE NEEDS 1 >>`. The open question in NOTES.md mentions only a number and its unit.
- **A mismatched bulletin can confirm the number that's wrong.** Two copies with `280` for `250`,
  one of them with `RxCE`, give `SEND 280 KG R[I]CE TO GALLE.`, with `280 KG` confirmed.
- **A whole check is ignored if static follows it in place of the end marker.** Two such copies
  with `280` for `250` are unchecked, with `280 KG` confirmed.
- **An update can be answered with the old text, verified.** After `THE BRIDGE AT GALLE IS OPEN.` is
  verified, each copy of `… IS SHUT.` gives `OPEN` again if it has the old number and static after
  its check. So does one with a new number, if it has lost its header and has no check.
- **A channel that adds a return to each line break spoils the check of a text of several lines.**
  Three copies with no other damage stay mismatched, and wholly in brackets.
- **Words and digits can vanish with no mark.** A `NOT` does if three of four copies lose it. If two
  of three lose the `1` of `1 500 KG`, then `500 KG` is confirmed.
- **A wrong digit in a text can move its end to another bulletin.** Under #0007,
  `… SEE BULLETINS #0415 AND #0416. DO NOT CROSS THE BRIDGE.` with `#0415` for `#0416` shows the
  warning as #0415.
- **A piece of a header can be confirmed.** If two copies each pick up four spurious characters
  before the second tag, the text begins with an unmarked `#0417`.

## 2027-01-08, at f6dad08
I called the C library, and looked where the review above didn't: runs of U+FFFD, `flush` during
fades, bulletins with and without checks on one channel, joiners in Sinhala and Tamil, the highest
limits, 60 copies of a bulletin, and a million characters for `frame`. I also sent about 800,000
sets of copies, mostly of lists, that mixed whole ones with ones that were cut off or faded. Nothing
panicked, and no push that I timed took over a second. In the sets with a check, the last whole copy
always gave the right text, verified. The two bugs above are still open, since no code has changed.

### Bugs
Each input is for hosts/c/listen.c.

**1. Characters that couldn't be decoded make unrelated bulletins match, so one is lost.** Each
`<30>` here stands for 30 of U+FFFD, which README.md says to push for such a character. So three of
these copies have lost their header in noise.

    <30>SEND 250 KG RICE TO GALLE.
    QXQXQXQX
    ZCZCZCZC #0416 #0416 #0416
    SEND 250 KG RICE TO GALLE.
    QXQXQXQX
    <30>EVACUATE 40 HOMES IN ELLA.
    QXQXQXQX
    <30>EVACUATE 40 HOMES IN ELLA.
    QXQXQXQX

The last two should begin a bulletin of their own, as they do without the U+FFFD. SPEC.md groups
copies by similarity, and these texts have no word in common. But both are filed under #0416. The
third answer doesn't show the evacuation at all, and the fourth spoils what had been confirmed:

    == #0416, copies: 4, quantities confirmed: 0 of 2, unchecked
    [<30>SEND 250 KG RICE TO GAEVACUATE 40 HOMES IN E]LL[E].

If the numbered copy is sent with its check, both are answered with `SEND 250 KG RICE TO GALLE.`,
verified, and the evacuation is never shown. Four different short bulletins, each with 27 of U+FFFD
in place of its header, all became one. An idle pattern such as 40 characters of `RYRY…` does that
too. Random static that differs in each copy doesn't.

**2. A copy that broke off erases a line that it never reached, with no mark.** No character here is
wrong. The first and third copies have a fade, the second breaks off, and the fourth is whole.

    ZCZCZCZC #0007 #0007 #0007
    SEND 20 BOATS TO ELLA.
    SEND 100 BOATS LLE.
    QXQXQXQX
    ZCZCZCZC #0007 #0007 #0007
    SEND 20 BOATS TO ELLA.
    SEND 100
    ZCZCZCZC #0007 #0007 #0007
    SEND 20 BOATS TO ELLA.
    SEND 100 BOATS TO GALLE.
    QXQXQXQX
    ZCZCZCZC #0007 #0007 #0007
    SEND 20 BOATS TO ELLA.
    SEND 100 BOATS TO AMPARA.
    SEND 50 BOATS TO GALLE.
    QXQXQXQX

`AMPARA` and `50 BOATS` should stay, marked, as they do if the second copy is left out. NOTES.md
says that a copy has no vote where it was cut off, so they lose by a lead of one at most, and rule 8
keeps them. But Ampara vanishes, and its boats are confirmed for Galle:

    == #0007, copies: 4, quantities confirmed: 2 of 2, unchecked
    SEND 20 BOATS TO ELLA.
    SEND 100 BOATS TO GALLE.

It's rare, and can depend on the order of the copies. Of 425,000 sets of lists with only fades and
lost starts or ends, 23 lost four or more characters with no mark, and that counts some that three
copies had really lost.

**3. Part of the text is shown twice, with no mark, though no copy has it twice.** Send these four
under #0007. The first two break off, with no end marker, the third has a fade, and the last is
whole.

    THE ROAD TO KANDY IS OPEN. DO NOT CRO
    THE ROAD TO KANDY IS OPEN. DO NOT CRO
    THE ROAD TO KANDY IS OPEN. DROSS THE RIVER.
    THE ROAD TO KANDY IS OPEN. DO NOT CROSS THE RIVER.

The answer should be the last copy's text, or else show its doubt, since no copy has a wrong or
spurious character. It's `THE ROAD TO KANDY IS OPEN. DO NOT CROROSS THE RIVER.`, with no mark. Other
sets gave `KALU GANGA AT RAT RATNAPURA` and `BADULLALA 250 KG`, also unmarked. In one text, with two
copies cut at the same point and a fade that ends up to 14 characters before it, 3,801 of 16,437
sets showed unmarked characters that weren't sent. Among random sets it's about 1 in 30,000. I never
saw it confirm an extra quantity, and a second whole copy usually mends it.

### For the owner to decide
README.md or NOTES.md allows each of these. I saw them all, and each could hurt a user.
- **Flushing during fades can keep a bulletin from ever being whole.** I sent a checked text of 76
  characters nine times, each with a fade of five. With no `flush`, 200 of 200 runs were verified.
  With one in each fade, none was. README.md says to flush "during a fade if you like", and makes
  the cost sound like one vote.
- **Another bulletin's check can put a sound one wholly in doubt.** #0416 has no check, and eight
  perfect copies. One more fades from its end into the text of #0417, which has a check. While that
  copy is kept, #0416 is mismatched, all in brackets, and has nothing confirmed.
- **A bulletin that broke off can be finished, unmarked, with another's words.** #0416 breaks off
  after `FLOOD WARNING FOR THE`. Two copies of #0417 that have lost their headers then give #0416 as
  `FLOOD WARNING FOR THE GIN GANGA. EVACUATE [40 HOMES.]`, though it was about the Kalu Ganga.
- **The two ends of a list can be shown as all of it.** One copy has the first two of five lines and
  another the last two. They're laid over each other, and neither `[...]` is shown, so nothing says
  that the list is longer than two lines, or that `DO NOT CROSS THE KALU BRIDGE.` was between them.
