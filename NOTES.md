# Notes

## Rules that must always hold
1. Every character in a mended bulletin comes from at least one received copy.
2. A quantity is shown as confirmed only when two copies agree on all of it. Those are two
   sendings, and not two pieces of one.
3. Bulletins with different readable serial numbers are never merged.
4. I never see an unmarked digit, in any script, that isn't part of a confirmed quantity.
5. If an unverified bulletin shows a character that only one copy has, or that the copies are tied
   on, it's marked.
6. Nothing that the radio picks up stops the receiver or fills its memory.
7. No quantity of an unverified bulletin is confirmed while a character of it has been left out by a
   lead of one vote.
8. Two or more characters in a row never vanish from an unverified bulletin on a lead of one vote,
   if their copy lacks nothing beside them. They stay, marked.
9. A text that `frame` accepts comes back whole on a clear channel, under the limit that it was
   given. So does one that `frame_with_check` accepts, and it's verified.
10. A bulletin is verified only if exactly the text that I'm shown, under its number, matches a
    check drawn from its copies.
11. Once a bulletin is verified, its text never changes.
12. A mismatched bulletin is never shown without a mark.
13. A short form never has more characters than its room.
14. If a short form shows something that's in brackets in the marked text, that's in brackets there
    too.
15. One wrong character in a header never gives its copy another number, or costs it any of its
    text, unless it completes a marker or a header with the start of the text. A `#` for the line
    break does that to the text `0416 #0416`, and a `Z` to `CZCZC`. That looks just like a fade into
    the next sending, and keeping different numbers apart wins.
16. Characters that couldn't be decoded never make two bulletins one. They're no sign that two
    copies are alike.
17. A short form never shows only a part of a quantity.

## Other rules
- Text with neither a start nor an end is static, and is dropped. Space around a copy is trimmed.
- A copy whose start was lost begins with any static since the line of the last end marker. A copy
  whose end was lost doesn't keep a last line that's just the beginning of an end marker.
- A header ends at its line break or its third tag. If both were lost, a short first line may be
  taken for the rest of it.
- A tag on a readable header's line never makes a new header with one after the line break. Two
  that agree on that same line do, as in `#0007 #0007 #0008 #0008`, which is a fade into #0008.
- A copy that's over the size limit is cut there, and its rest counts as a copy with no start.
- `frame` refuses a text that looks like a marker for that reason, even if it's too long as well.
- Only a marker or a readable header begins a new sending. The size limit and `flush` don't, and
  two pieces of one sending never join the same bulletin. A later piece shows no serial number, but
  never joins a bulletin that its sending's header rules out.
- A fade over one copy's end and all of the next header makes them one copy, under the first number.
  That's so whether it's heard as static, as U+FFFD or as nothing.
- A copy joins a bulletin only if about half of the shorter text matches, even under the same
  number. U+FFFD counts toward neither the matches nor the sizes, and a copy with nothing else
  begins a bulletin of its own.
- A copy with an unreadable serial number never joins a bulletin that's ruled out by the tags it has
  left. With no tags, it joins neither of two numbered bulletins that it resembles.
- If a copy has no header, the first tags in its text can rule a bulletin out, unless that
  bulletin's text has them too. They can't choose between two bulletins. They stay in the text, so
  two copies with the same piece of a header show it as if it had been sent.
- Until a bulletin is verified, unnumbered copies can't settle a place against all of the numbered
  ones, and one of a confirmed quantity's copies has to be numbered if the bulletin is.
- A character is left out only if most of the copies that vote there lack it. A copy has no vote
  where it was cut off or faded out. If a copy that was cut off fits several lines of a list
  equally well, it's taken for the one nearest to the marker that it has, however few copies have
  that line.
- A copy *lacks* something beside a stretch if it has nothing at the next place that wasn't voted
  out, or the stretch reaches a start or an end that it didn't hear. A wrong character isn't a lack.
  Where a gap could be lined up equally well in one piece or in several, it's kept in one.
- A quantity takes in the next word, unless the number ends in `.`, `,` or `;`, or that word is a
  number on a new line. It takes in the word before if that's Sinhala or a known currency.
- If numbers on different lines would both take in the word between them, only the one on that
  word's line does. If the word has a line to itself, the later number does.
- A copy confirms a quantity only if, read on its own, it has no more digits or units attached.
- Until its bulletin is verified, a quantity isn't confirmed while a space beside it is in doubt, or
  while any character inside it or right at either edge has been left out by a lead of one. The
  *lead* at a place is how many more copies vote for nothing there than for any character at all.
- In the marked text, a control character is shown by its code, as in `[\u{1b}]`, and always in
  brackets, since the code has digits.
- Only the capitals A to P make a readable check. The space before a check's line is trimmed.
- An unverified bulletin hides a place if at least half of the characters there are in readable
  checks, or it's between two such places. If it has nothing but a check, it's shown as `[...]`.
- A bulletin's readable checks are those of the copies that it keeps, and the one that verified it,
  or else the one that the vote gives. They count toward how similar a copy is, like any text.
- The vote is tried first, then each copy alone, then the vote with each copy's readable check, and
  then the readings that go against the fewest votes. All of those count toward the 4,096.
- If no reading matches, each copy's text is tried with every copy's readable check, both with its
  last line and without, since that may be a damaged check. Those don't count toward the 4,096.
- A verified bulletin remembers which sendings had each quantity, even once their copies are
  forgotten, so a confirmation there is final. Copies forgotten before it was verified don't count.
- If a quantity comes just before the check, a copy's next line is never taken for its unit.
- `[...]` isn't enough of a mark for a mismatched bulletin, and nor is a control character's code,
  since neither says that the words are wrong. So two copies with `280` for `250` that both break
  off after the check give `[SEND 280 KG RICE TO GALLE.][...]`. The same goes for a short form.
- Any other mark spares a mismatched bulletin, however small. If two copies share `280` and one has
  `RxCE`, only the `x` is marked, and `280 KG` is confirmed.
- A sending doesn't have all of a verified quantity if something is stuck to it, so `1250 KG` and
  `SENDx250 KG` don't count toward `250 KG`.
- Any Unicode white space ends a word of a short form, even a no-break space or one that's shown by
  its code, such as a form feed.
- A short form that keeps no word is just `>>`, even if the start is missing or it's mismatched.
