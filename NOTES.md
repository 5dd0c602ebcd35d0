# Notes

## Rules that must always hold
1. Every character in a mended bulletin comes from at least one received copy.
2. A quantity is shown as confirmed only when two copies agree on all of it. Those are two sendings,
   and not two pieces of one. Every other digit, in any script, is marked. No quantity of an
   unverified bulletin is confirmed while a character of it has been left out by a lead of one vote.
3. Bulletins with different readable serial numbers are never merged.
4. One wrong character in a header never gives its copy another number, or costs it any of its
   text, unless it completes a marker or a header with the start of the text. A `#` for the line
   break does that to the text `0416 #0416`, and a `Z` to `CZCZC`. That looks just like a fade into
   the next sending, and keeping different numbers apart wins.
5. Characters that couldn't be decoded never make two bulletins one. They're no sign that two
   copies are alike.
6. An unverified bulletin marks each character that only one copy has, or that the copies are tied
   on. Two or more characters in a row never vanish from it on a lead of one vote, if their copy
   lacks nothing beside them. They stay, marked.
7. A bulletin is verified only if exactly the text that's shown, under its number, matches a check
   drawn from its copies. After that, its text never changes.
8. A mismatched bulletin is never shown without a mark, and nor are its words in a short form. If it
   has any words, `[...]` and a control character's code aren't enough, since neither says that the
   words are wrong.
9. A short form never has more characters than its room, and never shows only a part of a quantity.
   Whatever it shows that's in brackets in the marked text is in brackets there too.
10. A text that `frame` accepts comes back whole on a clear channel, under the limit that it was
    given. So does one that `frame_with_check` accepts, and it's verified.
11. Nothing that the radio picks up stops the receiver or fills its memory.

## Other rules
### Copies
- Text with neither a start nor an end is static, and is dropped. A copy whose start was lost begins
  with any static since the line of the last end marker. One whose end was lost doesn't keep a last
  line that's just the beginning of an end marker.
- Space around a copy, and before a check's line, is trimmed.
- A header ends at its line break or its third tag. If both were lost, a short first line may be
  taken for the rest of it. Two more tags that agree on its line make a new header, so
  `#0007 #0007 #0008 #0008` is a fade into #0008.
- The size limit and `flush` cut a sending into pieces, and two of those never join the same
  bulletin. A later piece is a copy with no start and no serial number, but it never joins a
  bulletin that its sending's header rules out. A header that's cut may be unreadable.
- A fade over one copy's end and all of the next header makes them one copy, under the first number,
  whether it's heard as static, as U+FFFD or as nothing.
- `frame` refuses a text that looks like a marker for that reason, even if it's too long as well.

### Grouping
- A copy joins a bulletin only if about half of the shorter text matches, even under the same
  number. A check counts like any text. U+FFFD counts toward neither the matches nor the sizes, and
  a copy with nothing else begins a bulletin of its own.
- A copy with an unreadable serial number never joins a bulletin that's ruled out by the tags it has
  left. With no tags, it joins neither of two numbered bulletins that it resembles.
- If a copy has no header, the first tags in its text can rule a bulletin out, unless that
  bulletin's text has them too. They can't choose between two bulletins. They stay in the text, so
  two copies with the same piece of a header show it as if it had been sent.

### Votes
- Until a bulletin is verified, unnumbered copies can't settle a place against all of the numbered
  ones, and one of a confirmed quantity's copies has to be numbered if the bulletin is.
- The *lead* at a place is how many more copies vote for nothing there than for any character at
  all, and a character is left out only if there is one. A copy has no vote where it was cut off or
  faded out.
- A copy *lacks* something beside a stretch if it has nothing at the next place that wasn't voted
  out, or the stretch reaches a start or an end that it didn't hear. A wrong character isn't a lack.
- Where a gap could be lined up equally well in one piece or in several, it's kept in one. If a copy
  that was cut off fits several lines of a list equally well, it's taken for the one nearest to the
  marker that it has, however few copies have that line.

### Quantities
- A quantity takes in the next word, unless the number ends in `.`, `,` or `;`, or that word is a
  number on a new line. If numbers on different lines would both take in the word between them, only
  the one on that word's line does. If the word has a line to itself, the later number does.
- A copy confirms a quantity only if, read on its own, it has nothing more attached, so `1250 KG`
  and `SENDx250 KG` don't count toward `250 KG`. If the quantity comes just before the check, a
  copy's next line is never taken for its unit.
- Until its bulletin is verified, a quantity isn't confirmed while a space beside it is in doubt.
- A verified bulletin remembers which sendings had each quantity, even once their copies are
  forgotten, so a confirmation there is final. Copies forgotten before it was verified don't count.

### Checks and short forms
- A bulletin's readable checks are those of the copies that it keeps, and the one that verified it,
  or else the one that the vote gives.
- An unverified bulletin hides a place if at least half of the characters there are in readable
  checks, or it's between two such places. If it has nothing but a check, it's shown as `[...]`.
- The 4,096 readings begin with the vote, then each copy alone, then the vote with each copy's
  readable check, and then those that go against the fewest votes. After them, a copy's text is
  tried both with its last line and without, since that may be a damaged check.
- Any Unicode white space ends a word of a short form, even a no-break space or one that's shown by
  its code, such as a form feed.
