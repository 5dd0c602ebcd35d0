# Notes

## Open questions
- **Should a word stay when its copy is garbled right beside it?** A few characters do stay, as in
  `IS NOT xAFE`, so short static in place of a shorter word can leave a mark too. But five or more
  are lined up as static in place of the garbled ones, so `IS NEVER xAFE` against `IS SAFE` twice
  loses `NEVER` unmarked. Keeping those would also keep the static that stands for lost words.
- **Should a character that's lost beyond a quantity's space hold it back?** If two copies lose the
  `1` of `1 500 KG` and keep both spaces, or the `S` of `USD 500`, the rest is confirmed against the
  third. The character isn't inside the quantity that's shown, or at its edge.

## Rules that must always hold
1. Every character in a mended bulletin comes from at least one received copy.
2. A quantity is shown as confirmed only when two copies agree on all of it. Those are two
   sendings, and not two pieces of one.
3. Bulletins with different readable serial numbers are never merged.
4. I never see an unmarked digit, in any script, that isn't part of a confirmed quantity.
5. If I'm shown a character that only one copy has, or that the copies are tied on, it's marked.
6. Nothing that the radio picks up stops the receiver or fills its memory.
7. No quantity is confirmed while a character of it has been left out by a lead of one vote.
8. Two or more characters in a row never vanish on a lead of one vote, if their copy lacks nothing
   beside them. They stay, marked.
9. A text that `frame` accepts comes back whole on a clear channel, under the limit that it was
   given.

## Other rules
- Text with neither a start nor an end is static, and is dropped. Space around a copy is trimmed.
- A copy whose start was lost begins with any static since the line of the last end marker. A copy
  whose end was lost doesn't keep a last line that's just the beginning of an end marker.
- A header ends at its line break or its third tag. If both were lost, a short first line may be
  taken for the rest of it.
- A copy that's over the size limit is cut there, and its rest counts as a copy with no start.
- `frame` refuses a text that looks like a marker for that reason, even if it's too long as well.
- Only a marker or a readable header begins a new sending. The size limit and `flush` don't, and
  two pieces of one sending never join the same bulletin. A later piece shows no serial number, but
  never joins a bulletin that its sending's header rules out.
- A fade over one copy's end and all of the next header makes them one copy, under the first number.
- A copy joins a bulletin only if about half of the shorter text matches, even under the same number.
- A copy with an unreadable serial number never joins a bulletin that's ruled out by the tags it has
  left. With no tags, it joins neither of two numbered bulletins that it resembles.
- If a copy has no header, the first tags in its text can rule a bulletin out, unless that
  bulletin's text has them too. They can't choose between two bulletins. They stay in the text, so
  two copies with the same piece of a header show it as if it had been sent.
- Unnumbered copies can't settle a place against all of the numbered ones, and one of a confirmed
  quantity's copies has to be numbered if the bulletin is.
- A character is left out only if most of the copies that vote there lack it. A copy has no vote
  where it was cut off or faded out. If a copy that was cut off fits several lines of a list
  equally well, it's taken for the one nearest to the marker that it has.
- A copy *lacks* something beside a stretch if it has nothing at the next place that wasn't voted
  out, or the stretch reaches a start or an end that it didn't hear. A wrong character isn't a lack.
  Where a gap could be lined up equally well in one piece or in several, it's kept in one.
- A quantity takes in the next word, unless the number ends in `.`, `,` or `;`, or that word is a
  number on a new line. It takes in the word before if that's Sinhala or a known currency.
- A copy confirms a quantity only if, read on its own, it has no more digits or units attached.
- A quantity isn't confirmed while a space beside it is in doubt, or while any character inside it
  or right at either edge has been left out by a lead of one. The *lead* at a place is how many more
  copies vote for nothing there than for any character at all.
- In the marked text, a control character is shown by its code, as in `[\u{1b}]`, and always in
  brackets, since the code has digits.
