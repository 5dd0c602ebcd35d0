# Notes

## Open questions
- **What does the sender put on the air?** SPEC.md names markers, a header and serial numbers, but
  gives no format. The library has one of its own, and the sender has to use it.
- **What is a quantity?** Here it's a number in digits, with its unit. A number that's spelled out
  is voted on like any other word, and is never listed as a confirmed quantity.

## Rules that must always hold
1. Every character in a mended bulletin comes from at least one received copy.
2. A quantity is shown as confirmed only when two copies agree on all of it.
3. Bulletins with different readable serial numbers are never merged.
4. I never see an unmarked digit that isn't part of a confirmed quantity.
5. A character that only one copy has, or that the copies are tied on, is marked as doubtful.
6. Nothing that the radio picks up stops the receiver or fills its memory.
