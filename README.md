# Mender
A library, called from C, that mends text bulletins which were sent by radio several times each. You
push it decoded characters, some wrong, missing or spurious. It finds the copies, groups them, lines
them up and votes. After each copy you get a better version, with what's still in doubt marked. It
takes any Unicode text, including Sinhala and Tamil.

## Try it
    stet release mender.stet --lib c -o out
    cc -O2 -iquote out hosts/c/listen.c out/mender_rt.c out/libmender.a -pthread -o out/listen
    out/listen < hosts/c/sample.txt

Here are the first and third versions of one bulletin in that sample. Brackets mark doubt.

    == #0417, copies: 1, quantities confirmed: 0 of 2
    [KALU GANGA AT RATNAPVRA IS 9.4 M AND RISNG. SEND 250 KG RICE TO THE TEMPLE.]
    == #0417, copies: 3, quantities confirmed: 2 of 2
    KALU GANGA AT RATNAPURA IS 9.4 M AND RISING. SEND 250 KG RICE TO THE TEMPLE.

## Calling it
Start from [hosts/c/listen.c](hosts/c/listen.c). The generated out/mender.h documents every field.

| Function | What it does |
|-|-|
| `mender_Limits_standard` | Gives limits that you may change: 2,048 characters in a copy, 9 copies of a bulletin and 64 bulletins |
| `mender_Receiver_new` | Makes a receiver for one channel. Use it from one thread at a time |
| `mender_Receiver_push` | Takes a code point, or U+FFFD for one that couldn't be decoded. Returns a bulletin if that ended a copy |
| `mender_Receiver_flush` | Says that a transmission is over. Returns a bulletin if a copy's end marker was lost |
| `mender_Bulletin_marked_text` | Gives UTF-8 for a person to read, with a size and no zero byte. `[...]` is a start or an end that wasn't heard |
| `mender_frame` | Gives the sender one copy of a bulletin, ready to send |

A bulletin has its `letters`, each with `is_doubtful`, and its `quantities`, each with
`is_confirmed`. It replaces any earlier one with the same `id`. Free what you get with
`mender_drop_Bulletin`, `mender_drop_Text` and `mender_drop_Receiver`.

`push` accepts any code. A limit or a serial number out of range, invalid UTF-8 for `frame`, or a
lack of memory aborts the process, unless the call is inside `mender_TRY`.

The push that ends a copy does the work, so don't make it from an audio callback. With nine copies
it takes about 10 ms for 300 characters. For 2,000 it takes half a second and 14 MB, or two seconds
or so if it's badly garbled or has no header and has to be compared with 64 others.

## On the air
    ZCZCZCZC #0417 #0417 #0417
    The text, on any number of lines.
    QXQXQXQX

A marker is found with up to two errors. The serial number, from 0000 to 9999, is *readable* when
two of its three sendings agree, and then it begins a copy even if the marker was lost. **Give any
changed text a new serial number,** or the old copies will outvote the change.

A *quantity* is a word with a digit in it, together with its unit: `9.4m`, `250 KG`, `Rs 5 million`.

## What's proved
These hold for every bulletin that `push` or `flush` returns, whatever was pushed:
- Each of its characters is in one of the copies that are kept for it, and was pushed.
- Two of those copies have all of each confirmed quantity, with a space or a marker on each side.
- Each digit from 0 to 9 is either doubtful or part of a confirmed quantity.
- Each of those copies whose serial number was read has the number that the bulletin shows.

It's also proved that the vote on one place never settles on a character that has one vote or is
tied, and that the numbers of bulletins, copies and buffered characters stay within the limits that
the receiver holds.

## What's only tested
Finding markers, reading headers, counting each copy once, grouping, lining up, gathering each
place's votes, deciding where a quantity begins and ends, that its two copies have it at the same
place, and drawing the brackets. So is that bulletins come out and get better at all, and that no
input makes the library panic. Indexes and sums that aren't proved safe are checked at run time.

This is how 300 bulletins of about 80 characters fared, in a longer run of the simulated radio in
tests/channel.tests:

| Characters damaged | Copies with a fade | Exact after 3 copies | After 5 | After 9 |
|-|-|-|-|-|
| 3% | none | 92% | 100% | 100% |
| 5% | 25% | 50% | 90% | 99% |
| 10% | 25% | 9% | 53% | 94% |

**Confirmed doesn't mean certain.** Two copies that both lose a zero agree on `100 KG` for
`1000 KG`. In those runs, up to about 1 confirmed quantity in 200 differed from what was sent, and
up to 2% of bulletins had an error and no mark. Later copies can overturn a confirmation.
