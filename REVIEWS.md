# Reviews

## 2027-01-06: independent review
No bug was found in the code. README.md could mislead a client in four places, and was corrected.

### For the owner to decide
Each of these was seen in the built server. The odds are from about 60,000 tries each with 10
million codes issued, and fall in step with the number of codes. The owner has since decided: the first
two are mended, and the rest stay as they are.

1. **A missing character and one space or hyphen reach another order,** about once in 1,000. With
   `85457MWFM` and `8547MWFM4` issued, `8547MWFM` with a trailing space gets `REPAIRED 8547MWFM4`.
   Without the space it gets `UNKNOWN`. The text is also one wrong character from the second code,
   which SPEC.md says must resolve, so no answer is right for both customers. Never repairing a
   space or a hyphen would stop it, and is the better trade if SPEC.md may have that exception.
2. **Typed text can forge a reply for a client that reads by the line.** After `RESOLVE x`, an LF
   and `CODE 7682M6WRH order-2` in one datagram, such a client took that code, which was another
   key's, as the answer to its `ISSUE order-2`. A client that reads whole datagrams is safe. The
   server could ignore a request with a line break inside, and its sender would then time out.
3. **Anyone who can reach the port can use up the quota for good.** One client did it in seven
   minutes. Every new key then gets `FULL`, and no code can be removed. A token, or a quota for each
   application, would stop it.
4. **A mistyped separator isn't repaired.** `76802M6-WRH`, for `768-2M6-WRH`, gets `UNKNOWN`, as do
   groups with dashes or no-break spaces between them. If a hyphen is also typed for a character, it
   reaches another order once in 170: `Y77H4WH--57`, for `Y77-4WH-257`, gets `REPAIRED Y7734WH57`.
   Accepting only groups of three would stop that, but a misplaced hyphen is the likelier slip, and
   resolves today.
5. **Three wrong characters reach another order once in 100,** and a missing with an extra one once
   in 120. Only a longer code or fewer codes would lower that.
6. **A data file that's cut short after a kill is taken for a crash.** With half of it gone, the
   server logged a line about a torn write and started, even with `DATA_THERE=1`, and 1,490 of 3,000
   keys got new codes. After a clean stop, the same cut is refused with exit code 4. So copy the
   folder only after a clean stop, or use `stet deploy backup`, which wasn't tried.

### What was tried, and held
- **Size.** 10 million codes were all different, the next 100 keys got `FULL`, and a sample of
  50,000 kept their codes after a restart. That took 590 MB, and 19 seconds to start.
- **Typos.** On that store, one wrong character always gave the original, and two always `UNKNOWN`,
  plain or in threes. A missing character with no separator, or in threes, always got `UNKNOWN`.
- **Datagrams.** Empty, oversized and random ones, senders that had gone, source port 0, the
  server's own port as the source, and IPv6.
- **Stops.** Eight kills and a SIGTERM under load lost no code that had been sent.
- **Memory.** At limits of 64 and 200 MB, new keys got `RETRY`, and the server restarted with its
  codes.
- **Data.** Files damaged, cut short or removed, the folder replaced while in use or reached through
  a link, and old data under a longer rude list. Only item 6 lost a code without refusing to start.
- **Checks.** `stet test --for 5m` passed. Three planted slips in unproved code pass the proofs:
  always answering `RETRY`, dropping long requests, and opening another folder. Tests catch each,
  and README.md lists those jobs as only tested. The one guard that's left counts at most 500 saves.
