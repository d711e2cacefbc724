# Reviews

## 2027-01-07: second review, of the built server on a bad disk
One bug was found. It loses no code, and gives no wrong one. It has since been mended, and the words
below are now on the list.

### Bug: on a slow or stalled disk, the server at times answers nothing
**Input.** Start on empty data, send `ISSUE a`, and stop the server. Start it again with a sync that
takes 30 seconds:

    strace -f -o /dev/null -e inject=fdatasync:delay_enter=30s:when=1 \
      tmp/main --listen 127.0.0.1:7700 --data data

Send `ISSUE b` 50 seconds after the start. At 55, 64 and 75 seconds, send `RESOLVE` and `SUGGEST`
with the code of `a`, and `ISSUE A`.

**Right answer.** `EXACT`, `MAYBE` and `CODE` each time, without waiting for the disk. NOTES.md says
that while new codes wait for the disk, "other requests go on", and its rules 12 and 13 say that
SUGGEST and a repeat work while the disk is failing.

**What it did.** It answered all three at 55 seconds. From 60 seconds until the sync ended at 80, it
answered nothing, so a desk couldn't look up any order.
- The silence lasts as long as the stall, and was 191 seconds in the longest try. Meanwhile SIGTERM
  hadn't ended the server after 40 seconds, though earlier in a stall it took 4.4. Holding the sync
  by seccomp, in place of strace, gave the same silence.
- A disk that's only slow does it too. With `inject=fsync,fdatasync:delay_enter=1s` and one new key,
  SUGGEST waited 2 seconds and then 6, from 60 seconds after the start. With 5 seconds a sync and
  steady new keys, RESOLVE waited 15 and then 30. With 100 ms, no wait was over 0.6.
- It comes back as the data grows. While 1.8 million long keys were sent in 200 seconds, with 1
  second for each `fsync`, there were six spells of it, with waits of up to 4 seconds.
- It didn't happen if no new key had been sent since the start, or in stalls of up to 200 seconds
  that began after the first minute, with few new keys. A scene with `set_disk_fault(:slow(180s))`
  didn't show it either.

### For the owner to decide
1. **Some codes spell offensive words that aren't on the list.** Reading digits as the list does,
   1.47 million codes had 111 with the slur KYKE (`3KYK3X42H`), 114 with HTLR (`W9H7LRF6L`), 132
   with SHYT (`2L5HY7K9R`) and 2,062 with MLF (`MM2H2MLF9`). The spec asks only for a list, but a
   word that's added applies to new codes only, so it's best to add any soon.

### What was tried, and held
- **Failing calls.** Over 300 runs set a chosen read, write, sync, open, send or receive to fail,
  and 112 killed the server at a chosen disk call. No code that had been sent was lost or changed,
  and a server that was still running went on to issue new ones.
- **Long runs and floods.** Memory stayed level through 5.7 million RESOLVEs and SUGGESTs. On a good
  disk, RESOLVE never took over 70 ms beside floods of new keys, junk or oversized datagrams.
- **Pauses and logs.** Three pauses of 40 seconds under load lost nothing. A log that nobody read
  held up no reply.
- **Files in use.** With the folder or its data file removed, emptied or overwritten, new keys got
  `RETRY`. The next start, with `DATA_THERE=1`, refused all but an old copy, as README.md says.
- **Backups.** After a kill, a start and a clean stop, 150 copies that were cut short, zeroed or had
  one bit changed were all refused with exit code 4.
- **Starting.** A second server on the same port with other data was refused. Odd addresses, odd
  folders and a folder with other files in it were used or refused cleanly.

Not tried: listening on every address, a change of the clock, and a run of more than seven minutes.

## 2027-01-07: review after keys in either case
No bug was found. "The earlier version" below is a build of e176d82, the last commit before that
ticket.

### For the owner to decide
Each of these was seen in the built server, and the worst is first. The owner has since decided: the
first is mended, and the rest stay as they are.

1. **An upgrade can leave a server that says `ready` and answers nothing.** With `STET_MEMORY=200M`,
   the earlier version saved 1.3 million keys of 36 bytes, each `Order-` and most of a UUID. It
   served them in 110 MB, with no warning about memory. On the same data and limit, this version
   printed `ready` and kept running, but ISSUE of a saved key, RESOLVE and SUGGEST all got no reply.
   Only the log said why. Nothing was lost, and at 400M it answered again. README.md warns of this,
   but a supervisor would take the server for healthy. Should it refuse to start instead, or need
   less memory for such keys?
2. **Going back to the earlier version changes a key's code for good.** This version gave `order-7`,
   `ORDER-7` and `Order-7` the code F34F6X67Y. The earlier version opened that data with no warning,
   and gave `ORDER-7` a new code, 8XXW6KRR3. Back on this version, `ORDER-7` kept the new code, and
   `Order-7` got it too, though it was never sent to the earlier version. Both codes still belong to
   the one order. Should the earlier version be kept from opening the data?
3. **An order that already has two codes keeps both, as the ticket's own example does.** After
   `ISSUE order-1042` and `ISSUE ORDER-1042` to the earlier version, this one still gives 7LHLLRHKM
   for the first and 5RX7YRWWY for the second, so that order's email and label can still differ.
   That's the first open question in NOTES.md. Nothing logs or lists such keys, so the owner can't
   find the orders.
4. **An application whose ids depend on case now gets one code for different orders.** The 3,844
   keys made of `id-` and two base-62 characters got 1,296 codes, with no warning. The ticket asks
   for this, but for every application at once, so check that none sends base-62 or base-64 ids.
5. **A missing and a wrong character reach another order, if the text has one hyphen.** `4MXH-5HYL`,
   for 4MXH5HY8W, got `REPAIRED 4MXH45HYL`. In two groups of four, that happened 37 times in 50,000
   with 10 million codes. It's the kind of risk that was accepted in items 4 and 5 of the last review.

### What was tried, and held
- **Old data.** The earlier version saved 36,000 keys, with up to 84 spellings of one, with letters
  outside ASCII, the bytes next to A to Z, and keys of 255 bytes. After a clean stop or a kill, over
  100,000 spellings agreed with a plain model through four starts. So did 200,000 spellings of one key.
- **Races.** Four clients sent the same keys in different cases, through nine kills and three
  SIGTERMs. Each of 36,585 keys had one code, and no two shared one.
- **Size.** 10 million keys in mixed case got different codes, and a new key then got `FULL`. After
  a kill and after a clean stop, 50,000 of them got their codes in four spellings each. That took
  1.4 GB, and 30 seconds to start.
- **Typos.** On that store, 80,000 RESOLVEs with up to two wrong characters or one missing, and
  100,000 SUGGESTs with one slip of each kind, all got the promised answer.
- **Disk and memory.** While writes failed, `ABC` got the code of `abc`, and `ABD` got `RETRY`. A
  server that filled its own 64 MB limit still answered for its keys through nine restarts.
- **Data and datagrams.** A backup reached through a link worked. One that was cut short was refused,
  as was a second server. Empty, oversized and malformed requests behaved as README.md says.
- **What's called proved.** Each sentence was read against its claims, and none was false. README.md
  now says that the proofs don't cover an earlier version's changes, which part of the rule for old
  spellings is only tested, and that the store doesn't check for a second spelling as it runs.

## 2027-01-06: independent review
No bug was found in the code. README.md could mislead a client in four places, and was corrected.

### For the owner to decide
Each of these was seen in the built server. The odds are from about 60,000 tries each with 10
million codes issued, and fall in step with the number of codes. The owner has since decided: the first
two are mended, as is one mistyped separator in the fourth, and the rest stay as they are.

1. **A missing character and one space or hyphen reach another order,** about once in 1,000. With
   `85457MWFM` and `8547MWFM4` issued, `8547MWFM` with a trailing space gets `REPAIRED 8547MWFM4`.
   Without the space it gets `UNKNOWN`. The text is also one wrong character from the second code,
   which SPEC.md says must resolve, so no answer is right for both customers. Never repairing a
   space or a hyphen would stop it, and is the better trade if SPEC.md may have that exception.
2. **Typed text can forge a reply for a client that reads by the line.** After `RESOLVE x`, an LF
   and `CODE 7682M6WRH order-2` in one datagram, such a client took that code, which was another
   key's, as the answer to its `ISSUE order-2`. A client that reads whole datagrams is safe. The
   server could ignore a request with a line break inside, and its sender would then time out.
3. **Anyone who can reach the port can use up the quota for good.** One client did it in seven
   minutes. Every new key then gets `FULL`, and no code can be removed. A token, or a quota for each
   application, would stop it.
4. **A mistyped separator isn't repaired.** `76802M6-WRH`, for `768-2M6-WRH`, gets `UNKNOWN`, as do
   groups with dashes or no-break spaces between them. If a hyphen is also typed for a character, it
   reaches another order once in 170: `Y77H4WH--57`, for `Y77-4WH-257`, gets `REPAIRED Y7734WH57`.
   Accepting only groups of three would stop that, but a misplaced hyphen is the likelier slip, and
   resolves today.
5. **Three wrong characters reach another order once in 100,** and a missing with an extra one once
   in 120. Only a longer code or fewer codes would lower that.
6. **A data file that's cut short after a kill is taken for a crash.** With half of it gone, the
   server logged a line about a torn write and started, even with `DATA_THERE=1`, and 1,490 of 3,000
   keys got new codes. After a clean stop, the same cut is refused with exit code 4. So copy the
   folder only after a clean stop, or use `stet deploy backup`, which wasn't tried.

### What was tried, and held
- **Size.** 10 million codes were all different, the next 100 keys got `FULL`, and a sample of
  50,000 kept their codes after a restart. That took 590 MB, and 19 seconds to start.
- **Typos.** On that store, one wrong character always gave the original, and two always `UNKNOWN`,
  plain or in threes. A missing character with no separator, or in threes, always got `UNKNOWN`.
- **Datagrams.** Empty, oversized and random ones, senders that had gone, source port 0, the
  server's own port as the source, and IPv6.
- **Stops.** Eight kills and a SIGTERM under load lost no code that had been sent.
- **Memory.** At limits of 64 and 200 MB, new keys got `RETRY`, and the server restarted with its
  codes.
- **Data.** Files damaged, cut short or removed, the folder replaced while in use or reached through
  a link, and old data under a longer rude list. Only item 6 lost a code without refusing to start.
- **Checks.** `stet test --for 5m` passed. Three planted slips in unproved code pass the proofs:
  always answering `RETRY`, dropping long requests, and opening another folder. Tests catch each,
  and README.md lists those jobs as only tested. The one guard that's left counts at most 500 saves.
