# Readable reference code issuer
A support desk loses time when a customer misreads an order code and reaches somebody else's order.
This UDP server issues codes that are made for reading aloud, such as `9RK5HY9MM`. An application
sends it a *key*, such as an order's id, and always gets the same code for that key. The desk sends
it what the customer said. The server repairs one wrong character, and for other slips it suggests a
code to read back to the caller.

A code is nine characters from `23456789FHKLMRWXY`, of which the last three are checks. No new code
spells a word from the list in src/rude.stet, even with digits for letters.

## Trying it
Run this in bash, in the project's folder. Codes are random, so yours won't be `9RK5HY9MM`.

    stet build
    tmp/main --listen 127.0.0.1:7700 --data data &
    sleep 1                         # The server prints "ready" once it's listening.

    exec 3<> /dev/udp/127.0.0.1/7700
    ask() { echo "$*" >&3; timeout 2 head -n 1 <&3; }
    ask ISSUE order-1042            # CODE 9RK5HY9MM order-1042
    code=$(ask ISSUE order-1042 | cut -d ' ' -f 2)
    ask RESOLVE "O${code:1}"        # REPAIRED 9RK5HY9MM ORK5HY9MM
    ask SUGGEST "${code:1}"         # MAYBE 9RK5HY9MM RK5HY9MM
    kill $!

The first start also prints two warnings, about `DATA_THERE` and `BACKUP_SENT`. Neither matters for
a trial, and [Running a real server](#running-a-real-server) explains them.

## The protocol
A request is one datagram of up to 1,024 bytes that begins with the word `ISSUE`, `RESOLVE` or
`SUGGEST`, and a final LF or CR LF is optional. Anything else gets no reply. If no reply comes, send
the request again, which is always safe.

A reply is one datagram of one line, which ends with the key or the text that was sent, and an LF.
Each ASCII control character in that field (bytes 0 to 31, and 127) is shown as one `?`, and all
other bytes come back unchanged. The answer is still for what was really sent. A datagram can come
late or twice, so check that the whole of that field is yours: the reply for `order 17` also ends
with `17`.

| Request | Reply | Meaning |
|-|-|-|
| `ISSUE key` | `CODE code key` | This is the key's code, and it's saved. |
| | `RETRY key` | The disk is busy or failing, or memory is full. Ask again later. |
| | `FULL key` | The key is new, and the quota of 10 million codes is used up. |
| | `BADKEY key` | A key is 1 to 255 bytes of UTF-8, with no ASCII control characters. |
| `RESOLVE typed` | `EXACT code typed` | That code was issued. |
| | `REPAIRED code typed` | One character was wrong, and this is the real code. |
| | `UNKNOWN typed` | The server can't tell. |
| `SUGGEST typed` | `MAYBE codes typed` | These issued codes fit. Ask the caller first. |
| | `NOTHING typed` | No issued code fits. |

### Comparing keys
Keys that differ only in the case of their ASCII letters, A to Z, are *spellings* of one key. So
`order-1042` and `ORDER-1042` get one code. Asking in another case is an ordinary repeat, which
issues nothing, and its reply ends with the key as that request spelled it. Every other byte counts,
so `order-1` isn't `order_1`, and `café` isn't `cafÉ`.

**If your ids depend on case, as those in base64 do, don't send them as they are.** `aB3x` and
`Ab3X` get one code, with no warning, so two orders would share it. Write such an id in hexadecimal
first.

### Resolving
A typed code may be in either case, and may be grouped with spaces or hyphens, as in `9rk-5hy-9mm`.
A space or a hyphen in a character's place is one wrong character, if the code is ungrouped or in
three groups of three. In any other grouping, it's a missing character.

One mistyped separator is repaired too, so `9RK05HY-9MM` gets `REPAIRED 9RK5HY9MM`. The text has to
have eleven characters. Its fourth or its eighth is a space or a hyphen, the other of those two is
any other character, and the remaining nine are exactly an issued code, in either case. These get
`UNKNOWN`:

| Text | Why |
|-|-|
| `9RK_5HY_9MM` | Both separators are mistyped. |
| `9RK_5HY-9MX` | A character is wrong as well. |
| `9RK05HY9MM`, `9RK5_HY-9MM` | It isn't in threes, so that's an extra character. |
| `9RK5-HY-MM` | A hyphen stands for a character, and outside threes nobody can tell which one. |

Two different codes are *twins* if leaving one character out of each can give the same eight, as
with `4L5X4544M` and `L5X4544MW`. A new code is never the twin of an issued one. So a code with one
character left out never reaches another, wherever spaces or hyphens are put in it. It gets
`UNKNOWN`, or else its own code, as when a hyphen holds the missing character's place.

With three or more wrong characters, a typed code can still land on somebody else's: about one
random string of the alphabet in 800 does, for each million codes issued. So can one with two slips
of different kinds, such as a missing character and an extra one, or a mistyped separator and a
hyphen for a character. The text then counts as nine characters, but they're shifted.

### Suggesting
When a code doesn't resolve, a person at the desk can still find it in these steps:
1. Send `RESOLVE` with what the caller gave. `RESOLVE 9rk-5yh-9mm` gets `UNKNOWN 9rk-5yh-9mm`.
2. After `UNKNOWN`, send `SUGGEST` with the same text, and a `?` for each character that nobody
   could make out. `SUGGEST 9rk-5yh-9mm` gets `MAYBE 9RK5HY9MM 9rk-5yh-9mm`.
3. Read the whole code back to the caller: "Is it 9RK 5HY 9MM?" If there are several, read each.
4. Open the order only once the caller has confirmed the code. If they don't, or the reply was
   `NOTHING`, ask them to start again.

Only ASCII letters, in either case, ASCII digits and `?` count. Every other byte is skipped, even a
control character that the reply shows as `?`. A code fits if the characters that count are one of
these, and slips aren't combined:

| Slip | The characters | For `9RK5HY9MM` |
|-|-|-|
| None, or one wrong | Nine, which differ from the code in one position at most | `9RK5HY9MX` |
| One missing | Eight: the code with one left out | `9RK5HY9M` |
| One extra | Ten: the code with one put in | `9RK05HY9MM` |
| Swapped | Nine: the code with two neighbours changing places | `9RK5YH9MM` |
| Two blanks | Nine, of which two are blanks and seven are right | `9RK?HY9NM` |

A blank is `?`, or a letter or a digit that codes never use. In the first four rows, it's just a
wrong or an extra character. `MAYBE` lists each code once, in ASCII order, with commas between them.
It only lists more than one for twins, which this version never issues.

**Text with two slips can bring up somebody else's code, so a suggestion must be confirmed before an
order is opened.** Such a reply looks like any other. These odds were measured with 10 million codes
and 100,000 tries each. They fall in step with the number of codes, which gives the last column.

| Two slips | With 10 million codes | With a million |
|-|-|-|
| Two swaps, or a swap and two blanks | about 1 in 40 | 1 in 400 |
| A swap, and a wrong or a missing character | about 1 in 80 | 1 in 800 |
| A missing character, and a wrong or an extra one | about 1 in 130 | 1 in 1,300 |
| Two wrong characters, or an extra one and a wrong one or a swap | about 1 in 2,000 | 1 in 20,000 |

## Running a real server
There's no sign-in, so listen only where your own applications can reach the server. The data folder
is the only record of the codes. The server makes it if it's missing, and only its own user has any
access to it.

### The two warnings of a first start
- **The data folder has no store.** The server is starting with no codes, which is right just once.
  From then on, set the environment variable `DATA_THERE=1`. The server then refuses to start if its
  data is missing, as it is when the path is mistyped, and so doesn't give old keys new codes. It
  still starts on an old copy, or on a file that was cut short after a kill, and the keys that those
  lack get new codes.
- **The server doesn't know of any backup.** Stet's store looks for the receipts of Stet's backup
  tool in the folder that `BACKUP_SENT` names. A backup that you make by hand, as described below,
  leaves no receipt, so set `BACKUP_SENT=none` once you're making those. It only quiets the warning.

### Stopping, and exit codes
SIGTERM gives the requests in progress four seconds to finish. Then the server exits, whatever the
disk is doing. A server that refuses to start prints no `ready`, and says why on standard error.

| Exit code | Meaning |
|-|-|
| 0 | The server was stopped by SIGTERM, even if that took the full four seconds. |
| 1 | The address is in use, the memory limit is too low for the data, or something else failed. |
| 2 | An option or a variable is invalid, or `DATA_THERE=1` is set and there's no data. |
| 3 | Another server is using the data folder. |
| 4 | The data is damaged. |

### Backing it up
1. Stop the server with SIGTERM, and wait for it to exit with code 0. If it was killed, if it
   crashed, or if a slow disk made it take four seconds to stop, start it and stop it again first.
2. Copy the whole folder to a new one, and check the copy:
   `cp -a data backup && sync && diff -r data backup`.
3. Start the server again.

A clean stop records where the data ends, so the server refuses such a backup, with exit code 4, if
its codes are later cut short. It can't tell that of a copy that was made while it ran, or after a
kill. To restore, stop the server and replace the whole folder. Codes issued since the backup are
lost, and may be given to other keys.

### Memory and the disk
A million codes with random UUIDs for keys take 90 to 130 MB of memory, and add about two seconds to
each start. Keys that mix capitals and small letters, such as `Order-7`, take about twice the
memory, which is 245 MB for a million of 36 bytes. `SUGGEST` adds nothing to either figure.

The memory limit is `STET_MEMORY`, as in `STET_MEMORY=2G`, or else the container's or the machine's.
Once the data takes about three quarters of it, new keys get `RETRY`, and everything else goes on.
If the data takes fifteen sixteenths, as it can after the limit is lowered, the server won't start.
It prints no `ready`, says that the memory limit is too low for the data, exits with code 1 and
loses nothing. It has to load the data to find that out, so a container may kill it first.

`RESOLVE`, `SUGGEST` and repeats never wait for the disk, since new codes are saved on another
thread. Send the log, which is standard error, to a pipe or to another disk. Stet's runtime can
write a warning from either thread, so a log file on a stalled disk could still hold up replies.

## Upgrading from an earlier version
Skip this if your data began with this version. *Old data* is what an earlier version saved. It
still opens, and every key in it keeps its code.

- **Check that there's enough memory.** Keys that mix capitals and small letters take about twice as
  much as they did before keys matched in either case.
- **Old keys match in either case too.** If several spellings of a key were each given a code, they
  keep their own, since customers may hold any of them. Any other spelling gets the code of the
  saved one that's first in byte order, where capitals come before small letters.
- **Old twins keep their keys and their answers.** One of them, with a character left out and a
  space or a hyphen put in, can still reach the other. So can one with an extra character that looks
  like a mistyped separator. Trimming what a customer typed before you send it stops a stray space
  at an end from doing that. `SUGGEST` lists both if both fit, as in
  `MAYBE 4L5X4544M,L5X4544MW L5X4544M`. The versions that allowed twins made about 120 pairs among
  200,000 codes, and twice as many codes have four times as many.
- **An old code stays valid if it spells a word that was added to the rude list later.**
- **Going back to an earlier version can break the rules below.** The one before keys matched in
  either case still opens the data, and gives a new code to a spelling that had been sharing one.
  That spelling then keeps it.

## What's proved
The compiler proves these for every input. The proofs take the store's word for its tables, and for
when a change is on disk. They leave out a request that panics, or that's still waiting when a
shutdown's four seconds run out.

### Replies
These are proved of the bytes of the reply, and src/promises.stet has their exact terms. Replies are
made from a snapshot of the codes that are on disk, and here "saved" means in that snapshot.
- A request is sent one reply, addressed to its sender, unless it joins the queue of requests that
  are waiting for the disk. A datagram that isn't a request gets none.
- The code that makes and sends replies never uses the store, a file or the log. Only an `ISSUE` of
  a key that isn't saved joins the queue. Any other request is answered straight away, and saves
  nothing.
- Every reply is one line, whose final LF is its only ASCII control character. It repeats the key or
  the text just as described above.
- `CODE` gives the code that's saved for that very spelling or, if it has none, for another spelling
  of the same key. Once a key is saved, every spelling of it gets `CODE`, even at the quota or while
  the disk is failing.
- A key gets `BADKEY` just if it breaks the rule above. One that isn't saved gets `FULL` just if 10
  million codes are, and otherwise `RETRY`, but only after it has asked for a save or found the
  queue full.
- From `RESOLVE`, a saved code gets `EXACT`, and with one wrong character `REPAIRED`. With two, any
  code gets `UNKNOWN`. That holds in either case, in groups, and for wrong characters of any script.
  A space or a hyphen in a character's place is covered only if the code is ungrouped or in three
  groups of three, with no stray space or hyphen.
- From `RESOLVE`, a saved code in threes whose only typo is one mistyped separator gets `REPAIRED`.
- From `RESOLVE`, a code with one character left out gets `UNKNOWN` or that very code, unless a twin
  of it is saved. That holds in either case, and with any number of spaces and hyphens anywhere.
- Whatever is typed, any reply to `RESOLVE` but `UNKNOWN` gives a saved code that's at most one
  character from the text, apart from case, spaces and hyphens. That character may be a mistyped
  separator. It needn't be the code that the customer meant.
- `SUGGEST` gets `MAYBE` with all the saved codes that fit and no others, once each and in ASCII
  order, or `NOTHING` if there are none.
- A saved code with one slip is suggested alone, unless a twin of it is saved.

### A new key's way to the disk
A waiting request is answered once, and a good save gives it `CODE`. A proof can't follow a request
from one task to another, so each of these steps is proved by itself. The links between them are
only tested.
1. The queue turns a request away just if 500 are waiting. It loses none that have joined, even when
   it's closed at a shutdown, and hands each over once, in a batch. None joins after it's closed.
2. Each batch is handled once, until the queue is closed and empty or another task has failed.
3. The batch's keys are sent to the thread that saves them.
4. A save that succeeds has a code for each of those keys, unless the quota is used up.
5. After the save, and before that thread answers, the snapshot is replaced by what's on disk.
6. Then each request in the batch is sent one reply, addressed to its sender. That's `CODE` if its
   key is in the snapshot.

### The saved codes
These are proved of the saved codes, and of the changes that this version makes to them.
- No change alters or removes a key's code, or gives one code to two keys.
- No change saves a second spelling of a key, so changing a key's case never gets it a new code.
- All spellings of a key get one code, unless old data has several for it. Then each saved spelling
  keeps its own, and any other gets one of those. That it's always the same one is only tested.
- Keys that differ in anything but the case of their ASCII letters never share a code.
- The codes of any two keys differ in at least four positions, and use only the alphabet above.
- No new code is the twin of a saved one, so a code that has no saved twin never gets one.
- No new code spells a word on the list, in letters or in the digits that look like them.
- The quota refuses a key just if it's new and there are already 10 million codes.
- Two codes fit the same text for `SUGGEST` only if they're twins.
- A code with any one of `SUGGEST`'s slips resolves to no other, unless a twin of it is saved.
- Whenever a text resolves to a code, that code is among the suggestions for the same text.

The store also checks every change as it runs. It refuses one that would alter or remove a code,
give a code to two keys, or add a rude one. It doesn't look for twins or for a second spelling of a
key, which only the proofs rule out.

## What's only tested
- Datagrams of up to 1,024 bytes get from the socket to the proved code, with their senders.
- The steps of a new key's way join up: each task wakes the next, the keys and the answer cross
  between the threads, a save succeeds when the disk works, and the store then shows it. Reaching
  the quota is tested with a quota of one or two.
- Codes survive kills, power failures and a bad disk, and clients who race get one code for a key,
  however they spell it.
- A shutdown answers the requests that are being saved or are in the queue, and gives up after four
  seconds.
- The built server answers within a second while its calls to the disk are stalled, and still stops
  within six seconds of SIGTERM. That test needs strace, and is skipped without it.
- The search for a free code ends, and its draws are spread over all the codes. The quota can't be
  set above half of the codes, and a sample shows that seven in ten aren't rude and have no twin.
- The built server issues no twins among 200,000 codes, many at once and through a kill, and its
  `SUGGEST` finds each kind of slip among as many.
- The built server either answers or refuses to start, at limits from 16 to 64 MB, and it restarts
  at a limit that it has filled.
- The server refuses to start with each of the exit codes 1 to 4, a backup that's cut short is
  refused, a whole one works, and other users have no access to the data.
- Old data still opens, with twins, rude words or several spellings of a key in it, and any other
  spelling always gets the code of the first. Data that an earlier build itself wrote was only tried
  by hand.
- No word has left the rude list, and the checks are still those of the issued codes.

Speed was only measured by hand. With 10 million codes, a `SUGGEST` takes about 30 microseconds of
the processor, and a `RESOLVE` about 20.

## Working on the code
SPEC.md is the owner's brief, and NOTES.md has the rules. Start reading at the top of src/main.stet.

| Where | What's there |
|-|-|
| src/main.stet, waiters.stet, saves.stet | These receive requests, queue new keys and save them. |
| src/protocol.stet, desk.stet | These read a request, choose its reply and write it. |
| src/state.stet, issuing.stet, spellings.stet | These keep the saved codes, add new ones and find a key's. |
| src/lookups.stet, typos.stet, slips.stet | These find the codes that a typed text stands for. |
| src/codes.stet, keys.stet, rude.stet | These say what a code, a key and a rude word are. |
| src/promises.stet, src/proofs/ | These say what a reply has to be, and hold the longer proofs. |
| src/scenes/ | These tests run the whole server in a simulation, grouped by rule. |
| test/, slow/ | These scripts run the built server. |

A change has to pass `stet prove --thorough` and `stet test --thorough --scripts`. Three scripts are
too slow for that. slow/quota.stet has the server issue all 10 million codes, and checks that none
are twins. slow/slow_disk.stet delays its syncs for a minute and a half, while the store rewrites
its files. slow/million.stet starts it on a million keys, at three memory limits. Run each by hand,
as in:

    stet build && stet build slow/quota.stet -o tmp/quota
    (cd "$(mktemp -d)" && PROGRAM="$OLDPWD/tmp/main" PORT=7700 "$OLDPWD/tmp/quota")
