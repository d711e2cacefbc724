# Readable reference code issuer
A UDP server that issues short codes for reading aloud, such as `9RK5HY9MM`, and repairs one
mistyped character. A code is nine characters from `23456789FHKLMRWXY`, of which the last three are
checks. None spells a word from the list in src/rude.stet, even with digits for letters.

## Running it
    stet build
    tmp/main --listen 127.0.0.1:7700 --data data

It prints `ready` once it's listening. Then, in bash:

    exec 3<> /dev/udp/127.0.0.1/7700
    ask() { echo "$*" >&3; timeout 2 head -n 1 <&3; }
    ask ISSUE order-1042            # CODE 9RK5HY9MM order-1042, but with a code of your own
    code=$(ask ISSUE order-1042 | cut -d ' ' -f 2)
    ask RESOLVE "O${code:1}"        # REPAIRED 9RK5HY9MM ORK5HY9MM

There's no sign-in, so listen only where your own applications can reach it. The data folder is the
only record of the codes. Back it up, and after the first run set `DATA_THERE=1`, so that the server
won't start without it. A million codes with 36-byte keys take about 60 MB of memory, and
add about two seconds to each start.

## The protocol
A request is one line in one datagram of up to 1,024 bytes, and a final LF or CR LF is optional.
Anything else gets no reply. If no reply comes, send the request again, which is always safe. A
reply is one line, which ends with the key or the text that was sent. Check that, since a datagram
can come late or twice.

| Request | Reply | Meaning |
|-|-|-|
| `ISSUE key` | `CODE code key` | This is the key's code, and it's saved. |
| | `RETRY key` | The disk is busy or failing, or memory is full. Ask again later. |
| | `FULL key` | The key is new, and the quota of 10 million codes is used up. |
| | `BADKEY key` | A key is 1 to 255 bytes of UTF-8, with no ASCII control characters. |
| `RESOLVE typed` | `EXACT code typed` | That code was issued. |
| | `REPAIRED code typed` | One character was wrong, and this is the real code. |
| | `UNKNOWN typed` | The server can't tell. |

Keys are compared byte for byte. A typed code may be in either case, and may be grouped with spaces
or hyphens, as in `9rk-5hy-9mm`. A missing or an extra character isn't repaired. With three or more
wrong characters, a typed code can still land on another one: about one random string of the
alphabet in 800 does, for each million codes issued.

## What's proved
The proofs take the store's word for its tables, and for when a change is on disk.
- Any two codes differ in at least four positions.
- An issued code with one wrong ASCII character resolves to its original. With two, it never
  resolves to another code. Whatever is typed, the answer is never a code that wasn't issued.
- No change alters or removes a key's code. Issuing returns a key's code if it has one. A new key's
  code is one that no other key has, and that the rude-word check passes.
- The code in an answer to `ISSUE` comes from the saved state, or from a change that has been saved.

## What's only tested
- Reading requests and writing replies, and that each request's key and text reach those functions.
- Typed codes with separators or non-ASCII characters, and telling `EXACT` from `REPAIRED`.
- That the rude-word check finds the listed words, and that the search for a free code ends.
- That codes survive kills, power failures and a bad disk, that clients who race get one code for a
  key, and that shutdown and overload behave as NOTES.md says.

The store also checks every change as it runs, and refuses one that would give a code to two keys.
