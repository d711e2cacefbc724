# Notes

## Rules that must always hold
1. Any two issued codes differ in at least four positions. That's one more than SPEC.md asks, so
   that two wrong characters can't be "repaired" into somebody else's code.
2. A code with one wrong character always resolves to its original. In three groups of three, that
   holds even if the wrong character is a separator.
3. A misread code doesn't reach somebody else's order: with two of its own nine characters wrong,
   RESOLVE admits that it can't tell, even if they're swapped or blank.
4. A request key keeps its code for good, even after a restart, and no other key ever gets that
   code. Keys that differ only in the case of their ASCII letters are spellings of one key, and any
   other difference makes another key. A new spelling never gets a new code, even when the requests
   arrive at once. So all spellings get one code, unless old data has several for the key.
5. A reply names only codes that were issued, and that were saved before the reply left.
6. A code uses only the unambiguous alphabet, and a new one spells no word on the rude list.
7. A new code is never the twin of an issued one. Two different codes are twins if leaving one
   character out of each can give the same eight. So a code with one character left out never
   resolves to another, wherever spaces or hyphens are put in it, unless it has a twin in old data.
8. Every reply is exactly one line, whatever was sent. Its final LF is its only ASCII control
   character.
9. SUGGEST lists just the issued codes that fit the text. So a code with any one slip is always
   suggested, and no other comes with it, except a twin in old data. The slips are a wrong, missing
   or extra character, two neighbours swapped, and two blanks. A suggestion is a question for the
   caller, so it never says `EXACT` or `REPAIRED`.
10. Whenever RESOLVE gives a code for a text, SUGGEST lists that code for the same text.
11. RESOLVE, SUGGEST and the repeat of a key, in any spelling, issue nothing and save nothing. Once
    the server has said `ready`, it answers them without waiting for the disk: at the quota, while
    the disk is failing, and whatever its memory limit. A server that filled its own limit restarts
    at it.

## Other rules
- All applications share one set of request keys.
- New codes are drawn at random, so one doesn't give away the next. They're too short to be secrets.
- The rude list has English words only, and also a few numbers, such as 69 and 88.
- Letters that look like digits aren't read as those digits. An S for a 5 is one wrong character,
  and to SUGGEST it's a blank, which may stand for any character.
- At most 500 requests wait for the disk at once, even if they're all for one key. While that many
  do, any other request for a new code gets `RETRY`.
- Failed saves are logged at most once in ten seconds.
