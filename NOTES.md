# Notes

## Open questions
SPEC.md leaves these open. Each has the answer that the program gives today.
- **Is three positions apart enough?** It's enough to repair one wrong character, but two wrong
  ones, such as a swapped pair, could then be "repaired" into somebody else's code. So codes are at
  least four positions apart, at the price of one more character.
- **Do codes expire?** No. A code is kept for good, and is never given to another key.

## Rules that must always hold
1. Any two issued codes differ in at least three positions.
2. A code with one wrong character always resolves to its original. In three groups of three, that
   holds even if the wrong character is a separator.
3. A misread code doesn't reach somebody else's order: with two wrong characters, RESOLVE admits
   that it can't tell, even if they're swapped or blank. The server never answers with a code that
   it didn't issue.
4. The same request key gets the same code, even after a restart, and no other key gets that code.
   Keys that differ only in the case of their ASCII letters are spellings of one key, and any other
   difference makes another key. All spellings get one code, unless old data has several for the key.
5. A code is saved before any reply that names it leaves.
6. A code uses only the unambiguous alphabet, and spells no word on the list of rude words.
7. A new code is never the twin of an issued one. Two different codes are twins if leaving one
   character out of each can give the same eight. So a code with one character left out never
   resolves to another, wherever spaces or hyphens are put in it. Twins in old data are the only
   exception, and keep their keys and their answers.
8. Every reply is exactly one line, whatever was sent. Its final LF is its only ASCII control
   character.
9. An issued code with any one slip is always suggested, and no other code comes with it, except a
   twin in old data. The slips are a wrong, missing or extra character, two neighbours swapped, and
   two blanks.
10. A suggestion names only codes that fit the text, and that were saved before the reply left. It's
    a question for the caller, so it never says `EXACT` or `REPAIRED`.
11. Whenever RESOLVE gives a code for a text, SUGGEST lists that code for the same text.
12. SUGGEST issues nothing and saves nothing. It works at the quota, and while the disk is failing.
13. Changing the case of a key's ASCII letters never gets a new code issued for it, even when the
    requests arrive at once. It's a repeat, so it works at the quota and while the disk is failing.
14. Once the server has said `ready`, it answers RESOLVE, SUGGEST and repeats without waiting for
    the disk, and whatever its memory limit. A server that filled its own limit restarts at it.

## Other rules
- All applications share one set of request keys.
- New codes are drawn at random, so one doesn't give away the next. They're too short to be secrets.
- A word that's added to the rude list applies to new codes only.
- The list has English words only, and also a few numbers, such as 69 and 88.
- Letters that look like digits aren't read as those digits. An S for a 5 is one wrong character,
  and to SUGGEST it's a blank, which may stand for any character.
- To RESOLVE, a space or a hyphen in a character's place is one wrong character, if the code is
  ungrouped or in three groups of three. In any other grouping, it's a missing character.
- Rule 3 counts only a code's own nine characters. README.md says what a mistyped separator gets
  beside a wrong character.
- SUGGEST stays quick with 10 million codes, and takes no memory for each code or time to start.
- At most 500 new codes wait for the disk at once, and more get `RETRY`. Other requests go on.
- Failed saves are logged at most once in ten seconds.
- SIGTERM gives the requests in progress four seconds to finish. Then the server exits with code 0,
  whatever the disk is doing.
