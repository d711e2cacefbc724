# Notes

## Open questions
SPEC.md leaves these open. Each has the answer that the program gives today.
- **Is three positions apart enough?** It's enough to repair one wrong character, but two wrong
  ones, such as a swapped pair, could then be "repaired" into somebody else's code. So codes are at
  least four positions apart, at the price of one more character.
- **Do codes expire?** No. A code is kept for good, and is never given to another key.

## Rules that must always hold
1. Any two issued codes differ in at least three positions.
2. A code with one wrong character always resolves to its original.
3. A misread code doesn't reach somebody else's order: with two wrong characters, the server admits
   that it can't tell. It never answers with a code that it didn't issue.
4. The same request key gets the same code, even after a restart, and no other key gets that code.
5. A code is saved before any reply that names it leaves.
6. A code uses only the unambiguous alphabet, and spells no word on the list of rude words.
7. A new code is never the twin of an issued one. Two different codes are twins if leaving one
   character out of each can give the same eight. So a code with one character left out never
   resolves to another, wherever spaces or hyphens are put in it. Twins in old data are the only
   exception, and keep their keys and their answers.
8. Every reply is exactly one line, whatever was sent. Its final LF is its only ASCII control
   character.

## Other rules
- All applications share one set of request keys.
- New codes are drawn at random, so one doesn't give away the next. They're too short to be secrets.
- A word that's added to the rude list applies to new codes only.
- The list has English words only, and also a few numbers, such as 69 and 88.
- Letters that look like digits aren't read as those digits. An S for a 5 is one wrong character.
- A space or a hyphen in a character's place is one wrong character, if the code is ungrouped or in
  three groups of three. In any other grouping, it's a missing character.
- A separator between groups isn't one of the code's characters, so rules 2 and 3 count only the
  nine others. Anything else in its place is an extra character, and `9RK05HY-9MM` gets `UNKNOWN`.
- At most 500 new codes wait for the disk at once, and more get `RETRY`. Other requests go on.
- Failed saves are logged at most once in ten seconds.
- SIGTERM gives the requests in progress four seconds to finish.
