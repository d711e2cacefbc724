# Notes

## Open questions
SPEC.md leaves these open. Each has the answer that the program gives today.
- **Is three positions apart enough?** It's enough to repair one wrong character, but two wrong
  ones, such as a swapped pair, could then be "repaired" into somebody else's code. So codes are at
  least four positions apart, at the price of one more character.
- **Who may call?** There's no sign-in, so anyone who can reach the port may issue and resolve
  codes. All applications share one set of request keys.
- **Do codes expire?** No. A code is kept for good, and is never given to another key.
- **Is a space or a hyphen ever a wrong character?** Yes, so that rule 2 holds for any character.
  But then a code with a character missing and one separator, as in `9RK5-HY9M` or with a stray
  space at an end, is read with its characters shifted, and can land on another code. Never
  repairing a space or a hyphen would stop that, and would make an exception to rule 2.
- **Is a separator between groups one of the code's characters?** No, so rules 2 and 3 count only
  the nine others, and anything else in a separator's place is an extra character. `9RK05HY-9MM`
  gets `UNKNOWN`, and `9-K-5HYX9MM` is read with its characters shifted, and can land on another
  code. Accepting only groups of three would stop that, and would refuse a misplaced hyphen.
- **May a request have a line break inside it?** Yes, and its reply repeats it. So typed text can
  forge a reply for a client that reads by the line. Ignoring such requests would stop that.

## Rules that must always hold
1. Any two issued codes differ in at least three positions.
2. A code with one wrong character always resolves to its original.
3. A misread code doesn't reach somebody else's order: with two wrong characters, the server admits
   that it can't tell. It never answers with a code that it didn't issue.
4. The same request key gets the same code, even after a restart, and no other key gets that code.
5. A code is saved before any reply that names it leaves.
6. A code uses only the unambiguous alphabet, and spells no word on the list of rude words.
7. A new code is never the twin of an issued one. Two different codes are twins if leaving one
   character out of each can give the same eight. So a code with one character left out never
   resolves to another, wherever spaces or hyphens are put in it. Twins in old data are the only
   exception, and keep their keys and their answers.
8. Every reply is exactly one line, whatever was sent. Its final LF is its only ASCII control
   character.

## Other rules
- New codes are drawn at random, so one doesn't give away the next. They're too short to be secrets.
- A word that's added to the rude list applies to new codes only.
- The list has English words only, and also a few numbers, such as 69 and 88.
- Letters that look like digits aren't read as those digits. An S for a 5 is one wrong character.
- A space or a hyphen in a character's place is one wrong character, if the code is ungrouped or in
  three groups of three. In any other grouping, it's a missing character.
- At most 500 new codes wait for the disk at once, and more get `RETRY`. Other requests go on.
- Failed saves are logged at most once in ten seconds.
- SIGTERM gives the requests in progress four seconds to finish.
