# Notes

## Open questions
- Do rests bind the human too? SPEC.md says that rested images stay out, without saying whose, so
  they bind both poets: a stanza that names a resting image is handed back for another try.
- Must the human link and shift? SPEC.md asks that only of the partner. The human's links and
  shifts are described in the notes, and never enforced.
- What links to a stanza in which no word is on the list? The partner quotes one of its words.

## Rules that must always hold
1. Each of the partner's stanzas links to the one just before it.
2. None of the partner's stanzas shares a tagged image with the one before that.
3. A rested image stays out for its full count of stanzas, whoever is writing.
4. A word that the partner doesn't know is never called a fault.
5. Every stanza that has a word in it, and no resting image, gets an answer.
6. The finished chain has every stanza that was played, in order, and its notes tell the truth
   about every link and shift.
