# Notes

## Rules that must always hold
1. Whatever is taught or forgotten, each of the partner's stanzas links to the one just before it
   and shares no tagged image with the one before that, and a rested image stays out for its full
   count of stanzas, whoever is writing. Both poets are read by the same list, as it stands when the
   stanza is played, and no emoji or way of ending the game lets a resting word in.
2. Every stanza that has a word in it, and no resting image, gets an answer, so a word that the
   partner doesn't know is never called a fault.
3. The finished chain has every stanza that was played, in order, and every note tells the truth
   about its link and shift. The note under a reply is the same as the chain's. When a reply quotes
   a word, that's one that the human typed, and the reply and its note both spell it as they did.
4. Whether the human stops by `/end`, Ctrl-D or one Ctrl-C, the finished chain is the same.
5. A line of verse that's read is in the finished chain, indented as it was typed, or the human is
   told that it isn't. A line with the escape character changes nothing, and they're told at once.
6. No lesson changes how an earlier stanza was read, or its notes. Nor does one change an image's
   own name, that name's regular plural, or a small word.
7. A new game with the same `--words` file reads every word as the last game did when it ended, if
   its lessons were saved. A lesson is added to the file before it's confirmed. Nothing but lessons
   is added, what's already there is never changed, and no other file is touched.
8. The partner brings in the image that was asked for as soon as rule 1 allows it. A request is
   never silently dropped: it's met, replaced, withdrawn, or reported at the end.
9. No written line of the partner's uses a built-in word in a sense that's unrelated to its image.
   A figure of speech is fine.

## Other rules

### Reading a stanza
- Words match whole, in any case or lettering (ligatures, wide or bold letters), with regular
  plurals, possessives and the contractions 'd, 'll, 're and 've. A hyphen, a tab or an emoji
  separates words.
- An emoji that's made from a letter or a digit isn't a word or part of one. That's ℹ with U+FE0F
  after it, or a digit from 0 to 9 with U+FE0F, U+20E3 or both. Without U+FE0F, ℹ is a letter.
- A single comma, full stop or colon with a digit on each side is part of a word, so "1,000", "2.5"
  and "3:15" are one word each.
- Characters that can't be seen, such as soft hyphens and zero-width spaces, are left out of words,
  and don't separate them.
- A stanza's season is the first that it names outright, which a taught word never does, even if
  it's "wintertime". If no word sets a season, that's the commonest among its images, as its place
  is, and a tie goes to the first.
- A stanza with no letters or digits gets just "I need a word to catch", in the middle of a game or
  from `/read`.
- A stanza that's handed back doesn't count towards any rest, or towards the rounds.

### Links and replies
- Capitals and an ending 's make no difference to which word is quoted, or to whether two stanzas
  share a word. A quotation keeps them, and its kind of apostrophe, but not the punctuation around
  it. The notes on other links have their words in lower case.
- A repeated word that was unknown in the earlier stanza is a link, whatever it names now. One that
  was known there links only through the image that it named then.
- Repeating a small word, such as "the", does link to a stanza that has no image.
- The partner tends to keep the human's season until that has run for three stanzas, and avoids the
  human's own images and any line that it has used. These are tastes, and a request outweighs them.
- A requested image goes in a written opening that links, or failing that in a written closing, or
  else in a written opening with a written closing that links. The plain closing comes last. A reply
  that quotes a word has the image in its closing.
- The human's own use of a requested image leaves the request open, and starts the image's rest.
- IMAGE has to be an image's own name, so "moons", "moon." and a taught word are refused.

### Lessons
- A lesson's WORD is taken in plain lower-case letters, without a possessive or a contraction, so
  "Tulip's" teaches "tulip", and "we'll" is refused as "we" is. One with punctuation in it or around
  it, apart from apostrophes and the marks inside a number, is refused.
- A regular plural ends in -es after s, x, z, ch or sh, in -ies for a y after a consonant or qu, and
  otherwise in -s.
- If only a WORD's plural is beyond a lesson's reach, the lesson is accepted and leaves the plural
  alone: teaching "hi" doesn't change "his". A lesson on a plural leaves its singular alone.
- No lesson is refused for the partner's sake. It sets aside a line of its own that lessons have
  given more than three images, a closing line that they've left with none, and a quoting line that
  they've given any. Its plain quoting line is "“zeppelin,” once again".
- In `/words`, a word that's taught again moves to the end of its image's words. A word that a later
  lesson covers as its plural, as one on "wood" covers "woods", is no longer shown by itself.
- In the `--words` file, spaces around a line are ignored, even before a #. A lesson is saved in
  lower case, with single spaces.
- A lesson that wasn't saved isn't tried again. A missing folder isn't made. If the file is a pipe
  or a device, or another program has it locked for five seconds, the lesson isn't saved.
- Games that share a file each add their own lessons, and see the others' only when they start.

### Input and output
- Blank space is whatever Unicode calls white space. It can come before a command's slash. In an
  indent it's shown as it would be inside a line, so a carriage return or a form feed is U+FFFD.
- Line and paragraph separators, marks of writing direction and bytes that aren't UTF-8 are shown as
  U+FFFD, as control characters are.
- After Ctrl-C, the last stanza is the lines that were entered, without one that was only begun.
- If the input can't be read, the chain so far is printed, and the exit code is 1.
