# Notes

## Open questions
None.

## Rules that must always hold
1. Each of the partner's stanzas links to the one just before it.
2. None of the partner's stanzas shares a tagged image with the one before that.
3. A rested image stays out for its full count of stanzas, whoever is writing, by every word that
   the list has for it.
4. A word that the partner doesn't know is never called a fault.
5. Every stanza that has a word in it, and no resting image, gets an answer.
6. The finished chain has every stanza that was played, in order, and its notes tell the truth
   about every link and shift.
7. When the partner quotes the human's word, its note on the link names that word, whatever other
   words the two stanzas share.
8. The note under a reply is the same as the finished chain's note on that link.
9. Whether the human stops by `/end`, Ctrl-D or one Ctrl-C, the finished chain is the same.
10. The word that the partner puts in quotation marks is one that the human typed, spelled as they
    typed it, and its note spells it the same way.

## Other rules
- The human opens, and the partner has the last stanza.
- Rests bind both poets: a stanza that names a resting image is handed back for another try.
- The human's links and shifts are described in the notes, and never enforced.
- A stanza with no word on the list is answered by quoting one of its words. That's spelled as it
  was first typed in the stanza, with its capitals, its kind of apostrophe and any ending 's, but
  without the punctuation around it. Every other note has its words in lower case.
- Capitals and an ending 's make no difference to which word is quoted, or to whether two stanzas
  share a word.
- An image that rests for N stanzas is out of the N that follow its use. Most images don't rest.
  Blossom, dream and moon rest for 7. Butterfly, firefly, goose, rainbow, snow and willow
  rest for 5. Bell, cicada, deer, dew, frog, frost and thunder rest for 3.
- A stanza that's handed back doesn't count towards any rest, or towards the rounds.
- A stanza with no letters or digits is handed back too, since there's nothing in it to link to.
- Words match whole, in any case or lettering (ligatures, wide or bold letters), with regular
  plurals, possessives and the contractions 'd, 'll, 're and 've. A hyphen or an emoji separates
  words.
- A single comma, full stop or colon with a digit on each side is part of a word, so "1,000", "2.5"
  and "3:15" are one word each.
- Characters that can't be seen, such as soft hyphens and zero-width spaces, are left out of words,
  and don't separate them.
- A stanza's season is the first that it names outright. Failing that, it's that of its first
  month on the list. Otherwise its season, like its place, is the commonest among its images, and a
  tie goes to the first.
- Repeating a small word, such as "the", is a link only to a stanza that has no image.
- The partner tends to keep the human's season until that has run for three stanzas, and
  avoids the human's own images and any line that it has used. These are tastes, and not rules.
- If no quoting line could be used, the partner repeats the human's stanza, since stopping would
  lose the poem.
- A line that begins with a slash is a command, even in the middle of a stanza.
- A stanza that's being typed when the game ends is played as it stands. After Ctrl-C, that's
  the lines that were entered, without one that was only begun.
- A tab inside a line is printed as a tab. It separates words, and is trimmed from a line's ends.
- Other control characters, line and paragraph separators, marks of writing direction and bytes that
  aren't UTF-8 are shown as U+FFFD.
- If the input can't be read, the chain so far is printed, and the exit code is 1.
