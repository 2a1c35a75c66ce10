# Reviews

## 2027-01-07, at 227ea29: no bug found

### What I tried
All of it was on the built program.
- 400 generated games of 25 turns, with requests, lessons on the partner's own words, and `--words`
  files of up to 3,000 lessons. A separate model checked links, shifts, rests, requests, quoted words
  and "a leap", and that the next game has the same `/words`. It agreed on all 9,468 replies.
- Words files with CR LF, a byte-order mark, UTF-16, bad bytes, or a last line cut short. One that
  was reached by a link, was a pipe, couldn't grow, was replaced or removed during a game, was shared
  by four games at once, or was also the input.
- Contractions, other scripts, accents, emoji, invisible characters and taught seasons.
- Ctrl-D, Ctrl-C and suspending at a real terminal, in the middle of a line too. Unreadable input,
  and the program piped into itself.
- 300,000 lessons in a file, 5,000 typed ones, a 5 MB word, a line of 300,000 words, and 20,000
  rounds. The slowest took under 6 seconds.

### For the owner to decide
These follow README.md or NOTES.md, or those leave them open, but they could hurt or surprise a
player. The likeliest comes first. A slash between spaces separates the lines of a stanza.
1. **A request can be met by a word in another sense.** With `--seed 1`, after `/ask leaf`, the reply
   to "an old road / nobody on it" ends "the bus leaves with one aboard". The request is closed, with
   no leaf in the poem. Of seeds 1 to 40, that happens in 23. `/ask wind` gets "she winds the scarf
   round him twice" in 23, and `/ask sea` gets "the washing waves us goodbye" in 11.
2. **A last stanza that names a resting image is lost.** Play "the moon", type "my last lines / under
   the moon", and then `/end`. The partner says "Take the stanza back, and toss me another", but the
   game is over, and the chain doesn't have those lines.
3. **Input after the last round is dropped without a word.** With `--rounds 1` and piped input, a
   second stanza isn't played, and a `/teach` after the first isn't saved. A piped poem of seven
   stanzas meets this at the usual six rounds.
4. **Only Ctrl-C, of the signals, prints the chain.** SIGHUP, as from a closed terminal, and SIGTERM
   end the game with no chain.
5. **An unknown word has to be repeated exactly to link.** With `--seed 2`, "zeppelins" after the
   reply "I turn “zeppelin” over and over" is "a leap". So is "café" if its accent is typed as a
   separate character only one of the two times. Listed words do match their plurals.
6. **A quotation loses its invisible characters, even where they're part of the spelling.** The
   Persian for "I want", which has U+200C in it, is quoted without it. Rule 10 of NOTES.md says
   "spelled as they typed it", while a later line there leaves such characters out of words.
7. **"you're" is a small word to `/teach`, but not to the notes.** `/teach you're moon` is refused as
   "a small word". Yet with `--seed 2`, after the stanza "you're" and its reply, which has an image,
   "you're a heron" gets `Link: “you're” is caught and carried on.`
8. **A words file whose lines end in CR alone is one line.** If that begins with #, as in
   `# mine\r/teach funeral grave\r`, the game starts with none of its lessons, and no warning.
