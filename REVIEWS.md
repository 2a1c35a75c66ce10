# Reviews

## 2027-01-07, at 227ea29: no bug found

### What I tried
All of it was on the built program.
- 400 generated games of 25 turns, with requests, lessons on the partner's own words, and `--words`
  files of up to 3,000 lessons. A separate model checked links, shifts, rests, requests, quoted words
  and "a leap", and that the next game has the same `/words`. It agreed on all 9,468 replies.
- Words files with CR LF, a byte-order mark, UTF-16, bad bytes, or a last line cut short. One that
  was reached by a link, was a pipe, couldn't grow, was replaced or removed during a game, was shared
  by four games at once, or was also the input.
- Contractions, other scripts, accents, emoji, invisible characters and taught seasons.
- Ctrl-D, Ctrl-C and suspending at a real terminal, in the middle of a line too. Unreadable input,
  and the program piped into itself.
- 300,000 lessons in a file, 5,000 typed ones, a 5 MB word, a line of 300,000 words, and 20,000
  rounds. The slowest took under 6 seconds.

### For the owner to decide
These follow README.md or NOTES.md, or those leave them open, but they could hurt or surprise a
player. The likeliest comes first. A slash between spaces separates the lines of a stanza.
1. **A request can be met by a word in another sense.** With `--seed 1`, after `/ask leaf`, the reply
   to "an old road / nobody on it" ends "the bus leaves with one aboard". The request is closed, with
   no leaf in the poem. Of seeds 1 to 40, that happens in 23. `/ask wind` gets "she winds the scarf
   round him twice" in 23, and `/ask sea` gets "the washing waves us goodbye" in 11.
2. **A last stanza that names a resting image is lost.** Play "the moon", type "my last lines / under
   the moon", and then `/end`. The partner says "Take the stanza back, and toss me another", but the
   game is over, and the chain doesn't have those lines.
3. **Input after the last round is dropped without a word.** With `--rounds 1` and piped input, a
   second stanza isn't played, and a `/teach` after the first isn't saved. A piped poem of seven
   stanzas meets this at the usual six rounds.
4. **Only Ctrl-C, of the signals, prints the chain.** SIGHUP, as from a closed terminal, and SIGTERM
   end the game with no chain.
5. **An unknown word has to be repeated exactly to link.** With `--seed 2`, "zeppelins" after the
   reply "I turn “zeppelin” over and over" is "a leap". So is "café" if its accent is typed as a
   separate character only one of the two times. Listed words do match their plurals.
6. **A quotation loses its invisible characters, even where they're part of the spelling.** The
   Persian for "I want", which has U+200C in it, is quoted without it. Rule 10 of NOTES.md says
   "spelled as they typed it", while a later line there leaves such characters out of words.
7. **"you're" is a small word to `/teach`, but not to the notes.** `/teach you're moon` is refused as
   "a small word". Yet with `--seed 2`, after the stanza "you're" and its reply, which has an image,
   "you're a heron" gets `Link: “you're” is caught and carried on.`
8. **A words file whose lines end in CR alone is one line.** If that begins with #, as in
   `# mine\r/teach funeral grave\r`, the game starts with none of its lessons, and no warning.

## 2027-01-07, second review, at 4888df6: one small bug

### What I tried
All of it was on the built program, where the first review didn't look.
- 600 generated games of 20 turns, two thirds of them with lessons. A separate model checked what's
  printed: readings with their seasons and places, the words in link and shift notes, hints, `/read`,
  and the "Resting", "Not yet" and "Asked for" lines. It agreed on all 23,212 notes.
- The tickets' promise of the same replies for the same seed. 300 games matched a build from before
  `/ask`, and 100 matched one from before lessons. `/hint` and `/read` changed no game's notes.
- Words files and folders whose permissions forbid reading or writing. Dangling, looping and hard
  links, odd file names, and options that are malformed, repeated or at their limits.
- Input and output that are non-blocking or closed, a full output device, and a character split
  between two reads. Arrow keys and Ctrl-S at a real terminal.
- Capitals in other languages, plurals that collide, months, and emoji that touch a word.
- Words with hundreds of thousands of accents, apostrophes or endings, and 3,000 each of `/read`,
  `/hint` and `/words`. The slowest took 3 seconds.

### The bug
**An emoji that's made from a letter or a digit joins the word before it, so a resting image gets
in.** Few players will meet this.
- Input: `printf 'the moon\n\nthe moonℹ️\n' | tmp/main --seed 1`. The emoji is U+2139 U+FE0F.
- The right answer: stanza 3 is handed back with `Not yet: moon is resting, and comes back in stanza
  9.` NOTES.md says that "an emoji separates words", and its rule 3 keeps a rested image out. That's
  what "the moon🌙" and "ℹ️moon" get.
- What it did: it played the stanza as "words beyond my list, and welcome", and its reply quoted
  “moonℹ,” with half of the emoji.
- A keycap does the same. After "snow", the stanza "snow1️⃣" (1, U+FE0F, U+20E3) is played, and
  “snow1” is quoted.

### For the owner to decide
These are besides the eight above. The likeliest comes first, and any seed is `--seed 1`.
1. **An arrow key spoils the line.** At a terminal, typing "the mon", the left arrow and "on" puts
   `the mon�[Don` in the chain. The up arrow and then "moon" is read as the unknown word “Amoon”.
   There's no warning, and a line that's been entered can't be taken back.
2. **Indentation is lost.** A haiku that's typed with stepped lines is printed flush left in the
   chain. README.md says that a line keeps every safe character, and NOTES.md mentions trimming only
   for tabs.
3. **March, May and June set no season, and May can't be taught.** "snow in March" is winter, as is
   "June frost", while the other nine months are on the list. `/teach may spring` is refused as "a
   small word".
4. **After a lesson, a shift can be said to leave behind a word that the stanza has.** Play "my
   daughter leaves", give `/forget candle`, and play "candle". Stanza 4's note says both that
   “candle” is caught and carried on, and that it leaves behind “candle” in stanza 2.
5. **A lesson's plural can miss, or take another word.** After `/teach monarch butterfly` and `/teach
   loch pond`, "lochs and monarchs" has no image, since NOTES.md ends those in -es. The built-in
   "mosquitoes" and "fishermen" are unknown too. `/teach leave train` makes "fallen leaves" a train,
   and `/forget wood` forgets "woods". The confirmation doesn't name the plural.
6. **A second `--words` replaces the first without a word.** With `--words a.txt --words b.txt`, none
   of a.txt's lessons apply.
7. **Capitals do matter in a few German and Turkish words.** After `/teach Straße road`, "STRASSE" is
   unknown. After `/teach İzmir city`, so is "izmir".
8. **Ctrl-C loses a line that was entered while the terminal was paused.** Enter "an old pond", press
   Ctrl-S, enter an empty line and then "rain", and press Ctrl-C. The chain doesn't have "rain".
