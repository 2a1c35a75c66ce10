# Keep the Verse Aloft

A linked-verse partner for the terminal. You type a short stanza, and it reads the season, place
and images from a tagged word list. It answers with two lines that touch your stanza and turn away
from the one before. At the end it prints the chain, with a note on every link and shift.

## Playing

    stet build
    tmp/main

Type a stanza, and then an empty line. Strong images, such as the moon, rest for 3, 5 or 7 stanzas
after each use, and a stanza that names one too soon is handed back. Any other words are welcome.

The partner can't know what you mean by a word, so a word names an image exactly when the list says
so, in whatever sense you use it. "John Doe", "bell-bottoms" and "Frosties" are handed back during a
rest, while "snowman" and "honeymoon" are unknown words.

`/hint` suggests images, `/words` shows the word list, `/help` repeats the instructions, and `/end`,
Ctrl-D or Ctrl-C finishes early, with the same chain. After Ctrl-C the shell shows status 130, and a
second Ctrl-C stops the program at once.

A game has six rounds, unless you give `--rounds N`, and `--seed N` makes the replies repeatable:

    tmp/main --rounds 2 --seed 2 <<END
    an old pond
    a frog jumps in
    the sound of water

    alone at the station
    the vending machine hums
    to the winter moon
    END

That game ends with:

    ~ The finished chain ~

      1  an old pond
         a frog jumps in
         the sound of water

      2      a heron up to its knees —
             the seeds keep their own counsel

      3  alone at the station
         the vending machine hums
         to the winter moon

      4      thin ice on the horse's trough —
             the cold comes up through the floor

    ~ Links and shifts ~

      1  Yours: spring · the waterside · pond, frog, water
         It sets the verse aloft.

      2  Mine: spring · the waterside · heron, seeds
         Link: “heron” answers “pond” through stillness.
         Shift: there's nothing to leave behind yet.

      3  Yours: winter · the road · alone (solitude), station (train), winter, moon
         Link: “alone” answers “heron” through stillness.
         Shift: leaves behind “pond”, “frog” and “water” in stanza 1,
                moving from spring to winter, and from the waterside to the road.

      4  Mine: winter · the fields · ice, horse, cold (chill)
         Link: “ice” answers “winter” through the cold.
         Shift: leaves behind “heron” and “seeds” in stanza 2,
                moving from spring to winter, and from the waterside to the fields.

The word list is in src/lexicon.stet, and the partner's lines are in src/phrases/.

## What's proved, and what's tested

These are proved of every game, however long, and whatever is typed:
- Each of the partner's stanzas links to the one just before it, by an association that two of
  their images share, or by repeating a word that isn't on the list.
- None of the partner's stanzas shares a tagged image with the one before that.
- A rested image stays out for its full count of stanzas, whoever is writing, and whichever line
  it's on. The counts are those in NOTES.md.
- Your stanza is played and answered exactly when it has a word and no resting image, so an unknown
  word is never a fault. If it's handed back, the poem stays as it was.
- The partner always has a reply that keeps the rules, and no turn can panic.
- The finished chain has every line of every stanza that was played, in order, and then a note on
  each. A note's link is to the stanza just before, and its shift is from the one before that.
- A line of the chain keeps its tabs, and every character that's safe for a terminal. Any other is
  shown as U+FFFD.
- The reply that's shown on a turn is the one in the poem, and the note under it is the one that's
  worked out for the finished chain.
- The N that's worked out for "back in stanza N" is exactly the first stanza that the image isn't
  kept out of.
- An image that's picked for a hint links, shifts and isn't resting. If there's such an image,
  besides those in the last stanza, one is picked.
- A note on two stanzas says "a leap" exactly when they have no link, and "circles back" exactly
  when they share an image. A link that's found is one that they have, and a stanza's season and
  place are those of one of its images.
- If your stanza has no image, the reply has the word that was picked for quoting, and the note on
  those two stanzas names that word, whatever others they share. Both spell it as it first comes
  among your stanza's words.
- Every reply has an image, and no link to a stanza with an image is put down to a small word, such
  as "the".

**Checked as it runs.** The phrasebook is checked before the greeting, and the program won't start
unless it has enough lines to spare, and an image in every closing line. The proof of a reply starts
from that check, and a test shows that the real phrasebook passes it. A line that quotes your word
is checked before it's used. If none passed, the partner would repeat your stanza, but no test has
found a word that needs that.

**Where the proofs stop.** They take as given how a line is split into words, which image a word
names, which words are too small to link by, which characters are safe for a terminal, and the word
list's seasons, places and associations. They don't cover running out of memory, or output that
can't be written.

**Only tested:**
- Splitting lines into words that keep their spelling, looking words up, and which words rest.
- Which season or place wins, when a stanza has several.
- That the picked word is the one in the reply's quotation marks.
- The rest of what the notes say, and the wording of hints, rests and refusals. Generated games
  check these against a plain model.
- The partner's taste, the commands, counting the rounds, reading the input, and that the lines
  which the game works out are the ones that reach the terminal.
- That `/end`, Ctrl-D and Ctrl-C give the same chain.

Whether the word list's tags are apt is a matter of taste, and only a few of them are tested.
