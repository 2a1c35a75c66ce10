# Keep the Verse Aloft

A linked-verse partner for the terminal. You type a short stanza, and it reads the season, place
and images from a tagged word list. It answers with two lines that touch your stanza and turn away
from the one before. At the end it prints the chain, with a note on every link and shift.

## Playing

    stet build
    tmp/main

Type a stanza, and then an empty line. Strong images, such as the moon, rest for 3, 5 or 7 stanzas
after each use, and a stanza that names one too soon is handed back. Any other words are welcome.

`/hint` suggests images, `/words` shows the word list, `/help` repeats the instructions, and `/end`
or Ctrl-D finishes early. A game has six rounds, unless you give `--rounds N`, and `--seed N` makes
the replies repeatable:

    tmp/main --rounds 2 --seed 2 <<END
    an old pond
    a frog jumps in
    the sound of water

    alone at the station
    the vending machine hums
    to the winter moon
    END

That game ends with:

    ~ The finished chain ~

      1  an old pond
         a frog jumps in
         the sound of water

      2      a heron up to its knees —
             the seeds keep their own counsel

      3  alone at the station
         the vending machine hums
         to the winter moon

      4      thin ice on the horse's trough —
             the cold comes up through the floor

    ~ Links and shifts ~

      1  Yours: spring · the waterside · pond, frog, water
         It sets the verse aloft.

      2  Mine: spring · the waterside · heron, seeds
         Link: “heron” answers “pond” through stillness.
         Shift: there's nothing to leave behind yet.

      3  Yours: winter · the road · alone (solitude), station (train), winter, moon
         Link: “alone” answers “heron” through stillness.
         Shift: leaves behind “pond”, “frog” and “water” in stanza 1,
                moving from spring to winter, and from the waterside to the road.

      4  Mine: winter · the fields · ice, horse, cold (chill)
         Link: “ice” answers “winter” through the cold.
         Shift: leaves behind “heron” and “seeds” in stanza 2,
                moving from spring to winter, and from the waterside to the fields.

The word list is in src/lexicon.stet, and the partner's lines are in src/phrases/.

## What's proved, and what's tested

These are proved of every poem that the program can hold:
- Each of the partner's stanzas links to the one just before it, by an association that two of
  their images share, or by repeating a word that isn't on the list.
- None of the partner's stanzas shares a tagged image with the one before that.
- A rested image stays out for its full count of stanzas, whoever is writing.

They hold because each stanza is checked on every turn, before it's added or shown. That the
partner always finds a reply that passes is only tested. If it didn't, the program would stop.

It's also proved that the rules fault your stanza exactly when it has a resting image, and that the
fault is always a word on the list, never an unknown one. A stanza's images are proved to be just
those that its words name, and the link that's found for a note to be one that the stanzas have.

Only tested: splitting lines into words, looking words up, reading the season and place, the
wording of notes and hints, the conversation, and that the printed chain is what was played.
