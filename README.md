# Keep the Verse Aloft

A linked-verse partner for the terminal. You type a short stanza, and it reads the season, place
and images from a tagged word list. It answers with two lines that touch your stanza and turn away
from the one before. At the end it prints the chain, with a note on every link and shift.

## Playing

    stet build
    tmp/main

Type a stanza, and then an empty line. Strong images, such as the moon, rest for 3, 5 or 7 stanzas
after each use, and a stanza that names one too soon is handed back. Any other words are welcome.
The chain keeps the blank space that begins a line, and drops any at its end.

There's no line editor. A line that has the escape character (U+001B), which arrow keys and Esc send,
isn't taken, even as a command. You're told so at once, and the earlier lines stay in your stanza.
Other control characters, apart from tabs, are shown as U+FFFD.

The partner can't know what you mean by a word, so a word names an image exactly when the list says
so, in whatever sense you use it. "John Doe", "bell-bottoms" and "Frosties" are handed back during a
rest, while "snowman" and "honeymoon" are unknown words.

`/read` shows how the lines typed so far would be read, with any "Not yet" lines, and plays nothing.
`/hint` suggests images, `/words` shows the word list, `/help` repeats the instructions, and `/end`,
Ctrl-D or Ctrl-C finishes early, with the same chain. After Ctrl-C the shell shows status 130, and a
second Ctrl-C stops the program at once. If the game ends on a stanza that can't be played, you get
the reason, and then your lines under `Left out of the chain:`.

A game has six rounds, unless you give `--rounds N`, and `--seed N` makes the replies repeatable:

    tmp/main --rounds 2 --seed 2 <<END
    an old pond
    a frog jumps in
    the sound of water

    alone at the station
    the vending machine hums
    to the winter moon
    END

That game ends with:

    ~ The finished chain ~

      1  an old pond
         a frog jumps in
         the sound of water

      2      a heron up to its knees —
             the seeds keep their own counsel

      3  alone at the station
         the vending machine hums
         to the winter moon

      4      thin ice on the horse's trough —
             the cold comes up through the floor

    ~ Links and shifts ~

      1  Yours: spring · the waterside · pond, frog, water
         It sets the verse aloft.

      2  Mine: spring · the waterside · heron, seeds
         Link: “heron” answers “pond” through stillness.
         Shift: there's nothing to leave behind yet.

      3  Yours: winter · the road · alone (solitude), station (train), winter, moon
         Link: “alone” answers “heron” through stillness.
         Shift: leaves behind “pond”, “frog” and “water” in stanza 1,
                moving from spring to winter, and from the waterside to the road.

      4  Mine: winter · the fields · ice, horse, cold (chill)
         Link: “ice” answers “winter” through the cold.
         Shift: leaves behind “heron” and “seeds” in stanza 2,
                moving from spring to winter, and from the waterside to the fields.

The built-in word list is in src/lexicon.stet, and the partner's lines are in src/phrases/.

## Asking for an image

    /ask moon

`/ask IMAGE` asks the partner to bring that image into its reply. IMAGE is the first word of a line
of `/words`, in any capitals. You can ask before a stanza, or while you're typing one.

The partner brings it in at its first chance, in either line and by any word that names it, even if
it's out of season. If it has no other line for it, it uses a plain one, such as "the melon is still
here". It waits only while the image is resting, or was in its own last stanza, which it has to turn
away from. Until a reply has the image, each of your turns begins with `Asked for: moon.`

There's one request at a time. A new one replaces it, and `/ask` alone withdraws it. A malformed one
gets `No change:` and the reason, and leaves it as it was. If the game ends with a request open,
`Never used: moon.` is printed before the finished chain. A request isn't a lesson, so it's never
saved, and the chain and its notes don't mention it.

## Teaching it your words

    /teach funeral grave
    /teach daffodil flower spring
    /forget leaves

`/teach WORD IMAGE [SEASON]` makes WORD name that image, whatever it named before, with the image's
place, associations and rest. IMAGE is the first word of a line of `/words`. `/forget WORD` makes
WORD unknown. Capitals don't matter, a lesson covers the regular plural too, and a later lesson
overrides an earlier one, season and all. `/words` shows taught words last among their image's.

A word that's taught with a SEASON, or as one, as in `/teach fall autumn`, sets a stanza's season as
a month does. The first such word or month wins, unless a season is named outright.

No lesson changes an image's own name, that name's plural, or a small word such as "the". A lesson on
one of those, or a malformed one, gets `No change:` and the reason.

A lesson applies to every stanza that's played after it, including the one that you're typing. A
played stanza keeps its reading, and repeating one of its words is a link only if that was unknown
then. The partner reads its own lines by your lessons too. If they leave it no line that keeps the
rules, it falls back on a plain one, such as "nothing but the heron".

### Keeping lessons

Lessons last for the game, and no file is touched, unless you name one:

    tmp/main --words mine.txt

The file's lessons are applied in order before the greeting. It has one `/teach` or `/forget` on each
line, so you can edit and share it. Blank lines, and lines that begin with #, are skipped. If it
can't be read, or has a line that's refused or isn't a lesson, no game starts: the status is 1, and
standard error names the file, and each bad line's number and reason.

Each lesson that's accepted in the game is added to the file before it's confirmed, and what's
already there is never changed. A missing file is made at the first lesson. If a lesson can't be
saved, the partner says so, and it holds for this game.

## What's proved, and what's tested

These are proved of every game, however long, and whatever is typed, taught, forgotten or asked for.

The rules of the game:
- Each of the partner's stanzas links to the one just before it. Either an image in each shares an
  association, or the reply repeats a word that was unknown in your stanza.
- None of the partner's stanzas shares a tagged image with the one before that.
- A rested image stays out for its full count of stanzas, whoever is writing, and whichever line
  it's on. The counts are those in NOTES.md.
- Your stanza is played and answered exactly when it has a word and no resting image, so an unknown
  word is never a fault. If it's handed back, the poem stays as it was, and you're told "Take the
  stanza back" or "I need a word to catch".
- If the game ends on a stanza that isn't played, you're told that it's left out, and shown every
  line of it.
- The partner always has a reply that keeps the rules and has an image. No turn can crash the game.
- If your stanza has no image, the reply repeats one of its words, and the note on the link names
  that word. Both spell it as it first comes in your stanza.

The chain and its notes:
- The finished chain has every line of every stanza that was played, in order, and then a note on
  each. A note's link is to the stanza just before, and its shift is from the one before that.
- A line with the escape character changes nothing in the game, and gets just the "Not taken" line.
- Any other line of verse loses nothing but blank space at its end. The chain keeps its indent, its
  tabs, and every character that's safe for a terminal. Any other is shown as U+FFFD.
- The reply that you see on a turn, and the note under it, are the same as in the finished chain.
- A note says "a leap" exactly when the two stanzas have no link, and "circles back" exactly when
  they share an image.
- Repeating a small word, such as "the", never counts as a link to a stanza that has an image.
- A stanza's place is that of one of its images, and its season is that of one of its images or
  words.

Hints and rests (how they're printed is only tested):
- An image that's picked for a hint links, shifts and isn't resting. If there's such an image,
  besides those in the last stanza, one is picked.
- The N in "back in stanza N" is the first stanza in which the image's rest is over.

Requests and lessons:
- While a request is open, the next reply has its image, unless that's resting or was in the
  partner's last stanza. In those two cases, no reply that keeps the rules could have it.
- A request stays open until a reply has its image, or a command changes it and answers with an
  "Asked for" line. One that's still open at the end gets a "Never used" line.
- No lesson, `/ask` or `/read` changes a played stanza, its notes, or the lines that you're typing.
- Your stanza and the reply to it are both read by the list as it stands when you play it.
- A word names the image from the last lesson that covers it, or none if that was `/forget`. With no
  such lesson, it names its built-in image. A lesson covers its word and the regular plural, so
  `/forget wolf` leaves "wolves" alone. The words that no lesson may change keep their meaning.

**Checked as it runs.** The proof that there's always a reply starts from a check of the partner's
plain lines, before the greeting. The program won't start unless they can answer any image and bring
in any image, whatever you teach it. A test shows that the real lines pass. A line that quotes your
word is checked before it's used. If none passed, the partner would repeat your stanza, but no test
has found a word that needs that.

**Where the proofs stop.** A stanza "has" an image if it has a word that the list gives for it, in
any sense. That the partner's lines use the built-in words in their images' senses was checked by
reading them. A word that you've taught counts in any sense, in the partner's lines too.

The proofs take as given how a line is split into words, how the list spells a word and its plural,
the built-in list's words, seasons, places and associations, which words are too small to link by,
which words no lesson may change, and which characters are safe for a terminal. They don't cover
running out of memory, or output that can't be written.

**Only tested:**
- Splitting lines into words that keep their spelling, that every emoji separates words, looking
  words up, and which words rest.
- Which season or place wins, when a stanza has several, and the season that a taught word sets.
- That a typed lesson is understood, and then learned or refused, and what `/read` and `/words` show.
- Loading and saving lessons, and that a new game with the file reads words as the last one did.
- That a typed `/ask` is understood or refused, and is never saved. The reminder on each turn, where
  "Never used" is printed, and that a written line is preferred to a plain one.
- That the word which a reply repeats is the one in its quotation marks.
- The rest of what the notes say, such as the words and the association that they give for a link.
  What hints, "Resting" lines and "Not yet" lines print, including which images they name. Generated
  games check these against a plain model.
- That the partner's lines use an ambiguous word, such as "leaves", only in a phrase that has been
  checked by hand. The ambiguous words were picked out by hand too.
- The partner's taste, the commands, counting the rounds, reading the input, and that the lines
  which the game works out are the ones that reach the terminal.
- That an indent changes no reading, reply or note, that all the blank space at a line's end is
  dropped, and the chain's own margin.
- The reason that's given for a stanza that's left out, and the order of those lines.
- That `/end`, Ctrl-D and Ctrl-C give the same chain.

Whether the word list's tags are apt is a matter of taste, and only a few of them are tested.
