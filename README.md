# Keep the Verse Aloft

This is a partner for writing linked verse at a terminal. You type a short stanza, it answers with
two lines, and the two of you take turns to keep the poem going. At the end it prints the whole
poem, which is called the chain, with a note on how each stanza follows from the ones before it.

The partner reads a stanza by looking up its words in a list of *images*, such as the moon, a pond
or a train. The list gives each image some associations, such as stillness or a journey, and often a
season and a place. The game has three rules:

- A stanza *links* to the one just before it. An image in each has the same association, or the
  later stanza repeats a word that the partner didn't know.
- A stanza *shifts* away from the one before that, by having none of its images.
- A strong image, such as the moon, *rests* after each use, so it stays out of the next few stanzas.

The partner keeps all three. You're held only to the rests, and any word that it doesn't know is
welcome.

## Playing

Build the program, and start a game:

    stet build
    tmp/main

Type a stanza, and then an empty line. A game has six rounds, unless you give `--rounds N`, and in
each round you write one stanza and the partner answers it. `--seed N` makes its replies repeatable,
so this game of two rounds always goes the same way:

    tmp/main --rounds 2 --seed 2 <<END
    an old pond
    a frog jumps in
    the sound of water

    alone at the station
    the vending machine hums
    to the winter moon
    END

That game ends with:

    ~ The finished chain ~

      1  an old pond
         a frog jumps in
         the sound of water

      2      a heron up to its knees —
             the seeds keep their own counsel

      3  alone at the station
         the vending machine hums
         to the winter moon

      4      thin ice on the horse's trough —
             the cold comes up through the floor

    ~ Links and shifts ~

      1  Yours: spring · the waterside · pond, frog, water
         It sets the verse aloft.

      2  Mine: spring · the waterside · heron, seeds
         Link: “heron” answers “pond” through stillness.
         Shift: there's nothing to leave behind yet.

      3  Yours: winter · the road · alone (solitude), station (train), winter, moon
         Link: “alone” answers “heron” through stillness.
         Shift: leaves behind “pond”, “frog” and “water” in stanza 1,
                moving from spring to winter, and from the waterside to the road.

      4  Mine: winter · the fields · ice, horse, cold (chill)
         Link: “ice” answers “winter” through the cold.
         Shift: leaves behind “heron” and “seeds” in stanza 2,
                moving from spring to winter, and from the waterside to the fields.

As you play, each reply is printed at once, between the partner's reading of your stanza and its
note on the link. If your stanza has no image, the partner answers by quoting one of your words. If
it names an image that's resting, it's handed back, and you try again. Each turn begins by telling
you which images are resting. Only these ever do:

| Images | Stanzas that they stay out of, after each use |
|-|-|
| blossom, dream, moon | 7 |
| butterfly, firefly, goose, rainbow, snow, willow | 5 |
| bell, cicada, deer, dew, frog, frost, thunder | 3 |

A line that begins with a slash is a command, even in the middle of a stanza:

- `/read` shows how the lines that you've typed would be read, and names any resting image in them.
  It plays nothing.
- `/hint` suggests images that would link and shift.
- `/words` shows the word list, with a line for each image.
- `/help` repeats the instructions.
- `/end` finishes the game early, and prints the chain. Ctrl-D and Ctrl-C do the same.

A stanza that you're typing when the game ends is played as it stands. If it can't be, you get the
reason, and then your lines under `Left out of the chain:`. The chain keeps the blank space that
begins a line, so you can indent your verse, and it drops any at the line's end.

## Asking for an image

    /ask moon

`/ask IMAGE` asks the partner to bring that image into its reply. IMAGE is the first word of a line
of `/words`, in any capitals. You can ask before a stanza, or while you're typing one.

The partner brings it in at its first chance, in either line and by any word that names it, even if
it's out of season. If it has no other line for it, it uses a plain one, such as "the melon is still
here". It waits only while the image is resting, or was in its own last stanza, which it has to turn
away from. Until a reply has the image, each of your turns begins with `Asked for: moon.`

There's one request at a time. A new one replaces it, and `/ask` alone withdraws it. A malformed one
gets `No change:` and the reason, and leaves it as it was. If the game ends with a request open,
`Never used: moon.` is printed before the finished chain. A request isn't a lesson, so it's never
saved, and the chain and its notes don't mention it.

## Teaching it your words

    /teach funeral grave
    /teach daffodil flower spring
    /forget leaves

`/teach WORD IMAGE [SEASON]` makes WORD name that image, whatever it named before, with the image's
place, associations and rest. IMAGE is the first word of a line of `/words`. `/forget WORD` makes
WORD unknown. Capitals don't matter, a lesson covers the regular plural too, and a later lesson
overrides an earlier one, season and all. `/words` shows taught words last among their image's.

A word that's taught with a SEASON, or as one, as in `/teach fall autumn`, sets a stanza's season as
a month does. The first such word or month wins, unless a season is named outright.

No lesson changes an image's own name, that name's plural, or a small word such as "the". A lesson
on one of those, or a malformed one, gets `No change:` and the reason.

A lesson applies to every stanza that's played after it, including the one that you're typing. A
played stanza keeps its reading, and repeating one of its words is a link only if that was unknown
then. The partner reads its own lines by your lessons too, in whatever sense they use the word. If
that leaves it no line that keeps the rules, it falls back on a plain one, such as "nothing but the
heron".

### Keeping lessons

Lessons last for the game, and no file is touched, unless you name one:

    tmp/main --words mine.txt

The file's lessons are applied in order before the greeting. It has one `/teach` or `/forget` on
each line, so you can edit and share it. Blank lines, and lines that begin with #, are skipped. If
it can't be read, or has a line that's refused or isn't a lesson, no game starts: the status is 1,
and standard error names the file, and each bad line's number and reason.

Each lesson that's accepted in the game is added to the file before it's confirmed, and what's
already there is never changed. A missing file is made at the first lesson. If a lesson can't be
saved, the partner says so, and it holds for this game.

## Limits

- A word names an image exactly when the list says so, whatever you mean by it. "John Doe",
  "bell-bottoms" and "Frosties" are handed back during a rest, while "snowman" and "honeymoon" are
  unknown words.
- An unknown word links only if it's repeated, and its plural is another word.
- March, May and June set no season. You can teach "march" and "june", but "may" is a small word, so
  it can't be taught.
- A lesson's plural is made by rule, so one on "monarch" covers "monarches" and misses "monarchs".
  Give such a plural a lesson of its own.
- If `--words` is given twice, the last one wins.
- There's no line editor. A line that has the escape character (U+001B), which arrow keys and Esc
  send, isn't taken, even as a command. You're told so at once, and your earlier lines stay. Other
  control characters, apart from tabs, are shown as U+FFFD.
- Input after the last round isn't read.
- Of the signals, only Ctrl-C prints the chain, and the shell then shows status 130. A second
  Ctrl-C, SIGHUP or SIGTERM stops the program at once.

## What's proved, and what's only tested

`stet prove` checks the proofs, and `stet test --scripts` runs the tests.

### Proved

These hold in every game, however long, and whatever is typed, taught, forgotten or asked for. In
them, a stanza has an image if it has a word that the list gives for it, in any sense.

The game keeps its rules:
- Each of the partner's stanzas links to the one just before it, and shares no image with the one
  before that.
- A rested image stays out for the full count of stanzas in the table above, whoever is writing, and
  whichever line it's on.
- Your stanza is played and answered exactly when it has a word and no resting image, so an unknown
  word is never a fault. If it's handed back, the poem stays as it was, and you're told "Take the
  stanza back" or "I need a word to catch".
- If the game ends on a stanza that isn't played, you're told that it's left out, and shown every
  line of it.
- The partner always has a reply that keeps the rules and has an image. No turn can crash the game.
- If your stanza has no image, the reply repeats one of its words, and the note on the link names
  that word. Both spell it as it first comes in your stanza.

The chain and its notes are faithful:
- The finished chain has every line of every stanza that was played, in order, and then a note on
  each. A note's link is to the stanza just before, and its shift is from the one before that.
- A line with the escape character changes nothing in the game, and gets just the "Not taken" line.
- Any other line of verse loses nothing but blank space at its end. The chain keeps its indent, its
  tabs, and every character that's safe for a terminal. Any other is shown as U+FFFD.
- The reply that you see on a turn, and the note under it, are the same as in the finished chain.
- A note says "a leap" exactly when the two stanzas have no link, and "circles back" exactly when
  they share an image.
- Repeating a small word, such as "the", never counts as a link to a stanza that has an image.
- A stanza's place is that of one of its images, and its season is that of one of its images or
  words.

Hints and rests are worked out correctly, though how they're printed is only tested:
- An image that's picked for a hint links, shifts and isn't resting. If there's such an image,
  besides those in the last stanza, one is picked.
- The N in "back in stanza N" is the first stanza in which the image's rest is over.

Requests and lessons do what they say:
- While a request is open, the next reply has its image, unless that's resting or was in the
  partner's last stanza. In those two cases, no reply that keeps the rules could have it.
- A request stays open until a reply has its image, or a command changes it and answers with an
  "Asked for" line. One that's still open at the end gets a "Never used" line.
- No lesson, `/ask` or `/read` changes a played stanza, its notes, or the lines that you're typing.
- Your stanza and the reply to it are both read by the list as it stands when you play it.
- A word names the image from the last lesson that covers it, or none if that was `/forget`. With no
  such lesson, it names its built-in image. A lesson covers its word and the regular plural, so
  `/forget wolf` leaves "wolves" alone. The words that no lesson may change keep their meaning.

### Checked as it runs

The proof that there's always a reply starts from a check of the partner's plain lines, before the
greeting. The program won't start unless they can answer any image and bring in any image, whatever
you teach it. A test shows that the real lines pass. A line that quotes your word is checked before
it's used. If none passed, the partner would repeat your stanza, but no test has found a word that
needs that.

### Only tested

The proofs take as given how a line is split into words, and how the list spells a word and its
plural. They also take on trust the built-in list's words, seasons, places and associations, which
words are too small to link by, which words no lesson may change, and which characters are safe for
a terminal. They don't cover running out of memory, or output that can't be written.

The rest of the program is tested:
- Tests check that a line is split into words that keep their spelling, that every emoji separates
  words, and that each listed word is found, and rests if its image does.
- They check which season or place wins when a stanza has several, and which season a taught word
  sets.
- They check that each command is understood or refused, and what `/read` and `/words` show.
- They check that lessons are loaded and saved, and that a new game with the file reads words as the
  last one did.
- They check that a request is never saved, that each turn reminds you of it, where "Never used" is
  printed, and that a written line is preferred to a plain one.
- Generated games are compared with a plain model of the rules. That checks the words and the
  association that a note gives, that a reply's repeated word is the one in its quotation marks, and
  what hints, "Resting" lines and "Not yet" lines print.
- Tests check that an indent changes no reading, reply or note, that all the blank space at a line's
  end is dropped, and that the chain has its margin.
- They check that `/end`, Ctrl-D and Ctrl-C give the same chain, and that a stanza which is left out
  comes with the right reason, and with its lines in order.
- They check that input is read, that rounds are counted, and that the lines which the game works
  out are the ones that reach the terminal.

Some things are matters of judgment. That the partner's lines use the built-in words in their
images' senses was checked by reading them, and a test allows an ambiguous word, such as "leaves",
only in a phrase that has been read. Those words were picked out by hand too. Only a few tests cover
the partner's taste in lines, or whether the word list's tags are apt.

## Changing it

The built-in word list is in src/lexicon.stet, and the partner's lines are in src/phrases/. The
rules for a reply are in src/partner.stet, and the weights that choose a line are in src/taste.stet.
NOTES.md has the rules that any change has to keep, and the finer points that this page leaves out.
