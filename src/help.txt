Type a short stanza, three lines or so, and then an empty line. I answer in two.
Try to touch the last stanza, and to turn away from the one before it.
Strong images, such as the moon, have to rest for a few stanzas after each use.

  /hint   suggest images that would link and shift
  /read   show how I would read the lines typed so far, without playing them
  /words  show my word list
  /end    finish early, and see the chain, as Ctrl-C and Ctrl-D do too
  /help   show this again

You can offer me an image, such as the moon. I bring it into the first reply that the rules allow.

  /ask IMAGE  ask for IMAGE, the first word of a line of /words, in place of any earlier request
  /ask        withdraw the request

You can correct my word list. A lesson covers the plural too, and stanzas already played stay as
they were read. An image's own name, and small words such as "the", can't be changed.

  /teach WORD IMAGE [SEASON]  make WORD name IMAGE, the first word of a line of /words,
                              and have it set a stanza's SEASON, as a month does
  /forget WORD                make WORD unknown

Lessons last for this game. To keep them, start me with --words FILE: I apply the lessons in FILE,
one to a line, and add each new one to it. You can edit it, and begin a comment with #.
