import ./poem { Poem }
import ./stanza { Stanza }

// Slashes separate the lines.
pub fn verse(text: Str) -> Stanza { Stanza(text.split('/').map(line => "{line}")) }

pub fn poem_of(texts: [Str]) -> Poem {
  var poem = Poem()
  for text in texts { poem.add(verse(text)) }
  poem
}
