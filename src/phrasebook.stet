// The lines that the partner composes from. Any opening can be followed by any closing. They carry
// no tags of their own: the partner reads them by the word list, just as it reads the human's.
import ./stanza { Stanza }

const opening_text: Str = embed "phrases/openings.txt"
const closing_text: Str = embed "phrases/closings.txt"
const echo_text: Str = embed "phrases/echoes.txt"

// Each of these sets a scene, and has no main verb.
pub const openings: List<Stanza> = opening_text.lines().map(line => Stanza(["{line}"]))

// Each of these is a whole sentence.
pub const closings: List<Stanza> = closing_text.lines().map(line => Stanza(["{line}"]))

// Openings that quote a word. It's only ever quoted, since its part of speech isn't known.
pub fn echoes(word: Str) -> List<Stanza> {
  echo_text.lines().map(line => Stanza([line.replace("*", word)]))
}
