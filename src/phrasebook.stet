// The lines that the partner composes from. Any opening can be followed by any closing. They carry
// no tags of their own: the partner reads them by the word list, just as it reads the human's.
import ./stanza { Stanza }

const opening_text: Str = embed "phrases/openings.txt"
const closing_text: Str = embed "phrases/closings.txt"
const echo_text: Str = embed "phrases/echoes.txt"

// Each of these sets a scene, and has no main verb.
pub fn openings() -> List<Stanza> { read_lines(opening_text) }

// Each of these is a whole sentence.
pub fn closings() -> List<Stanza> { read_lines(closing_text) }

// Openings that quote a word. It's only ever quoted, since its part of speech isn't known.
pub fn echoes(word: Str) -> List<Stanza> { read_lines(echo_text.replace("*", word)) }

fn read_lines(text: Str) -> List<Stanza> { text.lines().map(line => Stanza(["{line}"])) }
