import ./stanza { Stanza }

// Slashes separate the lines.
pub fn verse(text: Str) -> Stanza { Stanza(text.split('/').map(line => "{line}")) }
