import io
import ./stanza { Stanza }

fn main() {
  stanza = Stanza([io.read_stdin().utf8_lossy()])
  Console.print("{stanza.images}")
}
