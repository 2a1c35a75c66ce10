// Composes the partner's stanzas: an opening that links to the human's stanza, and a closing that
// carries the poem on. The rules decide which lines can be used, and taste chooses among those.
import random
import ./lexicon { Image }
import ./link { closeness, closest_pairing, is_catchword, is_small }
import ./phrasebook { Phrasebook, echoes }
import ./poem { Poem, poet_of }
import ./stanza { Stanza }

pub type Partner { rng: random.Rng, line_uses: Map<Text, Int>, image_uses: Map<Image, Int> }

pub fn Partner.new(seed: Int) -> Partner {
  Partner { rng: random.new(seed), line_uses: Map(), image_uses: Map() }
}

// The reply is only a proposal, which `Poem.add` checks against the rules.
pub fn Partner.reply(edit self, book: Phrasebook, poem: Poem) -> Stanza {
  require poet_of(poem.stanzas.size) == :partner

  before = poem.stanzas[poem.stanzas.size - 1]
  opening = @choose(linking_openings(book, before), poem, line => 3 * affinity(before, line))
  closing = @choose(book.closings, poem, line => affinity(before, line) + fit(opening, line))
  Stanza(opening.lines + closing.lines)
}

fn linking_openings(book: Phrasebook, before: Stanza) -> List<Stanza> {
  if not before.images.is_empty() {
    return book.openings.filter(line => closest_pairing(before.images, line.images) is not none)
  }

  // The longest word is the likeliest to be what the stanza is about.
  word = before.words.max_by(word => (not is_small(word), word.char_count()))
    else panic("a stanza without words isn't played")
  echoes(word)
}

// Merit is counted in points, and chance adds fewer than this many to each line.
const whim = 9

// What a line loses for a plain blunder, such as snow in a summer stanza. It outweighs any link.
const blunder = 40

fn Partner.choose(edit self, lines: [Stanza], poem: Poem, merit: fn(Stanza) -> Int) -> Stanza {
  ruled_out = Set.of(Image.all.filter(image => not poem.is_fresh(image)))
  var scored = List<(Int, Int)>()
  for at, line in lines {
    if line.images.any(image => ruled_out.has(image)) { continue }
    score = merit(line) + movement(poem, line) - @staleness(line) + @rng.below(whim)
    scored.push((at, score))
  }

  (best, _) =
    scored.max_by(((_, score)) => score) else panic("the phrasebook always has a line left")
  @line_uses.increment(lines[best].lines[0])
  for image in lines[best].images { @image_uses.increment(image) }
  lines[best]
}

fn Partner.staleness(self, line: Stanza) -> Int {
  blunder * (@line_uses.get(line.lines[0]) else 0)
    + 8 * line.images.count(image => @image_uses.has(image))
}

// How close a line's main image, its first, is to a stanza. Parroting the stanza counts against it.
fn affinity(stanza: Stanza, line: Stanza) -> Int {
  if line.images.any(image => stanza.images.has(image)) { return -10 }
  main_image = line.images.first() else return 0

  // One close tie is worth more than several loose ones.
  ties = stanza.images.map(image => closeness(image, main_image))
  (ties.max() else 0) + if ties.count(tie => tie > 0) > 1 { 1 } else { 0 }
}

// How well two lines make one scene.
fn fit(opening: Stanza, closing: Stanza) -> Int {
  clashes = [
    differ(opening.season(), closing.season()),
    differ(opening.place(), closing.place()),
    differ(hour(opening), hour(closing)),
    opening.words.any(word => is_catchword(word, closing) and closing.words.has(word)),
  ]
  2 * affinity(opening, closing) - blunder * clashes.count(clash => clash)
}

// A season holds for this many stanzas, and then the partner lets it go.
const season_run = 3

// How well a line keeps the season of the last stanza, while it turns from the one before.
fn movement(poem: Poem, line: Stanza) -> Int {
  before = poem.stanzas[poem.stanzas.size - 1]
  var points = 0
  if differ(before.season(), line.season()) { points -= blunder }
  if differ(hour(before), hour(line)) { points -= 10 }
  if agree(before.place(), line.place()) { points += 2 }
  if agree(before.season(), line.season()) {
    run = poem.stanzas.last_items(season_run).count(stanza => stanza.season() == line.season())
    points += if run < season_run { 4 } else { -blunder }
  }

  left_behind = poem.last_but_one() else return points
  if agree(left_behind.place(), line.place()) { points -= 8 }
  if before.season() is none and agree(left_behind.season(), line.season()) { points -= 8 }
  if closest_pairing(left_behind.images, line.images) is not none { points -= 5 }
  points
}

fn agree<T: Equal>(a: T?, b: T?) -> Bool { a is not none and a == b }

fn differ<T: Equal>(a: T?, b: T?) -> Bool { a is not none and b is not none and a != b }

type Hour = day | night

fn hour(stanza: Stanza) -> Hour? { stanza.images.filter_map(image => hour_of(image)).first() }

table hour_of(image: Image) -> Hour? {
  :moon or :star or :night or :dusk or :firefly or :owl or :moth or :lamp => :night
  :sun or :dawn or :rainbow or :lark or :butterfly or :bee or :kite => :day
  else => none
}
