// The partner's taste, which scores the lines that the rules allow. No rule of the game depends on
// anything here.
import random
import ./lexicon { Image }
import ./link { closeness, closest_pairing, is_catchword }
import ./poem { Poem }
import ./stanza { Stanza }

// A line is scored in points. Its affinity with the last stanza, and a closing's with its opening,
// are multiplied by these.
const opening_link_weight = 3
const scene_weight = 2

// What a line gains.
const several_ties_bonus = 1
const same_place_bonus = 2
const same_season_bonus = 4

// What a line loses.
const old_association_penalty = 5  // It links to the stanza that it should turn away from.
const old_setting_penalty = 8      // It has that stanza's place or season.
const used_image_penalty = 8       // For each image that the partner has used before.
const parroting_penalty = 10       // It has an image of the stanza that it's next to.
const other_hour_penalty = 10      // It turns day to night, or night to day.
const blunder_penalty = 40         // As for snow in a summer stanza. It outweighs any link.

// Chance adds fewer points than this to each line.
const whim = 9

// A season holds for this many stanzas, and then the partner lets it go.
const season_run = 3

pub type Taste {
  rng: random.Rng,
  line_uses: Map<List<Text>, Int>,  // By words, so that new capitals don't make a new line.
  image_uses: Map<Image, Int>,
}

pub fn Taste.new(seed: Int) -> Taste {
  Taste { rng: random.new(seed), line_uses: Map(), image_uses: Map() }
}

// `merit` is the line's as an opening or as a closing. The highest score wins.
pub fn Taste.score(edit self, poem: Poem, line: Stanza, merit: Int) -> i128 {
  require poem.stanzas.size > 0

  i128(merit) + movement(poem, line) - @staleness(line) + @rng.below(whim)
}

pub fn Taste.record_use(edit self, line: Stanza) {
  @line_uses.increment(line.words)
  for image in line.images { @image_uses.increment(image) }
}

// An i128 has room for this, however often the line has been used.
fn Taste.staleness(self, line: Stanza) -> i128 {
  blunder_penalty * i128(@line_uses.get(line.words) else 0)
    + used_image_penalty * line.images.count(image => @image_uses.has(image))
}

pub fn opening_merit(last: Stanza, opening: Stanza) -> Int {
  opening_link_weight * affinity(last, opening)
}

pub fn closing_merit(last: Stanza, opening: Stanza, closing: Stanza) -> Int {
  affinity(last, closing) + fit(opening, closing)
}

// How close a line's main image, its first, is to a stanza.
fn affinity(stanza: Stanza, line: Stanza) -> Int {
  claim -10 <= result <= 101

  if line.images.any(image => stanza.images.has(image)) { return -parroting_penalty }
  main_image = line.images.first() else return 0

  // One close tie is worth more than several loose ones.
  ties = stanza.images.map(image => closeness(image, main_image))
  (ties.max() else 0) + if ties.count(tie => tie > 0) > 1 { several_ties_bonus } else { 0 }
}

// How well two lines make one scene.
fn fit(opening: Stanza, closing: Stanza) -> Int {
  claim -1000 <= result <= 1000

  clashes = [
    differ(opening.season(), closing.season()),
    differ(opening.place(), closing.place()),
    differ(hour(opening), hour(closing)),
    opening.words.any(word => closing.words.find(word) is some(at) and is_catchword(closing, at)),
  ]
  scene_weight * affinity(opening, closing) - blunder_penalty * clashes.count(clash => clash)
}

// How well a line keeps the season of the last stanza, while it turns from the one before.
fn movement(poem: Poem, line: Stanza) -> Int {
  require poem.stanzas.size > 0
  claim -1000 <= result <= 1000

  last = poem.last()
  (season, place) = (line.season(), line.place())
  var points = 0
  if differ(last.season(), season) { points -= blunder_penalty }
  if differ(hour(last), hour(line)) { points -= other_hour_penalty }
  if agree(last.place(), place) { points += same_place_bonus }
  if agree(last.season(), season) {
    run = poem.stanzas.last_items(season_run).count(stanza => stanza.season() == season)
    points += if run < season_run { same_season_bonus } else { -blunder_penalty }
  }

  left_behind = poem.last_but_one() else return points
  if agree(left_behind.place(), place) { points -= old_setting_penalty }
  if last.season() is none and agree(left_behind.season(), season) { points -= old_setting_penalty }
  if closest_pairing(left_behind.images, line.images) is not none {
    points -= old_association_penalty
  }

  points
}

fn agree<T: Equal>(a: T?, b: T?) -> Bool { a is not none and a == b }

fn differ<T: Equal>(a: T?, b: T?) -> Bool { a is not none and b is not none and a != b }

type Hour = day | night

fn hour(stanza: Stanza) -> Hour? { stanza.images.filter_map(image => hour_of(image)).first() }

table hour_of(image: Image) -> Hour? {
  :moon or :star or :night or :dusk or :firefly or :owl or :moth or :lamp => :night
  :sun or :dawn or :rainbow or :lark or :butterfly or :bee or :kite => :day
  else => none
}
