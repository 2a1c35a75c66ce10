// The tagged word list: every image that the partner knows, and the words that name it.

pub type Season = spring | summer | autumn | winter

pub table Place | phrase: Str {
  hills         | "the hills"
  shore         | "the waterside"
  fields        | "the fields"
  garden        | "the garden"
  house         | "the house"
  town          | "the town"
  road          | "the road"
}

// What an image calls to mind. Two images that have one of these in common can link two stanzas.
pub table Association | phrase: Str {
  age                 | "growing old"
  beginning           | "beginnings"
  bustle              | "the bustle of life"
  cold                | "the cold"
  color               | "a flare of color"
  dark                | "darkness"
  drift               | "drifting"
  endurance           | "holding fast"
  falling             | "falling"
  feast               | "food and drink"
  fleeting            | "things that don't last"
  flow                | "moving water"
  hidden              | "something hidden"
  home                | "belonging"
  journey             | "a journey"
  light               | "light"
  longing             | "longing"
  mirror              | "reflections"
  news                | "word from afar"
  parting             | "parting"
  play                | "play"
  prayer              | "prayer"
  scent               | "scent"
  sky                 | "the open sky"
  sleep               | "sleep"
  small               | "small things"
  solitude            | "solitude"
  song                | "song"
  sound               | "a sound that carries"
  stillness           | "stillness"
  waiting             | "waiting"
  warmth              | "warmth"
  white               | "whiteness"
  work                | "the day's work"
}

// An image is named by its own name, by the other words in its row, and by their regular plurals.
// Its foremost association comes first.
// `rest` is the number of stanzas that it stays out for after each use. A stanza can be handed back
// over an image that rests, so give those only words that can't mean much else.
pub table Image | season: Season? | place: Place? | rest: Size | associations: [Association]
    | other_words: Str {
  spring    | :spring | none    | 0 | [:beginning, :warmth]           | "springtime april"
  blossom   | :spring | none    | 7 | [:fleeting, :white, :falling]   | "blossoming blossomed sakura"
  butterfly | :spring | :garden | 5 | [:sleep, :drift, :fleeting]     | ""
  cherry    | :spring | none    | 0 | [:fleeting, :color]             | ""
  frog      | :spring | :shore  | 3 | [:sound, :play, :song]          | "tadpole toad bullfrog"
  kite      | :spring | none    | 0 | [:sky, :play, :drift]           | "balloon"
  lark      | :spring | :fields | 0 | [:song, :sky]                   | "skylark"
  nest      | :spring | none    | 0 | [:home, :beginning, :hidden]    | "egg nesting"
  plum      | :spring | :garden | 0 | [:scent, :beginning]            | "lilac magnolia wisteria"
  seed      | :spring | none    | 0 | [:beginning, :small, :waiting]  | "seedling sprout bud"
  swallow   | :spring | none    | 0 | [:home, :sky, :journey]         | ""
  thaw      | :spring | none    | 0 | [:flow, :beginning]             | "thawing melt melting snowmelt"
  warbler   | :spring | none    | 0 | [:song, :hidden]                | "nightingale cuckoo thrush robin"
  willow    | :spring | :shore  | 5 | [:parting, :drift]              | ""

  summer    | :summer | none    | 0 | [:warmth, :play]                | "midsummer july august"
  bee       | :summer | :garden | 0 | [:work, :scent, :bustle]        | "honey hive wasp"
  cicada    | :summer | none    | 3 | [:sound, :fleeting]             | ""
  firefly   | :summer | none    | 5 | [:light, :fleeting, :longing]   | ""
  heat      | :summer | none    | 0 | [:warmth, :sleep]               | "hot sweat fan"
  lotus     | :summer | :shore  | 0 | [:prayer, :stillness]           | "lily iris"
  melon     | :summer | none    | 0 | [:feast, :scent]                | "watermelon peach berry strawberry"
  moth      | :summer | none    | 0 | [:small, :light, :longing]      | "mosquito"
  thunder   | :summer | none    | 3 | [:sound, :sky]                  | "lightning thunderstorm thundered thundering thunderclap"

  autumn    | :autumn | none    | 0 | [:solitude, :age, :falling]     | "september october november"
  apple     | :autumn | none    | 0 | [:feast, :falling, :color]      | "pear persimmon orchard"
  cricket   | :autumn | none    | 0 | [:song, :small, :solitude]      | "grasshopper"
  deer      | :autumn | :hills  | 3 | [:longing, :hidden]             | "stag doe"
  dew       | :autumn | none    | 3 | [:fleeting, :small, :mirror]    | "dewdrop dewy"
  goose     | :autumn | none    | 5 | [:journey, :news, :sky]         | "geese"
  harvest   | :autumn | :fields | 0 | [:work, :feast]                 | "wheat barley corn stubble pumpkin"
  maple     | :autumn | none    | 0 | [:color, :falling]              | ""
  moon      | :autumn | none    | 7 | [:light, :longing, :mirror]     | "moonlight moonlit moonrise moonbeam moonset"
  mushroom  | :autumn | :hills  | 0 | [:hidden, :feast]               | "acorn chestnut"
  scarecrow | :autumn | :fields | 0 | [:solitude, :waiting, :age]     | ""

  winter    | :winter | none    | 0 | [:cold, :stillness]             | "midwinter december january february"
  frost     | :winter | none    | 3 | [:cold, :white, :age]           | "frosty hoarfrost"
  hearth    | :winter | :house  | 0 | [:warmth, :home]                | "stove fireplace firewood radiator"
  ice       | :winter | none    | 0 | [:cold, :mirror, :stillness]    | "icicle icy frozen hail sleet"
  owl       | :winter | none    | 0 | [:dark, :sound, :solitude]      | ""
  quilt     | :winter | :house  | 0 | [:warmth, :sleep]               | "blanket"
  scarf     | :winter | none    | 0 | [:cold, :warmth, :color]        | "scarves mitten glove"
  snow      | :winter | none    | 5 | [:white, :stillness, :falling]  | "snowy snowing snowfall snowflake snowed snowdrift snowstorm"

  cloud     | none    | none    | 0 | [:drift, :sky, :white]          | "cloudy"
  dawn      | none    | none    | 0 | [:beginning, :light, :parting]  | "morning sunrise daybreak"
  dusk      | none    | none    | 0 | [:dark, :waiting, :fleeting]    | "evening sunset twilight"
  mist      | none    | none    | 0 | [:hidden, :drift, :white]       | "misty fog foggy haze"
  night     | none    | none    | 0 | [:dark, :sleep]                 | "midnight tonight dark darkness"
  rain      | none    | none    | 0 | [:falling, :flow]               | "rainy raining raindrop drizzle umbrella"
  rainbow   | none    | none    | 5 | [:color, :fleeting, :sky]       | ""
  shadow    | none    | none    | 0 | [:dark, :mirror]                | "shade"
  silence   | none    | none    | 0 | [:stillness, :solitude]         | "silent quiet hush"
  sky       | none    | none    | 0 | [:sky, :solitude]               | "horizon heaven"
  star      | none    | none    | 0 | [:light, :sky, :dark]           | "starlight starry comet planet"
  sun       | none    | none    | 0 | [:light, :warmth]               | "sunlight sunshine sunny noon afternoon"
  wind      | none    | none    | 0 | [:drift, :sound, :cold]         | "windy breeze gust gale storm"

  mountain  | none    | :hills  | 0 | [:endurance, :sky, :solitude]   | "hill peak ridge cliff valley"
  pine      | none    | :hills  | 0 | [:endurance, :waiting, :scent]  | "cedar fir"
  forest    | none    | :hills  | 0 | [:hidden, :dark]                | "woods grove bamboo"
  fox       | none    | :hills  | 0 | [:hidden, :color]               | "wolf wolves hare rabbit"
  temple    | none    | none    | 0 | [:prayer, :stillness]           | "shrine church monk nun prayer incense"
  boat      | none    | :shore  | 0 | [:journey, :drift, :parting]    | "ferry ship sail oar harbor"
  fish      | none    | :shore  | 0 | [:hidden, :flow]                | "carp trout minnow fisherman"
  gull      | none    | :shore  | 0 | [:white, :sky, :sound]          | "seagull"
  heron     | none    | :shore  | 0 | [:waiting, :stillness, :white]  | "egret crane swan duck"
  pond      | none    | :shore  | 0 | [:stillness, :mirror]           | "lake pool reed"
  river     | none    | :shore  | 0 | [:flow, :journey]               | "stream creek brook waterfall"
  sea       | none    | :shore  | 0 | [:flow, :longing]               | "ocean wave tide beach shore island"
  shell     | none    | :shore  | 0 | [:small, :sound]                | "seashell sand"
  field     | none    | :fields | 0 | [:work, :sky]                   | "meadow farm farmer barn"
  grass     | none    | :fields | 0 | [:endurance, :scent]            | "weed clover hay"
  horse     | none    | :fields | 0 | [:work, :journey]               | "mare cow cattle ox sheep goat"
  garden    | none    | :garden | 0 | [:work, :home, :scent]          | "yard hedge fence"
  snail     | none    | :garden | 0 | [:small, :journey, :home]       | "ant beetle worm"

  bed       | none    | :house  | 0 | [:sleep, :warmth]               | "pillow sleep asleep sleeping nap"
  cat       | none    | none    | 0 | [:sleep, :play, :warmth]        | "kitten"
  clock     | none    | none    | 0 | [:waiting, :age, :sound]        | "hour calendar"
  door      | none    | :house  | 0 | [:home, :parting, :waiting]     | "doorway gate porch key"
  house     | none    | :house  | 0 | [:home, :endurance]             | "home hut room roof eaves attic"
  kitchen   | none    | :house  | 0 | [:feast, :home, :warmth]        | "soup rice bowl supper dinner"
  mirror    | none    | :house  | 0 | [:mirror, :age]                 | "reflection photograph photo"
  tea       | none    | none    | 0 | [:warmth, :feast, :stillness]   | "teacup kettle cup coffee"
  window    | none    | :house  | 0 | [:waiting, :light, :mirror]     | "pane sill curtain"
  bread     | none    | none    | 0 | [:feast, :scent, :work]         | "loaf loaves baker bakery toast"
  city      | none    | :town   | 0 | [:bustle, :light]               | "town village street alley traffic"
  market    | none    | :town   | 0 | [:bustle, :feast, :color]       | "shop stall crowd coin"
  office    | none    | :town   | 0 | [:work, :waiting]               | "desk computer laptop factory"
  phone     | none    | none    | 0 | [:news, :waiting]               | "telephone radio screen email"
  bridge    | none    | :road   | 0 | [:journey, :parting, :flow]     | ""
  road      | none    | :road   | 0 | [:journey, :solitude]           | "path trail lane highway traveler"
  shoe      | none    | none    | 0 | [:journey, :age]                | "boot sandal footprint footstep"
  train     | none    | :road   | 0 | [:journey, :parting, :bustle]   | "station platform bus car bicycle"

  bell      | none    | none    | 3 | [:sound, :prayer]               | ""
  bird      | none    | none    | 0 | [:song, :sky, :small]           | "sparrow wren pigeon wing feather"
  book      | none    | none    | 0 | [:news, :solitude]              | "page poem ink pen diary"
  child     | none    | none    | 0 | [:play, :beginning, :small]     | "children boy girl baby son daughter"
  coat      | none    | none    | 0 | [:warmth, :journey]             | "hat sleeve pocket shirt"
  crow      | none    | none    | 0 | [:dark, :solitude]              | "raven rook"
  dog       | none    | none    | 0 | [:waiting, :play, :home]        | "puppy"
  dream     | none    | none    | 7 | [:sleep, :fleeting, :longing]   | "dreaming dreamed dreamt"
  elder     | none    | none    | 0 | [:age, :home]                   | "mother father grandmother grandfather"
  fire      | none    | none    | 0 | [:warmth, :light, :color]       | "flame ember ash bonfire"
  flower    | none    | none    | 0 | [:color, :scent, :fleeting]     | "petal bloom rose daisy poppy"
  friend    | none    | none    | 0 | [:news, :feast, :parting]       | "guest neighbor stranger brother sister"
  grave     | none    | none    | 0 | [:prayer, :parting, :stillness] | "graveyard tomb cemetery"
  lamp      | none    | none    | 0 | [:light, :waiting]              | "lantern candle lamplight streetlight"
  leaf      | none    | none    | 0 | [:falling, :drift]              | "leaves"
  letter    | none    | none    | 0 | [:news, :longing]               | "postcard envelope mail"
  love      | none    | none    | 0 | [:longing, :warmth]             | "lover kiss heart wedding bride"
  moss      | none    | none    | 0 | [:age, :stillness]              | "mossy lichen fern rust"
  music     | none    | none    | 0 | [:song, :longing]               | "song sing singing flute piano fiddle"
  smoke     | none    | none    | 0 | [:drift, :scent, :home]         | "chimney steam"
  spider    | none    | none    | 0 | [:waiting, :small, :work]       | "web cobweb"
  stone     | none    | none    | 0 | [:endurance, :stillness]        | "rock pebble wall"
  tear      | none    | none    | 0 | [:parting, :longing, :falling]  | "weep weeping grief sorrow goodbye"
  tree      | none    | none    | 0 | [:endurance, :age]              | "oak birch elm branch bough root"
  water     | none    | none    | 0 | [:flow, :mirror]                | "puddle ripple splash"
  wine      | none    | none    | 0 | [:feast, :play, :color]         | "beer cider bottle"

  chill     | none    | none    | 0 | [:cold, :solitude]              | "cold chilly shiver shivering"
  glow      | none    | none    | 0 | [:light, :warmth]               | "light glowing gleam glimmer shining"
  hand      | none    | none    | 0 | [:work, :warmth]                | "finger palm thumb"
  laundry   | none    | none    | 0 | [:work, :white, :home]          | "washing clothesline linen broom"
  memory    | none    | none    | 0 | [:longing, :age]                | "remember remembered remembering"
  school    | none    | :town   | 0 | [:bustle, :beginning, :play]    | "classroom teacher playground"
  solitude  | none    | none    | 0 | [:solitude, :stillness]         | "alone lonely loneliness"
  voice     | none    | none    | 0 | [:sound, :news]                 | "whisper laughter echo echoes shout"
}

// The rests that README.md gives. Every other claim takes them from the table, so they're said
// again here, where a slip in the table won't change them.
pub proof fn rests_are_as_promised(image: Image) {
  claim image.rest == match image {
    :blossom | :dream | :moon => 7
    :butterfly | :firefly | :goose | :rainbow | :snow | :willow => 5
    :bell | :cicada | :deer | :dew | :frog | :frost | :thunder => 3
    else => 0
  }
}

pub proof fn every_image_is_listed() {
  claim every image: Image { Image.all.has(image) }
}

// Whether the image is one of the four seasons themselves.
pub fn Image.names_season(self) -> Bool { self is :spring | :summer | :autumn | :winter }

pub fn Image.as_season(self) -> Season? {
  if @names_season() { @season } else { none }
}

pub fn Image.words(self) -> List<Text> {
  var words: List<Text> = [@name]
  for word in @other_words.words() { words.push(word) }
  words
}

pub fn plural(word: Str) -> Text {
  if ["s", "x", "z", "ch", "sh"].any(ending => word.ends_with(ending)) { return "{word}es" }
  if word.strip_suffix("y") is some(stem) and not ends_with_vowel(stem) { return "{stem}ies" }
  "{word}s"
}

// The u of "qu" is a consonant.
fn ends_with_vowel(text: Str) -> Bool {
  ["a", "e", "i", "o", "u"].any(vowel => text.ends_with(vowel)) and not text.ends_with("qu")
}

// These look like plurals of words on the list, but are nearly always something else.
const false_plurals = ["does"]

fn index_words() -> Map<Text, Image> {
  var images = Map<Text, Image>()
  for image in Image.all {
    for word in image.words() {
      for form in [word, plural(word)] {
        if images.has(form) { panic("{form} is on the word list twice") }
        if not false_plurals.has(form) { images[form] = image }
      }
    }
  }

  images
}

const images_by_word: Map<Text, Image> = index_words()

// The word has to be in lower case.
pub fn image_named(word: Str) -> Image? { images_by_word.get(word) }

// The season that a word names outright, as "midwinter" does and "december" doesn't.
pub fn season_named(word: Str) -> Season? {
  claim if result is not none { image_named(word) is some(image) and image.season == result }

  image = try image_named(word)
  if image.names_season() and word.contains(image.name) { image.season } else { none }
}

const small_words: Str = embed "small_words.txt"
const small_word_set: Set<Text> = Set.of(small_words.words().map(word => "{word}"))

// Whether a word, such as "the", says too little for two stanzas to be linked by it.
pub fn is_small(word: Str) -> Bool { small_word_set.has(word) }

// Whether the word is one that no lesson changes: a small word, an image's name or its plural.
pub fn is_fixed(word: Str) -> Bool {
  is_small(word)
    or image_named(word) is some(image) and (word == image.name or word == plural(image.name))
}
