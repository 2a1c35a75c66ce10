// The chain of stanzas, and the rules for adding to it. Stanzas are counted from 0 here.
import ./lexicon { Image }
import ./link { find_link, is_linked }
import ./splitting { split_spellings, word_of }
import ./stanza { Stanza }
import ./word_list { WordList }

pub type Poet = human | partner

// The human opens, and then the poets take turns.
pub fn poet_of(at: Int) -> Poet {
  if at % 2 == 0 { :human } else { :partner }
}

pub type Poem { pub readonly stanzas: List<Stanza> }
  // Each of the partner's stanzas links to the one just before it.
  claim every at in 1..@stanzas.size {
    if at % 2 == 1 { is_linked(@stanzas[at - 1], @stanzas[at]) }
  }
  // It shares no image with the one before that.
  claim every at in 2..@stanzas.size {
    if at % 2 == 1 {
      not @stanzas[at].images.any(image => @stanzas[at - 2].images.has(image))
    }
  }
  // Between any two uses of an image, there are at least as many stanzas as it rests for.
  claim every later in 0..@stanzas.size {
    every earlier in 0..later {
      every image in @stanzas[later].images {
        if @stanzas[earlier].images.has(image) { later - earlier - 1 >= image.rest }
      }
    }
  }

pub fn Poem.new() -> Poem { Poem { stanzas: [] } }

// The stanza that the next one has to link to.
pub fn Poem.last(self) -> read Stanza {
  require @stanzas.size > 0
  claim @stanzas.last() == result

  @stanzas[@stanzas.size - 1]
}

// The stanza that the next one has to turn away from.
pub fn Poem.last_but_one(self) -> read Stanza? { @stanzas.get(@stanzas.size - 2) }

// Whether the stanzas so far keep the image out of a later one, at this position.
spec fn Poem.keeps_out(self, image: Image, later: Int) -> Bool {
  any at in 0..@stanzas.size { @stanzas[at].images.has(image) and later - at <= image.rest }
}

pub spec fn Poem.is_resting(self, image: Image) -> Bool { @keeps_out(image, @stanzas.size) }

// How many more stanzas the image has to stay out of.
pub fn Poem.rest_left(self, image: Image) -> Size {
  claim (result > 0) == @is_resting(image)
  claim every ahead: Size { @keeps_out(image, @stanzas.size + ahead) == (ahead < result) }

  for gap in 0..min(image.rest, @stanzas.size) {
    if @stanzas[@stanzas.size - 1 - gap].images.has(image) { return image.rest - gap }
  }

  0
}

// The number of the first stanza that may use the image again, as readers count, from 1.
pub fn Poem.back_at(self, image: Image) -> Int {
  // The image is out of every coming stanza before that one, and of none from that one on.
  claim result > @stanzas.size
  claim every number: Int {
    if number > @stanzas.size { @keeps_out(image, number - 1) == (number < result) }
  }

  @stanzas.size + 1 + @rest_left(image)
}

// Whether the next stanza could use the image, and still keep the rests and make a clean shift.
pub fn Poem.is_fresh(self, image: Image) -> Bool {
  claim result == (not @is_resting(image) and not @left_behind().has(image))

  looks_back = @last_but_one() is some(stanza) and stanza.images.has(image)
  @rest_left(image) == 0 and not looks_back
}

// Whether every one of the stanza's images is fresh.
pub spec fn Poem.has_room_for(self, stanza: Stanza) -> Bool {
  every image in stanza.images { not @is_resting(image) and not @left_behind().has(image) }
}

// The images that the next stanza has to turn away from.
pub spec fn Poem.left_behind(self) -> [Image] {
  if @stanzas.size >= 2 { @stanzas[@stanzas.size - 2].images } else { [] }
}

pub type Fault =
  | resting(Image)
  | no_link            // Only the partner is held to this.
  | looks_back(Image)  // The same goes for this.

// Why the stanza can't come next, if it can't.
pub fn Poem.fault(self, stanza: Stanza) -> Fault? {
  // The human's stanza is faulted exactly when it has a resting image.
  claim if @stanzas.size % 2 == 0 {
    (result is not none) == stanza.images.any(image => @is_resting(image))
  }

  // What's called the human's fault is always a word on the list, and never an unknown one.
  claim if @stanzas.size % 2 == 0 and result is some(fault) {
    fault is :resting(image)
      and @is_resting(image)
      and any meaning in stanza.meanings { meaning?.image == image }
  }

  // The partner's is faulted exactly when it has one, or doesn't link, or doesn't shift.
  claim if @stanzas.size % 2 == 1 {
    (result is none) == (is_linked(@stanzas[@stanzas.size - 1], stanza) and @has_room_for(stanza))
  }

  // A resting image doesn't get in, whoever writes it, and whichever line it's on.
  claim every list: WordList {
    if stanza.is_read_by(list) {
      every line in stanza.lines {
        every spelling in split_spellings(line) {
          if list.meaning_of(word_of(spelling)) is some(meaning) and @is_resting(meaning.image) {
            result is some(:resting(_))
          }
        }
      }
    }
  }

  prove every line in stanza.lines {
    every spelling in split_spellings(line) { stanza.spellings.has(spelling) }
  }

  prove every spelling in stanza.spellings { stanza.words.has(word_of(spelling)) }
  if stanza.images.first_where(image => @rest_left(image) > 0) is some(image) {
    return :resting(image)
  }

  if poet_of(@stanzas.size) == :human { return none }
  if find_link(@stanzas[@stanzas.size - 1], stanza) is none { return :no_link }
  left_behind = try @last_but_one()
  :looks_back(try stanza.images.first_where(image => left_behind.images.has(image)))
}

pub fn Poem.add(edit self, take stanza: Stanza) {
  claim succeeds == ((old self).fault(old stanza) is none)
  claim if fails and (old @stanzas).size % 2 == 0 { fails :resting(_) }
  claim @stanzas == if succeeds { old @stanzas + [old stanza] } else { old @stanzas }

  if @fault(stanza) is some(fault) { fail fault }
  @stanzas.push(stanza)
}
