import ./helpers { poem_of, verse }
import ./link { find_link }
import ./partner { Partner }
import ./phrasebook { Phrasebook }

test "every image gets a reply that links by a different image, in a season that agrees" {
  book = Phrasebook()
  for image in Image.all {
    var poem = poem_of([image.name]), partner = Partner(Int(image))
    reply = partner.reply(book, poem)
    expect not reply.images.has(image) and not differ(reply.season(), image.season)
    expect find_link(poem.stanzas[0], reply) is :paired(_)
    poem.add(reply)
  }
}

test "a season is let go after three stanzas" (seed: Int) {
  var partner = Partner(seed)
  expect partner.reply(Phrasebook(), poem_of(["ice", "winter", "a scarf"])).season() is none
}

test "a human who keeps saying the same thing hears no line twice" (seed: u8) {
  book = Phrasebook()
  var poem = Poem(), partner = Partner(seed), lines = Set<Text>()
  for _ in 0..6 {
    poem.add(verse("rain"))
    reply = partner.reply(book, poem)
    lines.extend(reply.lines)
    poem.add(reply)
  }

  expect lines.size == 12
}
