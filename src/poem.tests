import ./helpers { poem_of, promised_rest, resting_words, verse }

test "the partner has to link, and the human doesn't" {
  var poem = poem_of(["a pond"])
  expect poem.add(verse("a train")) fails :no_link
  poem.add(verse("a stone"))
  poem.add(verse("a train"))
  expect poem.stanzas.size == 3
}

test "the partner has to shift, and the human doesn't" {
  var poem = poem_of(["a pond", "a stone", "a pond"])
  expect poem.add(verse("moss on a pebble")) fails :looks_back(:stone)
  poem.add(verse("moss"))
}

test "an image stays out for its whole rest, and no longer" {
  image = each(Image.all.filter(image => image.rest > 0))
  var poem = poem_of(["{image.name} hmm0"])
  for at in 1..=image.rest {
    filler = "hmm{at - 1} hmm{at} {if at == 1 { partner_for(image).name } else { "" }}"
    expect poem.rest_left(image) == image.rest - at + 1
    expect poem.add(verse("{filler} {image.name}")) fails :resting(image)
    poem.add(verse(filler))
  }

  poem.add(verse("hmm{image.rest} {image.name}"))
  expect poem.rest_left(image) == image.rest
}

test "the words that rest are the promised ones, for the promised counts" {
  promised = resting_words.flat_map(((_, words)) => words.words().map(word => "{word}"))
  for word in promised + Image.all.flat_map(image => image.words()) {
    [image] = verse(word).images else panic("{word} isn't read as an image")
    expect poem_of([word]).rest_left(image) == promised_rest(word)
  }
}

fn partner_for(image: Image) -> Image {
  Image.all.first_where(other => other.rest == 0 and other.associations.has(image.associations[0]))
    else panic("no image links to {image.name}")
}

test "an image rests under all of its words" {
  expect poem_of(["a lamp", "the moon"]).fault(verse("Moonlight!")) == :resting(:moon)
}

test "unknown words aren't faults, however often they come" {
  poem = poem_of(["moon honeymoon zeppelin", "zeppelin"])
  expect poem.fault(verse("honeymoon zeppelin mooon")) is none
}

test "a resting image is found on any line of a long stanza" {
  text = "hmm/".repeat(each(0, 3, 40)) + "the moon" + "/hmm".repeat(each(0, 1))
  expect poem_of(["the moon", "a lamp"]).fault(verse(text)) == :resting(:moon)
}
