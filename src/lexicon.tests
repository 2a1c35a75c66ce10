test "an image is found by its name, its other words and their plurals" {
  expect image_named("moon") == :moon
  expect image_named("geese") == :goose
  expect image_named("fireflies") == :firefly
  expect image_named("branches") == :tree
  expect image_named("valleys") == :mountain
}

test "every word on the list names its own image, and so does its plural" {
  for image in Image.all {
    for word in image.words() {
      expect image_named(word) == image
      expect image_named(plural(word)) == if word == "doe" { none } else { image }
    }
  }

  // That leaves no room for any other word.
  expect images_by_word.size == 2 * Image.all.sum(image => image.words().size) - 1
}

test "a word that only looks like one on the list is unknown" {
  expect image_named(each("honeymoon", "moo", "does", "bellow", "")) is none
}

test "every association is shared by several images" {
  association = each(Association.all)
  expect Image.all.count(image => image.associations.has(association)) >= 3
}
