import ./lexicon { Image }
import ./link { closest_pairing }

const max_images_in_line = 3

test "every line has a few images, and at most one season" {
  for line in openings() + closings() {
    expect 1 <= line.images.size <= max_images_in_line
    expect line.images.all(image => image.season is none or image.season == line.season())
  }
}

test "every image has an opening and a closing" {
  image = each(Image.all)
  expect openings().any(line => line.images.has(image))
  expect closings().any(line => line.images.has(image))
}

test "an echo has its word, and no image" {
  for line in echoes("zeppelin") { expect line.words.has("zeppelin") and line.images.is_empty() }
}

// Counts lines that have no image that rests, and no image in common with each other.
fn count_independent(lines: [Stanza]) -> Int {
  var seen = Set<Image>(), count = 0
  for line in lines.sorted_by(line => line.images.size) {
    if line.images.any(image => image.rest > 0 or seen.has(image)) { continue }
    seen.extend(line.images)
    count += 1
  }

  count
}

// This is why the partner is never stuck. At worst, every image that can rest is resting. Then the
// stanza to be left behind is the partner's own, and each of its images rules out at most one of
// the lines that are counted here.
test "whatever is ruled out, a closing and a linking opening are left" {
  image = each(Image.all)
  linking = openings().filter(line => closest_pairing([image], line.images) is not none)
  expect count_independent(linking) > most_images(openings()) + most_images(closings())
  expect count_independent(closings()) > most_images(openings()) + most_images(closings())
}

fn most_images(lines: [Stanza]) -> Int { lines.map(line => line.images.size).max() else 0 }
