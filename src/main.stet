import ./lexicon

fn main() {
  for image in lexicon.Image.all { Console.print(image.words().join(" ")) }
}
