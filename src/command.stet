// Parses the commands that the human types, and the lessons in their file.
import unicode
import ./lesson { Lesson, Teaching }
import ./lexicon { Image, Season }
import ./refusal { Refusal }

pub type Command =
  | end
  | hint
  | read
  | words
  | help
  | ask(Image?)  // With no image, this withdraws the request.
  | learn(Lesson)
  | unknown

// Fails with a Refusal if it's a lesson or a request that can't be accepted.
pub fn Command.parse(line: Str) -> Command {
  (name, arguments) = split_command(line)
  match name {
    "/end" if arguments.is_empty() => :end
    "/hint" if arguments.is_empty() => :hint
    "/read" if arguments.is_empty() => :read
    "/words" if arguments.is_empty() => :words
    "/help" if arguments.is_empty() => :help
    "/ask" => :ask(parse_ask(arguments))
    "/teach" => :learn(parse_teach(arguments))
    "/forget" => :learn(parse_forget(arguments))
    else => :unknown
  }
}

// For a line of the words file, where no other command belongs.
pub fn parse_lesson(line: Str) -> Lesson {
  (name, arguments) = split_command(line)
  match name {
    "/teach" => parse_teach(arguments)
    "/forget" => parse_forget(arguments)
    else => fail Refusal.not_a_lesson
  }
}

// A command's name, in lower case, and its arguments as they were typed.
fn split_command(line: Str) -> (Text, List<Str>) {
  var parts = unicode.words(line)
  name = if parts.is_empty() { "" } else { parts.remove(0) }
  (name.lower_ascii(), parts)
}

fn parse_ask(arguments: [Str]) -> Image? {
  match arguments {
    [] => none
    [image] => parse_image(image)
    else => fail Refusal.bad_ask
  }
}

fn parse_teach(arguments: [Str]) -> Lesson {
  match arguments {
    [word, image] => Lesson.on(word, Teaching { image: parse_image(image), season: none })
    [word, image, season] =>
      Lesson.on(word, Teaching { image: parse_image(image), season: parse_season(season) })
    else => fail Refusal.bad_teach
  }
}

fn parse_forget(arguments: [Str]) -> Lesson {
  [word] = arguments else fail Refusal.bad_forget
  Lesson.on(word, none)
}

fn parse_image(name: Str) -> Image {
  Image.from_name(name.lower_ascii()) else fail Refusal.no_such_image
}

fn parse_season(name: Str) -> Season {
  Season.from_name(name.lower_ascii()) else fail Refusal.no_such_season
}
