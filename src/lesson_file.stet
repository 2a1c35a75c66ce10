// The file that --words names, which has a lesson on each line.
import io
import tasks
import unicode
import ./command { parse_lesson }
import ./lesson { Lesson }
import ./refusal { Refusal }
import ./word_list { WordList }

pub data BadLine { number: Int, refusal: Refusal }
pub data BadLines { lines: List<BadLine> }

pub fn load(path: Path) -> WordList {
  contents = io.read(path) catch io.Error { reason: :missing, .. } { return WordList() }
  parse(contents.utf8_lossy())
}

pub fn parse(text: Str) -> WordList {
  var list = WordList(), bad = List<BadLine>()
  for at, written in text.lines() {
    line = unicode.trim(written)
    if line.is_empty() or line.starts_with("#") { continue }
    list.learn(parse_lesson(line)) catch refusal { bad.push(BadLine { number: at + 1, refusal }) }
  }

  if not bad.is_empty() { fail BadLines { lines: bad } }
  list
}

// Another game has the file locked only while it adds a line. This one plays on if that's overdue.
const lock_wait = 5s

// A lesson that was entered just before Ctrl-C is still saved.
pub fn add(path: Path, lesson: Lesson) {
  tasks.uncanceled(forever, () => {
    // A pipe or a device may take the line, but it wouldn't keep it.
    if io.stat(path) is some(found) and found.kind != :file { fail io.error(path, :not_file) }
    io.append_lines(path, "{lesson.command()}\n", wait: lock_wait)
  })
}
