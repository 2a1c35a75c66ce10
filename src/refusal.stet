// Why a lesson or a request is refused.

pub table Refusal | reason: Str {
  not_a_lesson    | "a lesson begins with /teach or /forget."
  bad_teach       | "write /teach WORD IMAGE, or /teach WORD IMAGE SEASON."
  bad_forget      | "write /forget WORD."
  bad_ask         | "write /ask IMAGE, or /ask alone to withdraw a request."
  not_one_word    | "WORD has to be one word, with no hyphen or other punctuation."
  own_name        | "an image's own name, and that name's plural, always name it."
  small_word      | "a small word, such as “the”, stays as it is."
  no_such_image   | "IMAGE has to be the first word of a line of /words."
  no_such_season  | "SEASON has to be spring, summer, autumn or winter."
}
