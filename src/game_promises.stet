// The terms that game.stet's claims use. Each compares the game before a call with the game after.
part of game

// No lesson is ever lost, and only this one is added.
spec fn has_learned(before: Game, after: Game, lesson: Lesson?) -> Bool {
  match lesson {
    some(added) => after.book.word_list.lessons == before.book.word_list.lessons + [added]
    none => after.book.word_list.lessons == before.book.word_list.lessons
  }
}

// A command leaves the poem and the draft alone, and changes the request only if it says what has
// taken its place.
spec fn has_obeyed(before: Game, after: Game, printed: [Text]) -> Bool {
  request = after.partner.request
  after.poem == before.poem
    and after.draft == before.draft
    and (request == before.partner.request or printed == [messages.asked_for(request)])
}

// A line of verse joins the draft, and changes neither the poem nor the request.
spec fn has_drafted(before: Game, after: Game, line: Text) -> Bool {
  after.draft == before.draft + [line]
    and after.poem == before.poem
    and after.partner.request == before.partner.request
}

// An empty line plays the draft, which is never dropped without a word.
spec fn has_ended_stanza(before: Game, after: Game, printed: [Text]) -> Bool {
  is_told = printed.has(messages.needs_a_word) or printed.has(messages.take_it_back)
  has_played(before, after)
    and shows_any_reply(before, after, printed)
    and (is_told or not was_refused(before, after))
}

// Whether there was a draft, and it didn't get into the poem.
spec fn was_refused(before: Game, after: Game) -> Bool {
  not before.draft.is_empty() and after.poem == before.poem
}

// A reply is shown as soon as it's made.
spec fn shows_any_reply(before: Game, after: Game, printed: [Text]) -> Bool {
  after.poem.stanzas.size <= before.poem.stanzas.size
    or commentary.latest_reply(after.poem).is_prefix_of(printed)
}

// The draft is used up, with these outcomes for the poem and for the request.
spec fn has_played(before: Game, after: Game) -> Bool {
  after.draft.is_empty()
    and is_outcome(before.poem, before.draft, after.book.word_list, after.poem)
    and is_request_outcome(before.partner.request, before.poem, after.poem, after.partner.request)
}

// A draft is played as it stands, and answered, exactly when it has a word and no resting image.
// Its other words make no difference. Both new stanzas are read by the list as it now stands.
// Either way, the stanzas before them stay as they were.
spec fn is_outcome(before: Poem, draft: [Text], list: WordList, after: Poem) -> Bool {
  words = draft.flat_map(line => split_spellings(line)).map(spelling => word_of(spelling))
  breaks_a_rest = any word in words {
    list.meaning_of(word) is some(meaning) and before.is_resting(meaning.image)
  }

  if words.size == 0 or breaks_a_rest { return after == before }

  after.stanzas.size == before.stanzas.size + 2
    and before.stanzas.is_prefix_of(after.stanzas)
    and after.stanzas[before.stanzas.size].lines == draft
    and after.stanzas[before.stanzas.size].is_read_by(list)
    and after.stanzas[before.stanzas.size + 1].is_read_by(list)
}

// A request is closed exactly when a new reply has its image, and one does whenever the rests and
// the shift allow.
spec fn is_request_outcome(request: Image?, before: Poem, after: Poem, left_open: Image?) -> Bool {
  image = request else return left_open is none
  at = before.stanzas.size + 1
  if after.stanzas.size <= at { return left_open == request }

  is_ruled_out = any earlier in 0..at {
    after.stanzas[earlier].images.has(image) and (at - earlier <= image.rest or at - earlier == 2)
  }

  after.stanzas[at].images.has(image) == not is_ruled_out
    and if is_ruled_out { left_open == request } else { left_open is none }
}
