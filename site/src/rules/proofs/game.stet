// The lemmas behind a game's claims.
part of game

// Even the shortest word fills three places, which is as long as a straggler can wait.
proof fn legal_words_keep_the_rules(game: Game, steps: [Step], word: [u8]) {
  require game.is_legal(steps, word, game.letters()) and word.size >= 3
  claim shuffle.spells(steps, word, game.letters())
  claim steps.count(step => step.has_leaf) == word.size
  claim settles_stragglers(steps, game.parade.line)

  line = game.parade.line
  stragglers = shuffle.stragglers_of(line)
  shuffle.legal_shuffles_spell(steps, word, line, game.letters(), stragglers)

  // A straggler's last possible place is one of the word's first three.
  prove every ant: Int {
    if line.is_passed_over(ant) { steps.any(step => step.ant == ant) }
  } by {
    shuffle.legal_shuffles_strand_nobody(steps, word, line, game.letters(), stragglers, ant)
  }
}

// No listed word is long enough to reach a letter that isn't settled.
proof fn enough_is_settled(game: Game, move: Move, further: [u8]) {
  require game.length is none and further.starts_with(game.letters())
  claim game.allows(move, further) == game.allows(move, game.letters())

  if move is :word(word) and dictionary.has(word) {
    line = game.parade.line
    stragglers = shuffle.stragglers_of(line)
    prove every steps: List<Step> {
      shuffle.is_legal(steps, word, line, further, stragglers)
        == shuffle.is_legal(steps, word, line, game.letters(), stragglers)
    } by {
      shuffle.far_letters_are_ignored(steps, word, line, game.letters(), further, stragglers)
    }
  }
}

proof fn later_letters_change_no_turn(turn: Turn, letters: [u8], further: [u8]) {
  require further.starts_with(letters) and turn.matches_its_move(letters)
  claim turn.matches_its_move(further)
}
