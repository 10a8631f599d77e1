import ./rules/attempt { Deed, carry_out }

// The script isn't played, so it can break the rules.
pub fn record_of(number: Int, script: Str, hinted: [Int] = [], is_over: Bool = false) -> Record {
  words = script.words().list().map(word => if word == "drop" { none } else { some("{word}") })
  Record { number, words, hinted, is_over }
}

test "a try comes back from its save with its moves, hints and take-backs" (deeds: [Deed; 16]) {
  var current = Attempt(Game(11))
  for deed in deeds { _ = carry_out(edit current, deed) }
  record = json.decode<Record>(json.encode(Record.of_attempt(current)))
  again = record.attempt() else panic("the save was refused")
  expect again.game.turns == current.game.turns
  expect (again.hinted, again.taken_back) == (current.hinted, current.taken_back)
}

test "a save that has four take-backs breaks the rules" {
  taken_back = List.filled(3, SavedTakeBack { words: ["duck"], hints_used: 0 })
  record = Record { ..record_of(11, ""), taken_back }
  expect record.attempt()?.take_backs_left() == 0
  expect Record { ..record, taken_back: taken_back + taken_back[..1] }.attempt() is none
}
