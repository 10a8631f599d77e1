import random

// Plays the words in turn, and shows which ants went. A minus marks one that dropped its leaf.
fn order_for(letters: Str, words: [Str]) -> Text? {
  var line = Line(), shown = List<Text>()
  for word in words {
    for step in try arrange(word, line, letters) {
      line = line.without(step.ant)
      shown.push(if step.has_leaf { "{step.ant}" } else { "-{step.ant}" })
    }
  }

  shown.join(" ")
}

test "an ant can gain or lose two places" {
  expect order_for("tac", ["cat"]) == "2 1 0"
  expect order_for("afle", ["leaf"]) == "2 3 0 1"
}

test "no ant gains or loses three" {
  expect order_for("eafl", ["leaf"]) is none
  expect order_for("flea", ["leaf"]) is none
  expect order_for("xcat", ["cat"]) is none
}

test "places that were lost in one word still count in the next" {
  expect order_for("cdatog", ["cat", "dog"]) == "0 2 3 1 4 5"
  expect order_for("cdatog", ["cat", "god"]) is none
}

test "an ant that was passed over drops its leaf if the next word has no use for it" {
  expect order_for("caxtdog", ["cat", "dog"]) == "0 1 3 -2 4 5 6"
  expect order_for("cdxatog", ["cat", "dog"]) == "0 3 4 1 -2 5 6"
  expect order_for("cxyatdog", ["cat", "dog"]) == "0 3 4 -1 -2 5 6 7"
}

test "an ant that wasn't passed over never drops its leaf for a word" {
  expect order_for("catxdog", ["cat", "dog"]) is none
}

test "a straggler that's too late for its letter gives way to another ant with the same one" {
  expect order_for("cgatdog", ["cat", "dog"]) == "0 2 3 -1 4 5 6"
}

// Tries every way to give the places from `used.size` on to ants, without using Line at all.
fn can_assign(text: [u8], letters: [u8], used: List<Int>) -> Bool {
  place = used.size
  if place == text.size {
    return used.count(ant => ant < place - 2) == max(place - 2, 0)
  }

  for ant, letter in letters {
    if used.has(ant) or letter != text[place] or (ant - place).abs() > 2 { continue }
    if can_assign(text, letters, used + [ant]) { return true }
  }

  false
}

fn two_letter_text(bits: Int, size: Size) -> Text {
  List.filled_by(size, i => if ((bits >> i) & 1) == 0 { "a" } else { "b" }).join("")
}

test "two words that fit together without a drop also fit one at a time" {
  for line_bits in 0..256 {
    for word_bits in 0..64 {
      letters = two_letter_text(line_bits, 8)
      text = two_letter_text(word_bits, 6)
      is_clean = order_for(letters, [text[..3], text[3..]]) is some(order) and not order.has('-')
      expect is_clean == can_assign(text, letters, [])
    }
  }
}

// Gives each place to an ant that's within two of it, as `picks` choose, without using Line at all.
fn legal_order(picks: [u8]) -> List<Int> {
  var order = List<Int>()
  for place, pick in picks {
    free = List.filled_by(5, i => place - 2 + i).filter(ant => ant >= 0 and not order.has(ant))
    order.push(if free[0] == place - 2 { free[0] } else { free[Int(pick) % free.size] })
  }

  order
}

// With only two letters, nearly every word has a choice of ants, and could choose badly.
test "many words that fit together without a drop also fit one at a time" (
  line_bits: u32,
  seed: u16,
  sizes: [u8; 5],
) {
  letters = two_letter_text(line_bits, 32)
  text = legal_order(random.new(seed).bytes(30)).map(ant => letters[ant]).utf8_lossy()
  var words = List<Str>(), start = 0
  for size in sizes {
    end = start + 3 + Int(size % 4)
    words.push(text[start..end])
    start = end
  }

  expect order_for(letters, words) is some(order) and not order.has('-')
}
