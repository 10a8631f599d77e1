// What's in the word's field.
import ./rules/draft { tidy }
import ./sound

pub var text = ""

// This is true from when a word is refused until it's edited.
pub var was_refused = false

pub fn set(typed: Str) {
  letters = tidy(typed)
  if letters.size > @text.size { sound.letter(letters.size) }
  @text = letters
  @was_refused = false
}

pub fn clear() { set("") }

pub fn refuse() { @was_refused = true }
