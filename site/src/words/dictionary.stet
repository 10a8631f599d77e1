// The built-in list of words. It's put together, with their endings, when the page is built.
import ./endings { with_ending, with_ing, with_s }

pub const shortest = 3
pub const longest = 8

const nouns: Str = embed "nouns.txt"
const verbs: Str = embed "verbs.txt"
const strong_verbs: Str = embed "strong_verbs.txt"  // Each is followed by its past forms.
const adjectives: Str = embed "adjectives.txt"
const irregular: Str = embed "irregular.txt"  // Each is followed by forms that no rule gives.
const others: Str = embed "others.txt"        // These take no endings that fit in eight letters.
const planted_text: Str = embed "planted.txt"
const coarse_text: Str = embed "coarse.txt"

// The familiar words that the line of ants is made from. Any edit changes every numbered parade.
pub const planted: List<Text> = planted_text.words().list().map(word => "{word}")

// A player may send these like any other listed word, but the scouts never suggest one.
pub const coarse: List<Text> = coarse_text.words().list().map(word => "{word}")

// The build stops unless the list meets these conditions, so proofs can rely on them.
type WordList = List<Text> where it.all(is_playable_size) and is_in_order(it)

fn is_playable_size(word: Text) -> Bool { shortest <= word.size <= longest }

fn is_in_order(words: [Text]) -> Bool {
  every i in 1..words.size { words[i - 1] < words[i] }
}

pub const all: WordList = every_form()

// A word and its irregular forms, written as "ride/rode/ridden". One without them stops the build.
type Family = List<Text> where it.size >= 2

fn families(text: Str) -> List<Family> {
  text.words().list().map(entry => entry.split('/').list().map(form => "{form}"))
}

fn every_form() -> List<Text> {
  var forms = copy planted
  for word in others.words() { forms.push(word) }
  for noun in nouns.words() { forms.append([noun, with_s(noun)]) }
  for family in families(irregular) { forms.append(family) }
  for verb in families(strong_verbs) { forms.append(verb + [with_s(verb[0]), with_ing(verb[0])]) }
  for verb in verbs.words() {
    forms.append([verb, with_s(verb), with_ing(verb), with_ending(verb, "ed")])
  }

  for adjective in adjectives.words() {
    forms.append([adjective, with_ending(adjective, "er"), with_ending(adjective, "est")])
  }

  var distinct = List<Text>()
  for form in forms.sorted() {
    if shortest <= form.size <= longest and distinct.last() != form { distinct.push(form) }
  }

  distinct
}

pub type Entry = word | start_of_word | nothing

pub fn look_up(text: Str) -> Entry {
  claim (result == :word) == all.has(text)
  claim (result == :nothing) == not all.any(word => word.starts_with(text))

  at = all.partition_point(word => word < text)
  proof next_word_decides(all, text, at)
  next = all.get(at) else return :nothing
  if next == text { :word } else if next.starts_with(text) { :start_of_word } else { :nothing }
}

pub fn has(word: Str) -> Bool {
  claim result == all.has(word)
  claim if result { 3 <= word.size <= 8 }

  look_up(word) == :word
}

// In alphabetical order, the words that begin with some text come straight after it.
proof fn next_word_decides(words: [Text], text: Str, at: Int) {
  require is_in_order(words) and 0 <= at <= words.size
  require (at == 0 or words[at - 1] < text) and (at == words.size or text <= words[at])
  claim words.has(text) == (at < words.size and words[at] == text)
  claim words.any(word => word.starts_with(text))
    == (at < words.size and words[at].starts_with(text))

  // The prover can do without this step, but it shows why the second claim holds.
  prove every i in 0..words.size {
    if words[i].starts_with(text) { i >= at and words[at].starts_with(text) }
  } by {
    beginnings_are_together(text, words[min(at, i)], words[i])
  }
}

proof fn beginnings_are_together(text: [u8], between: [u8], word: [u8]) {
  claim if word.starts_with(text) { text <= word }
  claim if word.starts_with(text) and text <= between <= word { between.starts_with(text) }

  if text.size > 0 and between.size > 0 and word.size > 0 {
    beginnings_are_together(text[1..], between[1..], word[1..])
  }
}
