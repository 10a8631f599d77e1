// The built-in list of words. It's put together, with their endings, when the page is built.
import ./endings { with_ending, with_ing, with_s }

pub const shortest = 3
pub const longest = 8

const nouns: Str = embed "nouns.txt"
const verbs: Str = embed "verbs.txt"
const strong_verbs: Str = embed "strong_verbs.txt"  // Each is followed by its past forms.
const adjectives: Str = embed "adjectives.txt"
const irregular: Str = embed "irregular.txt"  // Each is followed by forms that no rule gives.
const others: Str = embed "others.txt"        // These take no endings that fit in eight letters.
const planted_text: Str = embed "planted.txt"

// The familiar words that the line of ants is made from. Any edit changes every numbered parade.
pub const planted: List<Text> = planted_text.words().list().map(word => "{word}")

pub const all: List<Text> = every_form()

// A word and its irregular forms, written as "ride/rode/ridden". One without them stops the build.
type Family = List<Text> where it.size >= 2

fn families(text: Str) -> List<Family> {
  text.words().list().map(entry => entry.split('/').list().map(form => "{form}"))
}

fn every_form() -> List<Text> {
  var forms = copy planted
  for word in others.words() { forms.push(word) }
  for noun in nouns.words() { forms.append([noun, with_s(noun)]) }
  for family in families(irregular) { forms.append(family) }
  for verb in families(strong_verbs) { forms.append(verb + [with_s(verb[0]), with_ing(verb[0])]) }
  for verb in verbs.words() {
    forms.append([verb, with_s(verb), with_ing(verb), with_ending(verb, "ed")])
  }

  for adjective in adjectives.words() {
    forms.append([adjective, with_ending(adjective, "er"), with_ending(adjective, "est")])
  }

  var distinct = List<Text>()
  for form in forms.sorted() {
    if shortest <= form.size <= longest and distinct.last() != form { distinct.push(form) }
  }

  distinct
}

pub type Entry = word | start_of_word | nothing

pub fn look_up(text: Str) -> Entry {
  next = all.get(all.partition_point(word => word < text)) else return :nothing
  if next == text { :word } else if next.starts_with(text) { :start_of_word } else { :nothing }
}

pub fn has(word: Str) -> Bool { look_up(word) == :word }
