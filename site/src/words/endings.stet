// English's regular endings, which save listing every form of a word.

const vowels = ascii_set("aeiou")

pub fn with_s(word: Str) -> Text {
  if ["s", "x", "z", "ch", "sh"].any(ending => word.ends_with(ending)) { return "{word}es" }
  if ends_in_consonant_y(word) { "{without_last(word)}ies" } else { "{word}s" }
}

// Adds "ed", "er" or "est".
pub fn with_ending(word: Str, ending: Str) -> Text {
  if word.ends_with("e") { return "{without_last(word)}{ending}" }
  if ends_in_consonant_y(word) { "{without_last(word)}i{ending}" } else { "{stem(word)}{ending}" }
}

pub fn with_ing(word: Str) -> Text {
  if word.strip_suffix("ie") is some(start) { return "{start}ying" }
  if ["ee", "oe", "ye"].any(ending => word.ends_with(ending)) { return "{word}ing" }
  if word.ends_with("e") { "{without_last(word)}ing" } else { "{stem(word)}ing" }
}

// A word of one syllable that ends in one vowel and one consonant doubles that consonant.
fn stem(word: Str) -> Text {
  sounds = word.replace("qu", "q")
  last = word[word.size - 1..]
  is_short = sounds.bytes.find_in(vowels) == sounds.size - 2
  if is_short and not "aeiouwxy".contains(last) { "{word}{last}" } else { word }
}

fn ends_in_consonant_y(word: Str) -> Bool {
  word.ends_with("y") and not vowels.has(word[word.size - 2])
}

fn without_last(word: Str) -> Str { word[..word.size - 1] }

expect ["ant", "fox", "bush", "fly", "day"].map(with_s).join(" ") == "ants foxes bushes flies days"

expect ["hop", "hope", "try", "rain", "mix", "open", "squat"]
    .map(word => with_ending(word, "ed"))
    .join(" ")
  == "hopped hoped tried rained mixed opened squatted"

expect ["run", "bake", "tie", "see", "fly"].map(with_ing).join(" ")
  == "running baking tying seeing flying"
