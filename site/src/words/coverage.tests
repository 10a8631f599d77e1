// Holds the list against English. The words in checks/ were gathered by topic and by how they
// change, and not from the list, since a check that's drawn from the list can't see what it lacks.
import ./dictionary { unlisted }
import ./endings { with_ending, with_ing, with_s }

const nouns: Str = embed "checks/everyday_nouns.txt"
const verbs: Str = embed "checks/everyday_verbs.txt"
const others: Str = embed "checks/everyday_others.txt"
const irregular: Str = embed "checks/irregular_forms.txt"

fn forms_of(words: Str, forms: fn(Str) -> List<Text>) -> List<Text> {
  words.words().list().flat_map(forms).filter(form => form.size <= 8)
}

const noun_forms = forms_of(nouns, noun => [noun, with_s(noun)])

const verb_forms =
  forms_of(verbs, verb => [verb, with_s(verb), with_ing(verb), with_ending(verb, "ed")])

const other_forms = forms_of(others, word => [word])
const irregular_forms = forms_of(irregular.replace("/", " "), word => [word])

pub const everyday: List<Text> = noun_forms + verb_forms + other_forms + irregular_forms

test "everyday nouns are listed, with their plurals" { expect unlisted(noun_forms.join(" ")) == [] }

test "everyday verbs are listed, with all their forms" {
  expect unlisted(verb_forms.join(" ")) == []
}

test "the other everyday words are listed" { expect unlisted(other_forms.join(" ")) == [] }

test "irregular verbs have their past forms, and irregular nouns their plurals" {
  expect unlisted(irregular_forms.join(" ")) == []
}
