const first_list: Str = embed "checks/first_list.txt"

pub fn unlisted(words: Str) -> List<Str> { words.words().list().filter(word => not has(word)) }

test "every listed word is found, and has three to eight small letters" {
  expect all.size > 10_000
  for word in all {
    expect has(word) and 3 <= word.size <= 8 and word.bytes.all(letter => letter is 'a'..='z')
  }
}

test "words are listed with their endings" {
  for word in "leaf leaves ants marched digging greener happiest".words() { expect has(word) }
  for word in "leafs digged at zzzz".words() { expect not has(word) }
}

test "common words are listed, with their real endings only" {
  common = """
    activity actually address although anything app arisen awoken became behavior beheld birthday
    brought business children choice college company complete computer consider continue current
    decision describe director discover dug ere everyone evidence exactly exercise far finally
    foreign fought gun hair hell hospital hundred husband industry interest involve language
    material may medical message million national news officer official original patient popular
    position possible practice probably product program project question ran realize remember
    repaid require research ridden right same service slunk society stunk subject taught thousand
    tomorrow usually written yourself
    """

  endings = """
    apps choices choicer choicest colleges currents farther farthest further furthest guns gunned
    gunning hairs hells hundreds husbands involved involves messaged messages millions officers
    patients products programs projects realized realizes required requires righted righting rights
    serviced services subjects
    """

  expect unlisted(common) == []
  expect unlisted(endings) == []
  for word in "runned digged teached childs newses farrer samer mays eres".words() {
    expect not has(word)
  }
}

// A saved parade is replayed when it's opened, and would be lost if one of its words had gone.
test "no word of first_list.txt leaves the list" {
  expect first_list.words().list().size == 12_884
  expect unlisted(first_list) == []
}

expect look_up("gard") == :start_of_word
expect look_up("gardx") == :nothing
