import test_tabs { css }
import ./helpers { comparison, figures, opened, parade_11, track }

with test_tabs

test "the results set the two parades side by side" {
  tab = opened(parade_11, "duck drop drop drop den finish")
  expect track(tab, "Your parade") == "DUCK a r g DEN"
  expect track(tab, "The better parade") == "DUCK GARDEN"
  expect comparison(tab) == "The same ants could deliver 3 more leaves, for 36 points to your 9."
}

test "a better parade may deliver as many leaves, for more points" {
  tab = opened(parade_11, "duck rag den finish")
  expect track(tab, "The better parade") == "DUCK GARDEN"
  expect comparison(tab) == "The same ants could deliver as many leaves, for 36 points to your 21."
}

test "a better parade may deliver the leaf of an ant that was passed over at the end" {
  tab = opened(parade_11, "duck garden sun rise finish")
  expect track(tab, "The better parade") == "DUCK GRAND ENSUE IRIS"
  expect comparison(tab) == "The same ants could deliver 1 more leaf, for 80 points to your 69."
}

test "a better parade may have a word that no line is made from" {
  tab = opened("/?parade=28489", "drop drop drop finish")  // FRARMJ
  expect track(tab, "Your parade") == "f r a"
  expect track(tab, "The better parade") == "FAR"
}

test "a link names the parade, and a new parade has other ants" {
  tab = opened(parade_11, "finish")
  ants = tab.name_of(css("#parade"))
  tab.click("Copy link")
  expect tab.copied() is some(link) and link.starts_with("http") and link.ends_with("/?parade=11")
  tab.click("New parade")
  expect tab.name_of(css("#parade")) != ants and tab.address() != "/?parade=11"
}

test "a better parade is the best that has no coarse word" {
  tab = opened("/?parade=187", "lizard poster finish")
  expect figures(tab) == "30, ×1, 12, 2"
  expect comparison(tab) == "The same ants could deliver 2 more leaves, for 51 points to your 30."
  expect track(tab, "The better parade") is "ZIT LAD ROTS PERM" | "ZIT LAD SORT PERM"
}
