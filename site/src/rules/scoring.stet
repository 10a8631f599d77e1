pub const top_multiplier = 5

// `streak` is the number of words that have been sent since a leaf was last dropped.
pub fn multiplier(streak: Int) -> Int { min(streak + 1, top_multiplier) }

// Each letter is worth more than the one before, so that one long word beats two short ones.
pub fn points(letters: Int, streak: Int) -> Int { letters * (letters - 1) / 2 * multiplier(streak) }

expect [3, 4, 5, 6, 7, 8].map(letters => points(letters, 0)) == [3, 6, 10, 15, 21, 28]
expect [0, 1, 4, 9].map(streak => points(4, streak)) == [6, 12, 30, 30]
