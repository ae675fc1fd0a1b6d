// A made-up story to try the page on. Its revision has the rows in another order, as they often do.
pub const story: Str = embed "story.txt"
pub const original: Str = embed "original.csv"
pub const revised: Str = embed "revised.csv"
