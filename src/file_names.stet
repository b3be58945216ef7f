// The names of the files that a plan is written to. Separations, runs and passes count from 1.

pub const addresses = "addresses.csv"
pub const instructions = "instructions.txt"
pub const labels = "labels.html"
pub const town_deck = "town-deck.csv"

pub fn separation_table(separation: Int) -> Text { "separation-{separation}.csv" }
pub fn bin_table(run: Int, pass: Int) -> Text { "run-{run}-pass-{pass}.csv" }
pub fn deck(run: Int) -> Text { "run-{run}-deck.csv" }
