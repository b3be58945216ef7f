// Reads a list of bins or houses, whose items have spaces or commas between them.
import ./lines { Line }
import ./spelling

pub fn bins(line: Line, words: [Text]) -> List<Int> {
  items_of(line, words).map(item => line.whole_number(item.text))
}

pub fn houses(line: Line, words: [Text]) -> List<Text> {
  items = items_of(line, words)
  listed = items.map(item => line.house(item.text))
  refuse_loose_halves(line, items)
  listed
}

data Item { text: Str, is_after_comma: Bool }

// Refuses 1,203, which could be one item or two.
fn items_of(line: Line, words: [Text]) -> List<Item> {
  var items = List<Item>(), is_after_comma = false
  for word in words {
    if has_comma_between_digits(word) {
      advice = "Leave it out of one number, as in 1203, or put a space after it, as in 3, 5"
      fail line.problem("\"{word}\" has a comma between digits. {advice}")
    }

    for at, text in word.split(',') {
      if at > 0 { is_after_comma = true }
      if text.is_empty() { continue }
      items.push(Item { text, is_after_comma })
      is_after_comma = false
    }
  }

  items
}

fn has_comma_between_digits(word: Str) -> Bool {
  for at in 1..word.size - 1 {
    if word[at] == ',' and word[at - 1].is_digit() and word[at + 1].is_digit() { return true }
  }

  false
}

// With no comma between them, 11 1/2 could be one house or two.
fn refuse_loose_halves(line: Line, items: [Item]) {
  for at in 1..items.size {
    whole = items[at - 1].text
    if items[at].text == "1/2" and not items[at].is_after_comma and spelling.is_number(whole) {
      advice = "Write {whole}-1/2 for one, or {whole}, 1/2 for two"
      fail line.problem("\"{whole} 1/2\" could be one house or two. {advice}")
    }
  }
}
