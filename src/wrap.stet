// Breaks words into rows that fit the sheet.
import unicode

// The viewer chooses the font, so these are enough for a wide one at the sheet's size of 17.
table char_width(c: Char) -> Int {
  'm' or 'w' or 'M' or 'W' or '#' or '%' or '+' or '<'..='>' or '@' or '^' or '~' => 18
  'A'..='Z' or '&' => 14
  ' '..='~'        => 11
  else             => if unicode.char_width(c) == 0 { 0 } else { 22 }
}

pub fn width_of(text: Str) -> Int { text.char_list().sum(char_width) }

// Returns how many bytes go in the first row. It ends after a space, unless one word overfills it.
fn first_row_size(text: Str, width: Int) -> Int {
  var size = 0, used = 0, after_space: Int? = none
  for letter in unicode.graphemes(text) {
    used += width_of(letter)
    if used > width and size > 0 { return after_space else size }
    size += letter.size
    if letter == " " { after_space = size }
  }

  size
}

pub fn rows(text: Str, width: Int) -> List<Text> {
  // Nothing is lost, added or moved.
  claim result.flat_map(row => row.bytes) == text.bytes

  var all = List<Text>(), start = 0
  while start < text.size {
    end = start + first_row_size(text[start..], width)
    all.push(text[start..end])
    start = end
  }

  all
}

expect rows("an old oak on a hill", 88) == ["an old ", "oak on ", "a hill"]
expect rows("a landing stage", 55) == ["a ", "landi", "ng ", "stage"]
expect rows("e\u{301}e\u{301}", 1) == ["e\u{301}", "e\u{301}"]
