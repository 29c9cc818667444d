// Reads what the player types.
import ./hoop { HoopId }

// Each word has a letter after N, so none can be mistaken for a row of hoops.
pub type Word = go | help | hint | look | next | pass | quit | short | solve | undo | why

pub type Spacing = apart | together
pub type Command = blank | word(Word) | hoops(List<HoopId>, Spacing) | unknown

// Somewhere between two of the line's letters, there's a space, a tab or a comma.
pub spec fn has_letters_apart(line: [u8]) -> Bool {
  any at in 0..line.size {
    line[at] is ' ' | '\t' | ','
      and (any before in 0..at { line[before].is_letter() })
      and (any after in at + 1..line.size { line[after].is_letter() })
  }
}

fn spacing_of(line: [u8]) -> Spacing {
  claim (result == :apart) == has_letters_apart(line)

  first = line.find_where(byte => byte.is_letter()) else return :together
  last = line.find_last_where(byte => byte.is_letter()) else panic("the line has a letter")
  if line[first..last].any(byte => byte is ' ' | '\t' | ',') { :apart } else { :together }
}

pub fn parse(line: [u8]) -> Command {
  claim if result is :hoops(_, spacing) { (spacing == :apart) == has_letters_apart(line) }

  text = line.trim().lower_ascii()
  if text.is_empty() { return :blank }
  if Word.from_name(text.utf8_lossy()) is some(word) { return :word(word) }

  var ids = List<HoopId>()
  for byte in text {
    if byte.is_space() or byte == ',' { continue }
    ids.push(HoopId.of(Int(byte) - 'a') else return :unknown)
  }

  if ids.is_empty() { :unknown } else { :hoops(ids, spacing_of(line)) }
}

test "hoops may be typed in either case, together or apart" {
  expect parse(each("A N", " a,\tN ")) == :hoops([0, 13], :apart)
  expect parse(each("an", ", aN\t,")) == :hoops([0, 13], :together)
}

test "no word spells a row of hoops" {
  word = each(Word.all)
  expect parse(word.name.upper_ascii()) == :word(word)
  expect word.name.bytes.any(byte => byte > 'n')
}

test "anything else is blank or unknown" {
  expect parse("  ") == :blank
  expect parse(each("a o", "a1", ",", "é", "help me")) == :unknown
  expect parse([0xff]) == :unknown
}
