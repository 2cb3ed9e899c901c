// Links to caves. One has its cave's number and nothing else, since the cave is made from that.
import ./journal { CaveNumber }

// The cave that a link leads to, given the value of `cave` in its query.
pub fn cave_of_link(value: Str) -> CaveNumber? {
  spec is_in_digits = value.size > 0 and every byte in value.bytes { '0' <= byte <= '9' }
  spec number = value_of_digits(value.bytes, 10)
  claim (result is not none) == (is_in_digits and 1 <= number <= 1_000_000)
  claim if result is some(cave) { cave == number }

  CaveNumber.of(try value.bytes.parse_digits(10))
}

// `page` is the page's address up to its query.
pub fn link_to(page: Str, cave: CaveNumber) -> Text {
  claim result == "{page}?cave={cave}"

  // What it ends with leads back to this cave.
  claim cave_of_link(result[page.size + "?cave=".size..]) == cave

  "{page}?cave={cave}"
}
