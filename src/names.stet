// The letters that students know the elements by.
import ./group { Element }

// There's no e, which would suggest the identity, and no i, l or o, which look like digits.
const letters = "abcdfghjkmnp"

pub fn name(element: Element) -> Text { "{Char(letters[element])}" }

pub fn element_named(word: Str) -> Element? {
  [letter] = word.bytes else return none
  Element.of(try letters.bytes.find(letter))
}

test "each element is found by its name" {
  element = each(0..group.max_size)
  expect element_named(name(element)) == element
}
