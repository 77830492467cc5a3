// Lifters' names, and when two of them mean the same person.
import unicode

const max_letters = 10

pub type Name {
  // As it was spelled.
  pub readonly text: Text,
  key: Text,
}

// Accepts 1 to 10 letters or digits, in any script.
pub fn parse(text: Str) -> Name? {
  spelled = unicode.nfc(text)
  chars = spelled.char_list()
  if not is_letter_or_digit(try chars.first()) { return none }
  if not chars.all(may_be_in_name) { return none }
  if chars.count(char => not is_accent(char)) > max_letters { return none }

  Name { key: unicode.name_key(spelled), text: spelled }
}

pub fn Name.is_same(self, other: Name) -> Bool { @key == other.key }

// Many scripts write their vowels as marks. An invisible character would make two names look alike.
fn may_be_in_name(char: Char) -> Bool {
  (is_letter_or_digit(char) or unicode.category(char) is :nonspacing_mark | :spacing_mark)
    and not unicode.is_default_ignorable(char)
}

fn is_letter_or_digit(char: Char) -> Bool { unicode.is_letter(char) or unicode.is_digit(char) }

fn is_accent(char: Char) -> Bool { unicode.category(char) is :nonspacing_mark }
