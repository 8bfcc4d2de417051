// The words that vendors and engineers have to agree on.

// The name of a model, a device, a package or a system version. There is only one way to spell
// each, and it needs no escaping in a path.
pub type Name = Text
  where is_name(it),
    "must be 1 to 64 of a-z, 0-9, '.', '_' and '-', and begin with a letter or a digit"

pub fn is_name(text: Str) -> Bool {
  1 <= text.size <= 64
    and text[0] is 'a'..='z' | '0'..='9'
    and text.bytes.all(byte => byte is 'a'..='z' | '0'..='9' | '.' | '_' | '-')
}

// A device identifier. It is kept in upper case, so that `==` ignores how it was typed.
pub type Identifier { pub readonly spelling: Text }
pub Identifier is Equal

pub Identifier is Shown {
  fn text(self) -> Text { @spelling }
}

pub Identifier is FromText {
  misfit = "must be 1 to 200 printable ASCII characters, with no spaces"

  fn read(text: Str) -> Identifier? {
    if not (1 <= text.size <= 200 and text.bytes.all(byte => byte is '!'..='~')) { return none }
    Identifier { spelling: text.upper_ascii() }
  }
}

pub fn are_distinct<T: Key + Copy>(items: [T]) -> Bool {
  claim result == items.all_distinct(item => item)

  Set.of(items).size == items.size
}
