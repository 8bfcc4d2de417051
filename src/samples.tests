// Short ways to write offers and models in tests. Lists are words separated by spaces.
import ./hardware { Device }
import ./names { Identifier, Name }
import ./ranking { Offer }
import ./versions { Version }

pub fn identifiers(words: Str) -> List<Identifier> {
  words.words().map(word => Identifier.read(word) else panic("not an identifier"))
}

pub fn offer(
  name: Str,
  major: u32,
  claims: Str,
  systems: Str = "os-11",
  release: Str? = none,
) -> Offer {
  Offer {
    release: release else name,
    name,
    version: Version { major },
    systems: systems.words().map(word => copy word),
    claims: Set.of(identifiers(claims)),
  }
}

pub fn device(name: Name, words: Str) -> Device { Device { name, identifiers: identifiers(words) } }
