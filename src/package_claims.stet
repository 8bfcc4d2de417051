// Chooses the claims that a suggestion gives a release of one package. Each device is kept or given
// up by itself.
import ./hardware { Fleet }
import ./hazards { Hazards, remove_wider }
import ./names { Identifier, Name }
import ./promises { stays_within }
import ./release { max_claims, Package }
import ./takeovers { Takeover }

// Keeps each harmless claim. A device in `won` that is left without one gets the most general of
// its options that is harmless, and that reaches no device which the package didn't match.
pub fn narrowed(
  package: Package,
  systems: [Name],
  fleet: Fleet,
  won: [Takeover],
  hazards: Hazards,
) -> Package {
  claim every identifier in result.claims { hazards.allow(identifier, result.version) }
  claim stays_within(result, package, systems, fleet)

  var narrower = Set<Str>()
  for takeover in won {
    for identifier in options(takeover, fleet) { narrower.add(identifier.spelling) }
  }

  remove_wider(edit narrower, package, systems, fleet)

  var claims =
    Set.of(package.claims.filter(identifier => hazards.allow(identifier, package.version)))
  for takeover in won {
    invariant every identifier in claims {
      hazards.allow(identifier, package.version)
        and (package.claims.has(identifier) or narrower.has(identifier.spelling))
    }

    identifiers = options(takeover, fleet)
    if claims.size == max_claims or identifiers.any(identifier => claims.has(identifier)) {
      continue
    }

    replacement = identifiers.last_where(
      identifier => narrower.has(identifier.spelling) and hazards.allow(identifier, package.version)
    )
    if replacement is some(identifier) { claims.add(identifier) }
  }

  Package { ..package, claims: claims.keys() }
}

// The device's identifiers that are at least as specific as the one it matched, so still win it.
fn options(takeover: Takeover, fleet: Fleet) -> [Identifier] {
  from fleet

  fleet.models[takeover.model].devices[takeover.device].identifiers[..takeover.winner().rank + 1]
}
