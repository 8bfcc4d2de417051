// A package's version. The higher one is the newer.

pub data Version { major: u32, minor: u32 = 0, patch: u32 = 0, build: u32 = 0 }
pub Version is Ordered

// The ranking and its claims both use `>`, so only this would notice the fields being reordered.
pub proof fn higher_is_newer(a: Version, b: Version) {
  claim (a > b) == ((a.major, a.minor, a.patch, a.build) > (b.major, b.minor, b.patch, b.build))
}

pub Version is Shown {
  fn text(self) -> Text { "{@major}.{@minor}.{@patch}.{@build}" }
}

pub Version is FromText {
  misfit = "must be 1 to 4 numbers below 2^32, separated by dots"

  fn read(text: Str) -> Version? {
    var parts: [u32; 4] = [0; 4]
    for at, digits in text.split('.').list() {
      if at >= 4 { return none }
      parts[at] = try u32.of(try digits.to_u64())
    }

    Version { major: parts[0], minor: parts[1], patch: parts[2], build: parts[3] }
  }
}
