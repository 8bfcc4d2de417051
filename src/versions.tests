fn version(text: Str) -> Version { Version.read(text) else panic("not a version") }

expect version("1.10") > version("1.9.9.9") and version("2") > version("1.4294967295")
expect version("1.2") == version("1.2.0.0")

expect Version.read(each("", "1.", ".1", "1..2", "1.2.3.4.5", "-1", "+1", "v1", "4294967296"))
  is none

test "a version reads back as it is printed" (any_version: Version) {
  expect Version.read("{any_version}") == any_version
}
