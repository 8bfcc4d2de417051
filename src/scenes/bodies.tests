// Builds the JSON that the scenes send. Lists are words separated by spaces.
import json
import server/scenarios { Reply }

pub fn json_words(words: Str) -> Text { json.encode(words.words().list()) }

// A model. Each device is its name and then its identifiers, separated by spaces.
pub fn laptop(devices: [Str], systems: Str = "os-11") -> Text {
  listed = devices.map(words => {
    (name, identifiers) = words.cut(' ')
    "\{\"name\":\"{name}\",\"identifiers\":{json_words(identifiers else "")}}"
  })

  "\{\"systems\":{json_words(systems)},\"devices\":[{listed.join(",")}]}"
}

// Two laptops with the same audio chip, each wired in its own way.
pub const aero = laptop(["audio SND&AERO SND", "amp AMP&AERO AMP"], "os-10 os-11")
pub const bolt = laptop(["audio SND&BOLT SND"])

// An aero whose two audio devices share an identifier.
pub const docked = laptop(["gpu GPU&AERO GPU", "hdmi SND&HDMI SND", "dock SND&DOCK SND"])

pub fn package(name: Str, version: Str, claims: Str) -> Text {
  "\{\"name\":\"{name}\",\"version\":\"{version}\",\"claims\":{json_words(claims)}}"
}

// A matched set. Its version is written in full, as a reply has it.
pub fn gfx_and_snd(major: Int, gfx_claims: Str = "GPU", snd_claims: Str = "SND") -> List<Text> {
  [package("gfx", "{major}.0.0.0", gfx_claims), package("snd", "{major}.0.0.0", snd_claims)]
}

pub fn hdmi_driver(version: Str) -> List<Text> { [package("other", version, "SND&HDMI")] }

// `intended` and `systems` are names, separated by spaces. `replaces` is the paths of releases.
pub fn manifest(
  intended: Str,
  packages: [Text],
  replaces: [Text] = [],
  systems: Str = "os-11",
) -> Text {
  "\{\"systems\":{json_words(systems)},\"intended_models\":{json_words(intended)},\"packages\":[{packages.join(",")}],\"replaces\":{ids_of(replaces)}}"
}

pub fn path_of(release: Reply) -> Text { "/releases/{release.text_at("id")}" }

pub fn id_of(path: Str) -> Text { path.trim_prefix("/releases/") }

pub fn ids_of(paths: [Text]) -> Text { json.encode(paths.map(path => id_of(path))) }
