// Boils the server's replies down to what the scenes compare.
import json
import server/scenarios { Reply, TestClient }
import ./bodies { id_of }
import ./shop { get_downloads }

pub fn is_refused(reply: Reply, code: Str) -> Bool {
  reply.status() == 409 and reply.contains("\"{code}\"")
}

pub fn has_status(reply: Reply, status: Str, replaced_by: Text? = none) -> Bool {
  reply.text_at("status") == status
    and reply.json_at("replaced_by") == json.encode(replaced_by.map(path => id_of(path)))
}

// A device's package and its major version, as in "gfx1", or "-" for none.
pub fn chosen(reply: Reply, at: Str) -> Text {
  if reply.json_at(at) == "null" { return "-" }
  reply.text_at("{at}.package") + reply.text_at("{at}.version").cut('.').0
}

// The names of the packages that a guest is told to download.
pub fn served(model: Str, system: Str = "os-11") -> Text {
  reply = get_downloads(model, system)
  List
    .filled_by(reply.int_at("packages.size"), at => reply.text_at("packages.{at}.package"))
    .join(" ")
}

// Each package that aero downloads, followed by its `outranked_on`.
pub fn outranked() -> Text {
  reply = get_downloads("aero")
  List
    .filled_by(
      reply.int_at("packages.size"),
      at => reply.text_at("packages.{at}.package") + reply.json_at("packages.{at}.outranked_on"),
    )
    .join(" ")
}

// What each of the model's devices gets.
pub fn choices(model: Str) -> Text { choices_in(get_downloads(model)) }

pub fn choices_in(reply: Reply) -> Text {
  List.filled_by(reply.int_at("devices.size"), at => chosen(reply, "devices.{at}.choice")).join(" ")
}

// Each change in a preview, as in "aero/gpu gfx1 gfx2".
pub fn changes(preview: Reply) -> List<Text> {
  List.filled_by(preview.int_at("changes.size"), at => {
    place = ["model", "device"].map(field => preview.text_at("changes.{at}.{field}")).join("/")
    "{place} {chosen(preview, "changes.{at}.from")} {chosen(preview, "changes.{at}.to")}"
  })
}

pub fn previewed_splits(eve: TestClient, path: Str) -> Text {
  eve.get("{path}/preview").json_at("split_sets")
}

// The `split_sets` of a preview whose only split is of this package, on this device of aero's.
pub fn one_split(path: Str, member: Str, device: Str) -> Text {
  split = json.object()
    .put("model", "aero")
    .put("system", "os-11")
    .put("device", device)
    .put("release", id_of(path))
    .put("package", member)
  "[{split.finish()}]"
}
