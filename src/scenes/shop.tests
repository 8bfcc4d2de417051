// The steps that the scenes share. A release is known by its path.
import json
import server/scenarios { Reply, TestClient, anonymous, as_user }
import ../access { Role }
import ./bodies { aero, bolt, gfx_and_snd, hdmi_driver, laptop, manifest, path_of }

pub fn sign_up(name: Str) -> TestClient {
  as_user(name).with_login(anonymous().post("/join", "name={name}&password={name}+password", :form))
}

pub fn log_in(name: Str) -> TestClient {
  as_user(name)
    .with_login(anonymous().post("/login", "name={name}&password={name}+password", :form))
}

pub fn set_role(by: TestClient, name: Str, role: Role) -> Reply {
  by.put("/members/{name}/role", json.object().put("role", role.name).finish())
}

pub fn add_member(eve: TestClient, name: Str, role: Role) -> TestClient {
  member = sign_up(name)
  expect set_role(eve, name, role).status() == 204
  member
}

// Registers the models as aero, bolt, cove and dune, and returns the engineer Eve and the vendor
// Ann.
pub fn open_shop(models: [Text] = [aero, bolt]) -> (TestClient, TestClient) {
  eve = log_in("eve")
  for at, model in models {
    expect eve.put("/models/{["aero", "bolt", "cove", "dune"][at]}", model).status() == 201
  }

  (eve, add_member(eve, "ann", :vendor))
}

// Uploads a release and its files, and returns its path.
pub fn draft(
  vendor: TestClient,
  intended: Str,
  packages: [Text],
  replaces: [Text] = [],
  systems: Str = "os-11",
) -> Text {
  created = vendor.post("/releases", manifest(intended, packages, replaces, systems))
  path = path_of(created)
  for at in 0..packages.size {
    name = created.text_at("manifest.packages.{at}.name")
    expect vendor.put("{path}/files/{name}", "{name} for {intended}", :text).status() == 204
  }

  path
}

// The body that publishes a draft as it previews now, with these flags set.
pub fn approval(eve: TestClient, path: Str, flags: [Str] = []) -> Text {
  var body = json.object().put("fingerprint", eve.get("{path}/preview").text_at("fingerprint"))
  for flag in flags { body = body.put(flag, true) }
  body.finish()
}

pub fn publish(eve: TestClient, path: Str, flags: [Str] = []) -> Reply {
  eve.post("{path}/publish", approval(eve, path, flags))
}

pub fn withdraw(by: TestClient, path: Str) -> Reply { by.post("{path}/withdraw", "") }

pub fn get_downloads(model: Str, system: Str = "os-11") -> Reply {
  anonymous().get("/models/{model}/downloads/{system}")
}

// Publishes gfx and snd, and then a package that takes hdmi from them. Returns the set's path.
pub fn publish_split_set(eve: TestClient) -> Text {
  set = draft(eve, "aero", gfx_and_snd(1))
  expect publish(eve, set).status() == 200
  expect publish(eve, draft(eve, "aero", hdmi_driver("5")), ["accept_split_sets"]).status() == 200
  set
}

// Ann's set v1 is live, and her set v2 is a draft that replaces it. Those two are paths.
pub data Update { eve: TestClient, ann: TestClient, v1: Text, v2: Text }

pub fn prepare_update() -> Update {
  (eve, ann) =
    open_shop([laptop(["gpu GPU&AERO GPU", "hdmi SND&AERO SND"]), laptop(["gpu GPU&BOLT GPU"])])
  v1 = draft(ann, "aero", gfx_and_snd(1, "GPU&AERO"))
  expect publish(eve, v1).status() == 200
  Update { eve, ann, v1, v2: draft(ann, "aero bolt", gfx_and_snd(2), [v1]) }
}

pub fn replacing(paths: [Text]) -> Text { manifest("aero bolt", gfx_and_snd(2), paths) }
