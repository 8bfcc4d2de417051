// These tests run the real server on a simulated network, disk and clock. Those here sweep over
// every route, and scenes/ has a file for each subject.
import json
import server/access_test { Customer }
import server/request_search
import server/scenarios { anonymous }
import server/two_worlds
import ./scenes/bodies { aero, manifest, package, path_of }
import ./scenes/replies { served }
import ./scenes/shop { add_member, draft, log_in, publish, withdraw }

// The tests in scenes/ use this too.
pub fn with_server(scene: fn()) {
  scenarios.run(main, settings: ["ENGINEER_NAME=eve", "ENGINEER_PASSWORD=eve password"], scene)
}

// A vendor with a draft, and a second session of theirs that logs out.
fn set_up_customer(name: Str) -> Customer {
  eve = log_in("eve")
  expect eve.put("/models/aero", aero).status() < 300
  passwords =
    json.object().put("old_password", "{name} password").put("new_password", "{name} password")
  expect add_member(eve, name, :vendor).post("/password", passwords.finish()).status() == 200
  (vendor, spare) = (log_in(name), log_in(name))
  set = [package("{name}-amp", "1", "AMP"), package("{name}-panel", "1", "")]
  _ = draft(vendor, "aero", set)

  // This one has no files, so it stays a draft when the test has the staff publish what they can.
  unfinished = path_of(vendor.post("/releases", manifest("aero", set)))
  expect vendor.put(unfinished, manifest("aero", set[..1])).status() == 200

  // The test needs a manifest that has two items in each of its lists.
  earlier = ["1", "2"].map(version => draft(vendor, "aero", [package("panel", version, "")]))
  for path in earlier { expect publish(eve, path).status() == 200 }
  update = manifest("aero bolt", [package("amp", "1", "AMP SND"), set[1]], earlier, "os-10 os-11")
  expect vendor.put(path_of(vendor.post("/releases", update)), update).status() == 200
  Customer {
    people: [vendor],
    staff: [eve],
    staff_only: [
      "PUT DELETE /models/:model",
      "/members/*",
      "/releases/:id/publish",
      "/releases/:id/withdraw",
    ],
    leavers: [(spare, spare.new_request("POST", "/logout", ""))],
  }
}

test "each route keeps vendors apart" with scenarios {
  set_time_limit(5m)
  access_test.run(with_server, set_up_customer, [
    // Every vendor sees the same models.
    :shared_reply("GET /models"),
    :shared("GET /models/*"),
    // The staff may publish the draft, which makes its files public. scenes/members.tests
    // covers a draft's.
    :outlives_removal("GET /releases/:id/files/:package"),
  ])
}

// The search replays parts of the set-up, so this one passes through every state of a release.
fn set_up_busy_customer(name: Str) -> Customer {
  customer = set_up_customer(name)
  (vendor, eve) = (customer.people[0], customer.staff[0])
  path = draft(vendor, "bolt", [package("codec", "1", "SND"), package("panel", "1", "")])
  expect publish(eve, path, ["accept_unintended"]).status() == 200
  expect withdraw(eve, path).status() == 200
  expect publish(eve, path, ["accept_unintended"]).status() == 200
  update = draft(vendor, "bolt", [package("codec", "2", "SND")], [path])
  expect publish(eve, update, ["accept_unintended"]).status() == 200
  _ = served("aero")
  customer
}

// This fails if a request breaks a rule in change_rules.stet, causes a panic or gets a 500.
test "no sequence of requests breaks a rule" (seed: request_search.Seed) with scenarios {
  set_time_limit(5m)
  request_search.run(with_server, seed, set_up_busy_customer)
}

test "no other vendor or guest can tell that Ann has a draft" with scenarios {
  set_time_limit(5m)
  two_worlds.run(with_server, worlds => {
    (ann, bo) = (set_up_customer("ann").people[0], set_up_customer("bo").people[0])
    secret = worlds.secretly(
      owner: ann,
      outsiders: [bo, anonymous()],
      () => ann.get(draft(ann, "aero", [package("secret", "9", "AMP&AERO")])),
    )

    expect bo.delete("/models/aero").status() == 403
    expect withdraw(bo, path_of(secret)).status() == 403
    expect withdraw(anonymous(), path_of(secret)).status() == 401
  })
}
