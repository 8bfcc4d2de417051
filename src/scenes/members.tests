// Roles, passwords and sessions.
import tasks
import server/scenarios { as_user }
import ../main { with_server }
import ./bodies { aero, bolt, laptop, manifest, package }
import ./replies { choices }
import ./shop { add_member, draft, log_in, open_shop, publish, set_role, sign_up, withdraw }

test "a member sees the models only while they are a vendor" with scenarios {
  with_server(() => {
    (eve, ann) = (log_in("eve"), sign_up("ann"))
    expect eve.put("/models/aero", aero).status() == 201
    expect eve.put("/models/bolt", bolt).status() == 201
    expect ann.get("/models").status() == 403
    expect set_role(ann, "ann", :vendor).status() == 403

    expect set_role(eve, "ann", :vendor).status() == 204
    first = ann.get("/models?limit=1")
    expect first.text_at("items.0.name") == "aero"
    expect ann.get("/models?from={first.text_at("next")}").text_at("items.0.name") == "bolt"
    expect ann.delete("/models/aero").status() == 403
    expect eve.delete("/models/aero").status() == 204
    expect ann.get("/models/aero").status() == 404

    expect set_role(eve, "ann", :pending).status() == 204
    expect ann.get("/models/bolt").status() == 403
  })
}

test "a member who is named by an email address can be given a role, and lose it" with scenarios {
  with_server(() => {
    (eve, ann) = (log_in("eve"), sign_up("ann@vendor.example"))
    expect set_role(eve, "ann@vendor.example", :vendor).status() == 204
    expect ann.get("/models").status() == 200
    expect set_role(eve, "ann@vendor.example", :pending).status() == 204
    expect ann.get("/models").status() == 403
  })
}

test "an engineer remains when two demote each other at once" with scenarios {
  with_server(() => {
    eve = log_in("eve")
    expect set_role(eve, "eve", :vendor).status() == 409
    duel = [(eve, "flo"), (add_member(eve, "flo", :engineer), "eve")]
    statuses = simulate(
      only: [],
      () => tasks.map_index(2, i => set_role(duel[i].0, duel[i].1, :vendor).status()),
    )
    expect statuses.sorted() == [204, 403]
  })
}

test "a new password ends the old sessions" with scenarios {
  with_server(() => {
    eve = log_in("eve")
    reply =
      eve.post("/password", `{"old_password":"eve password","new_password":"a longer secret"}`)
    expect as_user("eve").with_login(reply).get("/models").status() == 200
    expect eve.get("/models").status() == 401
  })
}

test "a vendor who is demoted while they upload gets a draft or a refusal" with scenarios {
  with_server(() => {
    eve = log_in("eve")
    ann = add_member(eve, "ann", :vendor)
    statuses = simulate(only: [], () => tasks.map_index(2, i => {
      if i == 0 {
        set_role(eve, "ann", :pending).status()
      } else {
        ann.post("/releases", manifest("aero", [package("codec", "1", "SND")])).status()
      }
    }))

    drafts = eve.get("/releases").int_at("items.size")
    expect (statuses, drafts) == ([204, 201], 1) or (statuses, drafts) == ([204, 403], 0)
  })
}

test "a vendor loses their draft's files along with their role or their session" with scenarios {
  loses_role = each(true, false)
  with_server(() => {
    (eve, ann) = open_shop()
    file = "{draft(ann, "aero", [package("amp", "1", "AMP")])}/files/amp"
    expect ann.get(file).status() == 200
    ended = if loses_role { set_role(eve, "ann", :pending) } else { ann.post("/logout", "") }
    expect ended.status() == 204 and ann.get(file).status() == 404
  })
}

test "a demoted vendor's release stays live, and what it replaced still comes back" with scenarios {
  with_server(() => {
    (eve, ann) = open_shop([laptop(["a A"])])
    v1 = draft(ann, "aero", [package("codec", "1", "A")])
    expect publish(eve, v1).status() == 200
    v2 = draft(ann, "aero", [package("codec", "2", "A")], [v1])
    expect publish(eve, v2).status() == 200

    expect set_role(eve, "ann", :pending).status() == 204 and choices("aero") == "codec2"
    expect withdraw(eve, v2).status() == 200 and choices("aero") == "codec1"
  })
}
