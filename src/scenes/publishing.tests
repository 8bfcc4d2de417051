// Previewing a draft, and approving it.
import tasks
import server/scenarios
import ../main { with_server }
import ./bodies { aero, bolt, id_of, manifest, package }
import ./replies { is_refused, served }
import ./shop { add_member, approval, draft, open_shop, publish, withdraw }

test "a preview shows the other model that an upload would take over" with scenarios {
  with_server(() => {
    (eve, ann) = open_shop()
    path = draft(ann, "aero", [package("codec", "2", "snd")])
    preview = ann.get("{path}/preview")
    expect preview.json_at("unintended_models") == `["bolt"]`
    expect preview.int_at("changes.size") == 2
    expect preview.json_at("changes.1").replace(id_of(path), "ID")
      == `{"model":"bolt","system":"os-11","device":"audio","intended":false,"from":null,"to":{"release":"ID","package":"codec","version":"2.0.0.0","matched":"SND"}}`
    expect add_member(eve, "bo", :vendor).get("{path}/preview").status() == 404
  })
}

test "an engineer has to accept a takeover or a split set" with scenarios {
  with_server(() => {
    (eve, ann) = open_shop()
    set = draft(ann, "aero", [package("codec", "1", "SND"), package("amp", "1", "AMP")])
    expect publish(ann, set, ["accept_unintended"]).status() == 403
    expect is_refused(publish(eve, set, ["accept_split_sets"]), "unintended_changes")
    expect publish(eve, set, ["accept_unintended"]).text_at("status") == "live"

    loud = draft(ann, "aero", [package("loud", "1", "AMP&AERO")])
    expect is_refused(publish(eve, loud, ["accept_unintended"]), "split_sets")
    expect publish(eve, loud, ["accept_split_sets"]).status() == 200
  })
}

test "a set can't go live while one of its files is missing" with scenarios {
  with_server(() => {
    (eve, ann) = open_shop()
    path = draft(ann, "aero", [package("amp", "1", "AMP")])
    expect ann.put(path, manifest("aero", [package("amp", "1", "AMP"), package("panel", "1", "")]))
        .status()
      == 200
    expect is_refused(publish(eve, path), "missing_file")
  })
}

test "a live release is frozen until it is withdrawn" with scenarios {
  with_server(() => {
    (eve, ann) = open_shop()
    path = draft(ann, "aero", [package("amp", "1", "AMP")])
    (retrying, body) = (eve.with_header("idempotency-key", "k"), approval(eve, path))
    for _ in 0..2 { expect retrying.post("{path}/publish", body).status() == 200 }

    for reply in [
      eve.post("{path}/publish", body),
      ann.put(path, manifest("aero", [package("amp", "1", "SND")])),
      ann.put("{path}/files/amp", "swapped", :text),
      ann.delete(path),
    ] {
      expect is_refused(reply, "live")
    }

    expect withdraw(ann, path).status() == 403
    expect withdraw(eve, path).text_at("status") == "draft"
    expect is_refused(withdraw(eve, path), "not_live")
    expect ann.delete(path).status() == 204
  })
}

type Meanwhile = new_file | new_claim | new_target | rival_goes_live | unrelated_model

test "an approval lasts only while the draft and its effects are the same" with scenarios {
  meanwhile = each(Meanwhile.all)
  with_server(() => {
    (eve, ann) = open_shop()
    path = draft(ann, "aero", [package("amp", "2", "AMP")])
    body = approval(eve, path, ["accept_unintended"])
    changed = match meanwhile {
      :new_file => ann.put("{path}/files/amp", "swapped", :text)
      :new_claim => ann.put(path, manifest("aero", [package("amp", "2", "AMP UNUSED")]))
      :new_target => eve.put("/models/cub", aero)
      :rival_goes_live => publish(eve, draft(ann, "aero", [package("rival", "1", "AMP")]))
      :unrelated_model => eve.put("/models/cub", bolt)
    }

    expect changed.status() < 300
    reply = eve.post("{path}/publish", body)
    expect if meanwhile is :unrelated_model {
      reply.status() == 200
    } else {
      is_refused(reply, "stale_preview")
    }
  })
}

test "of two rivals approved at once, only one goes live" with scenarios {
  with_server(() => {
    (eve, ann) = open_shop()
    paths = ["1", "2"].map(version => draft(ann, "aero", [package("amp", version, "AMP")]))
    bodies = paths.map(path => approval(eve, path))
    statuses = simulate(
      only: [],
      () => tasks.map_index(2, i => eve.post("{paths[i]}/publish", bodies[i]).status()),
    )
    expect statuses.sorted() == [200, 409]
  })
}

test "a vendor can't swap a file while its release is being published" with scenarios {
  with_server(() => {
    (eve, ann) = open_shop()
    path = draft(ann, "aero", [package("amp", "1", "AMP")])
    body = approval(eve, path)
    statuses = simulate(only: [], () => tasks.map_index(2, i => {
      if i == 0 {
        eve.post("{path}/publish", body).status()
      } else {
        ann.put("{path}/files/amp", "swapped", :text).status()
      }
    }))

    expect statuses == [200, 409] or statuses == [409, 204]
    expect (eve.get("{path}/files/amp").body == "amp for aero") == (statuses[0] == 200)
  })
}

test "whatever fails, a set goes live whole or not at all, and an acknowledged one stays"
    with scenarios {
  with_server(() => {
    (eve, ann) = open_shop()
    path = draft(ann, "aero", [package("codec", "1", "SND&AERO"), package("amp", "1", "AMP")])
    (retrying, body) = (eve.with_header("idempotency-key", "k"), approval(eve, path))
    reply = simulate(() => retrying.post("{path}/publish", body))
    expect served("aero") == "codec amp" or (served("aero") == "" and reply.end is not :status(200))

    expect retrying.post("{path}/publish", body).status() == 200
    expect served("aero") == "codec amp"
  })
}
