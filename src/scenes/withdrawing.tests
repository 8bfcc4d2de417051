// Withdrawing a release, and rolling back an update.
import tasks
import server/scenarios { anonymous, kill, start }
import ../main { with_server }
import ./bodies { aero, gfx_and_snd, ids_of, laptop, manifest, package }
import ./replies { changes, choices, choices_in, has_status, is_refused, served }
import ./shop {
  add_member, approval, draft, get_downloads, open_shop, prepare_update, publish, replacing, Update,
  withdraw,
}

test "a withdrawal brings back what was replaced, with its old place in a tie" with scenarios {
  with_server(() => {
    Update { eve, ann, v1, v2 } = prepare_update()
    rival = draft(add_member(eve, "bob", :vendor), "aero", [package("rival", "1", "SND")])
    expect publish(eve, rival).status() == 200 and publish(eve, v2).status() == 200

    kill()
    start([])
    expect withdraw(ann, v1).status() == 403 and withdraw(ann, v2).status() == 403
    expect has_status(withdraw(eve, v2), "draft") and has_status(ann.get(v1), "live")
    expect choices("aero") == "gfx1 snd1" and choices("bolt") == "-"
    expect ann.get(v2).json_at("manifest.replaces") == ids_of([v1])
    expect publish(eve, v2).status() == 200 and has_status(ann.get(v1), "replaced", v2)
  })
}

fn all_downloads() -> List<Text> { ["aero", "bolt"].map(model => get_downloads(model).body) }

test "a replaced release that is withdrawn never comes back" with scenarios {
  with_server(() => {
    Update { eve, ann, v1, v2 } = prepare_update()
    at_start = all_downloads()
    expect publish(eve, v2).status() == 200
    v3 = draft(ann, "aero bolt", gfx_and_snd(3), [v2])
    expect publish(eve, v3).status() == 200 and withdraw(eve, v3).status() == 200
    expect has_status(ann.get(v2), "live") and has_status(ann.get(v1), "replaced", v2)

    expect publish(eve, v3).status() == 200
    with_v3 = all_downloads()
    expect has_status(withdraw(eve, v2), "draft") and all_downloads() == with_v3
    expect anonymous().get("{v2}/files/gfx").status() == 404
    expect has_status(ann.get(v1), "replaced", v3)

    expect withdraw(eve, v3).status() == 200
    expect has_status(ann.get(v1), "live") and all_downloads() == at_start
    expect is_refused(ann.get("{v3}/preview"), "cannot_replace") and ann.delete(v3).status() == 204
  })
}

test "an approval doesn't outlive a rollback, though another draft's does" with scenarios {
  with_server(() => {
    (eve, _) = open_shop([laptop(["audio A", "wifi W"])])
    v1 = draft(eve, "aero", [package("codec", "1", "A")])
    expect publish(eve, v1).status() == 200
    radio = draft(eve, "aero", [package("radio", "1", "W")])
    for_radio = approval(eve, radio)

    v2 = draft(eve, "aero", [package("codec", "2", "A")], [v1])
    (retrying, first) = (eve.with_header("idempotency-key", "k"), approval(eve, v2))
    published = retrying.post("{v2}/publish", first)
    expect published.status() == 200 and withdraw(eve, v2).status() == 200
    expect retrying.post("{v2}/publish", first).body == published.body
    expect choices("aero") == "codec1 -"

    expect is_refused(eve.post("{v2}/publish", first), "stale_preview")
    expect eve.put(v2, eve.get(v2).json_at("manifest")).status() == 200
    expect is_refused(eve.post("{v2}/publish", first), "stale_preview")
    kill()
    start([])
    expect is_refused(eve.post("{v2}/publish", first), "stale_preview")
    expect eve.post("{radio}/publish", for_radio).status() == 200

    // It goes live again, and this time is withdrawn while it's replaced.
    expect changes(eve.get("{v2}/preview")) == ["aero/audio codec1 codec2"]
    second = approval(eve, v2)
    expect eve.post("{v2}/publish", second).status() == 200
    v3 = draft(eve, "aero", [package("codec", "3", "A")], [v2])
    expect publish(eve, v3).status() == 200 and withdraw(eve, v2).status() == 200
    expect is_refused(eve.post("{v2}/publish", second), "cannot_replace")
    expect withdraw(eve, v3).status() == 200 and choices("aero") == "codec1 radio1"
    for body in [first, second] {
      expect is_refused(eve.post("{v2}/publish", body), "stale_preview")
    }

    expect publish(eve, v2).status() == 200
  })
}

type Detour = same_manifest | edit_and_undo | same_file | same_model | restart
data Rollback { is_replaced: Bool, detours: List<Detour> }

test "however a release comes back to where it was, only a new preview publishes it" (
  rollbacks: List<Rollback>,
) with scenarios {
  set_time_limit(2m)
  with_server(() => {
    (eve, ann) = open_shop()
    packages = [package("amp", "1", "AMP")]
    path = draft(ann, "aero", packages)
    var used = List<Text>()
    for rollback in rollbacks.first_items(3) {
      fresh = approval(eve, path)
      expect eve.post("{path}/publish", fresh).status() == 200
      used.push(fresh)
      if rollback.is_replaced {
        update = draft(ann, "aero", [package("amp", "2", "AMP")], [path])
        expect publish(eve, update).status() == 200
        expect withdraw(eve, path).status() == 200 and withdraw(eve, update).status() == 200
      } else {
        expect withdraw(eve, path).status() == 200
      }

      for detour in rollback.detours.first_items(3) {
        match detour {
          :same_manifest => expect ann.put(path, manifest("aero", packages)).status() == 200
          :edit_and_undo => for intended in ["bolt", "aero"] {
            expect eve.put(path, manifest(intended, packages)).status() == 200
          }
          :same_file => expect ann.put("{path}/files/amp", "amp for aero", :text).status() == 204
          :same_model => expect eve.put("/models/aero", aero).status() == 200
          :restart => {
            kill()
            start([])
          }
        }
      }

      for body in used {
        expect is_refused(eve.post("{path}/publish", body), "stale_preview")
      }

      expect served("aero") == ""
    }
  })
}

test "whatever fails, no download sees an update or its rollback half done" with scenarios {
  rolls_back = each(false, true)
  with_server(() => {
    Update { eve, ann, v1, v2 } = prepare_update()
    patch = draft(ann, "aero", [package("patch", "1", "SND&AERO")])
    expect publish(eve, patch, ["accept_split_sets"]).status() == 200
    expect ann.put(v2, replacing([v1, patch])).status() == 200
    body = approval(eve, v2)
    if rolls_back { expect eve.post("{v2}/publish", body).status() == 200 }

    (route, sent, was, wanted) = if rolls_back {
      ("{v2}/withdraw", "", "gfx2 snd2", "gfx1 patch1")
    } else {
      ("{v2}/publish", body, "gfx1 patch1", "gfx2 snd2")
    }

    retrying = eve.with_header("idempotency-key", "k")
    (reply, seen) =
      simulate(() => tasks.all(() => retrying.post(route, sent), () => get_downloads("aero")))

    if seen.end is :status(200) { expect choices_in(seen) == was or choices_in(seen) == wanted }
    expect choices("aero") == wanted or (choices("aero") == was and reply.end is not :status(200))
    expect retrying.post(route, sent).status() == 200 and choices("aero") == wanted
  })
}

test "a release that is withdrawn during its replacement's publishing stays a draft"
    with scenarios {
  with_server(() => {
    Update { eve, ann, v1, v2 } = prepare_update()
    body = approval(eve, v2)
    (published, withdrawn) = simulate(
      only: [],
      () => tasks.all(() => eve.post("{v2}/publish", body), () => withdraw(eve, v1)),
    )

    expect withdrawn.status() == 200 and has_status(ann.get(v1), "draft")
    if published.status() == 200 {
      expect withdraw(eve, v2).status() == 200
    } else {
      expect is_refused(published, "cannot_replace")
    }

    expect choices("aero") == "- -"
  })
}

test "editing a withdrawn release changes no download, and no other vendor's preview"
    with scenarios {
  with_server(() => {
    (eve, ann) = open_shop([laptop(["a A", "b B"])])
    bob = add_member(eve, "bob", :vendor)
    codec = draft(ann, "aero", [package("codec", "1", "A")])
    expect publish(eve, codec).status() == 200 and withdraw(eve, codec).status() == 200
    radio = draft(bob, "aero", [package("radio", "1", "B")])
    seen = bob.get("{radio}/preview")
    expect seen.json_at("outranked_by") == "[]"

    expect ann.put(codec, manifest("aero", [package("codec", "1", "A B")])).status() == 200
    for _ in 0..2 {
      expect served("aero") == "" and bob.get("{radio}/preview").body == seen.body
      kill()
      start([])
    }

    expect ann.delete(codec).status() == 204 and withdraw(eve, codec).status() == 404
  })
}
