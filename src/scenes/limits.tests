// The limits on entries and on idempotency keys.
import tasks
import server/scenarios { Reply, TestClient, kill, start, wait }
import ../main { with_server }
import ./bodies { manifest, package, path_of }
import ./replies { is_refused }
import ./shop { add_member, log_in, publish }

// A manifest with this many thousand claims, each beginning with `word`, and then `more` packages.
fn thousands(count: Int, intended: Str = "", word: Str = "A", more: [Text] = []) -> Text {
  claims = List.filled_by(1_000, at => "{word}{at}").join(" ")
  manifest(intended, List.filled_by(count, at => package("p{at}", "1", claims)) + more)
}

fn is_over_limit(reply: Reply) -> Bool {
  is_refused(reply, "conflict") and reply.contains("500,000")
}

test "a vendor's releases hold at most 500,000 entries" with scenarios {
  set_time_limit(2m)
  with_server(() => {
    eve = log_in("eve")
    (ann, bob) = (add_member(eve, "ann", :vendor), add_member(eve, "bob", :vendor))
    body = thousands(8)
    large = List.filled_by(62, _ => path_of(ann.post("/releases", body)))
    for at in 0..8 {
      expect ann.put("{large[0]}/files/p{at}", "abc", :text).status() == 204
    }

    expect publish(eve, large[0]).status() == 200

    expect is_over_limit(ann.post("/releases", thousands(4, "aero")))
    last = ann.post("/releases", thousands(4))
    expect last.status() == 201

    (path, one_more) = (path_of(last), thousands(4, more: [package("x", "1", "X")]))
    expect is_over_limit(ann.put(path, one_more)) and is_over_limit(eve.put(path, one_more))
    expect ann.put(path, thousands(4, word: "B")).status() == 200
    expect bob.post("/releases", body).status() == 201

    kill()
    start([])
    expect is_over_limit(ann.put(path, one_more))
    expect ann.delete(large[1]).status() == 204
    expect ann.put(path, one_more).status() == 200

    // There is room for only one of these.
    raced = tasks.map_index(2, i => if i == 0 {
      ann.post("/releases", thousands(5)).status()
    } else {
      eve.put(path, body).status()
    })

    expect raced == [201, 409] or raced == [409, 200]
  })
}

fn keyed(member: TestClient, key: Int) -> TestClient {
  member.with_header("idempotency-key", "key-{key}")
}

test "a member may use 500 idempotency keys in a day" with scenarios {
  with_server(() => {
    eve = log_in("eve")
    (ann, bob) = (add_member(eve, "ann", :vendor), add_member(eve, "bob", :vendor))
    body = manifest("aero", [package("codec", "1", "SND")])
    replies = List.filled_by(500, at => keyed(ann, at).post("/releases", body))
    expect replies.all(reply => reply.status() == 201)

    kill()
    start([])
    expect keyed(ann, 500).post("/releases", body).status() == 429
    file = "{path_of(replies[0])}/files/codec"
    expect keyed(ann, 500).put(file, "abc", :text).status() == 429

    repeat = keyed(ann, 0).post("/releases", body)
    expect repeat.status() == 201 and repeat.body == replies[0].body
    expect ann.post("/releases", body).status() == 201
    expect keyed(bob, 500).post("/releases", body).status() == 201

    wait(23h)
    expect keyed(ann, 500).post("/releases", body).status() == 429
    wait(1h + 1m)
    expect keyed(ann, 500).post("/releases", body).status() == 201
  })
}

test "a repeat whose first reply was too large to keep is refused, and saves nothing"
    with scenarios {
  with_server(() => {
    ann = add_member(log_in("eve"), "ann", :vendor)
    claims = List.filled_by(1_000, at => "{at}".pad_end(200, '_')).join(" ")
    body = manifest("aero", List.filled_by(8, at => package("p{at}", "1", claims)))
    expect keyed(ann, 0).post("/releases", body).status() == 201
    expect is_refused(keyed(ann, 0).post("/releases", body), "already_done")
    expect ann.get("/releases").int_at("items.size") == 1
  })
}
