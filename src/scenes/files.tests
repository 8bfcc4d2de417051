// Uploading a package's file, and downloading it.
import tasks
import server/scenarios { Reply, TestClient, anonymous, wait }
import ../main { with_server }
import ./bodies { id_of, laptop, manifest, package, path_of }
import ./replies { is_refused }
import ./shop { add_member, draft, get_downloads, log_in, open_shop, publish, withdraw }

test "a file stays with its package until the version changes" with scenarios {
  with_server(() => {
    eve = log_in("eve")
    (ann, bo) = (add_member(eve, "ann", :vendor), add_member(eve, "bo", :vendor))
    path = path_of(ann.post("/releases", manifest("aero", [package("codec", "1", "SND")])))
    file = "{path}/files/codec"
    expect ann.get(file).status() == 404
    expect ann.put(file, "", :text).status() == 400
    expect ann.put("{path}/files/other", "abc", :text).status() == 404
    expect bo.put(file, "abc", :text).status() == 404
    expect ann.put(file, "abc", :text).status() == 204

    narrowed = ann.put(path, manifest("aero", [package("codec", "1", "SND&AERO")]))
    expect narrowed.text_at("files.codec.url") == file and narrowed.int_at("files.codec.size") == 3
    expect narrowed.text_at("files.codec.sha256")
      == "ba7816bf8f01cfea414140de5dae2223b00361a396177a9cb410ff61f20015ad"
    expect eve.get(file).body == "abc" and bo.get(file).status() == 404

    expect ann.put(path, manifest("aero", [package("codec", "2", "SND&AERO")])).json_at("files")
      == "\{}"
    expect ann.get(file).status() == 404
  })
}

// Uploads a file over ten seconds, does something else halfway through, and returns the reply.
fn upload_slowly(vendor: TestClient, file: Str, body: Str, meanwhile: fn()) -> Reply {
  (reply, _) = tasks.all(
    () => vendor.with_slow_body(10s).put(file, body, :text),
    () => {
      wait(5s)
      meanwhile()
    },
  )

  reply
}

test "a slow upload for one version doesn't replace the next version's file" with scenarios {
  with_server(() => {
    (_, ann) = open_shop()
    path = draft(ann, "aero", [package("codec", "1", "SND")])
    file = "{path}/files/codec"
    late = upload_slowly(ann, file, "version 1", () => {
      expect ann.put(path, manifest("aero", [package("codec", "2", "SND")])).status() == 200
      expect ann.put(file, "version 2", :text).status() == 204
    })

    expect ann.get(file).body == "version 2"
    expect is_refused(late, "stale_upload")
  })
}

test "a repeated upload gets its first answer, even once the release is live" with scenarios {
  with_server(() => {
    (eve, ann) = open_shop()
    path = draft(ann, "aero", [package("amp", "1", "AMP")])
    retrying = ann.with_header("idempotency-key", "k")
    expect retrying.put("{path}/files/amp", "abc", :text).status() == 204
    expect publish(eve, path).status() == 200
    expect retrying.put("{path}/files/amp", "abc", :text).status() == 204
  })
}

type Major = Int where 1 <= it <= 2
type Edit = declare(Major) | drop_package | upload | go_live | withdraw
type Edits = List<Edit> where it.size <= 6

// Each file says what it was sent for, so one that lands anywhere else shows.
test "whatever happens during an upload, a package only has a file sent for its version" (
  edits: Edits,
) with scenarios {
  with_server(() => {
    (eve, ann) = open_shop()
    path = draft(ann, "aero", [package("codec", "1", "SND&AERO")])
    file = "{path}/files/codec"
    expect ann.put(file, "1.0.0.0 first", :text).status() == 204
    late = upload_slowly(ann, file, "1.0.0.0 late", () => {
      for change in edits {
        shown = ann.get(path)
        version = shown.text_at("manifest.packages.0.version")
        _ = match change {
          :declare(major) => ann.put(path, manifest("aero", [package("codec", "{major}", "AMP")]))
          :drop_package => ann.put(path, manifest("aero", [package("panel", "9", "")]))
          :upload => ann.put(file, "{version} quick", :text)
          // A live release has no preview to quote.
          :go_live if shown.text_at("status") == "live" =>
            eve.post("{path}/publish", `{"fingerprint":""}`)
          :go_live => publish(eve, path)
          :withdraw => withdraw(eve, path)
        }
      }
    })

    (now, stored) = (ann.get(path), ann.get(file))
    version = now.text_at("manifest.packages.0.version")
    expect stored.status() == 404 or stored.body.starts_with(version)

    // It is kept just when it is acknowledged, and refused only if it has no place.
    expect (late.status() == 204) == (stored.body == "1.0.0.0 late")
    expect (late.status() == 204) == (version == "1.0.0.0" and now.text_at("status") == "draft")
  })
}

fn saved_name(file: Reply) -> Text {
  file.header("content-disposition").split('"').get(1) else panic("a file has a name")
}

test "two vendors' packages of one name and version are sent under different names" with scenarios {
  with_server(() => {
    (eve, ann) = open_shop([laptop(["a A", "b B"])])
    for (vendor, identifier) in [(ann, "A"), (add_member(eve, "bo", :vendor), "B")] {
      path = draft(vendor, "aero", [package("driver", "1", identifier)])
      expect vendor.put("{path}/files/driver", vendor.name, :text).status() == 204
      expect publish(eve, path).status() == 200
      file = anonymous().get("{path}/files/driver")
      expect saved_name(file) == "driver-1.0.0.0-{id_of(path)}.bin" and file.body == vendor.name
    }
  })
}

// A name that was cut short would lose the id at its end.
test "a laptop's files can all be saved in one folder" with scenarios {
  name = each("p", "p-1.0.0.0", "p".repeat(64))
  version = each("1.0.0.0", "4294967295.4294967295.4294967295.4294967295")
  with_server(() => {
    (eve, ann) = open_shop()
    for identifier in ["SND&AERO", "AMP"] {
      set = [package(name, version, identifier), package("panel", version, "")]
      expect publish(eve, draft(ann, "aero", set)).status() == 200
    }

    listed = get_downloads("aero")
    var folder = Set<Text>()
    for at in 0..4 {
      saved = saved_name(anonymous().get(listed.text_at("packages.{at}.file.url")))
      parts = ["package", "version", "release"].map(part => listed.text_at("packages.{at}.{part}"))
      expect saved == parts.join("-") + ".bin"
      folder.add(saved)
    }

    expect folder.size == listed.int_at("packages.size")
  })
}

test "a download is resumed only with the file's own tag in If-Range" with scenarios {
  with_server(() => {
    (eve, ann) = open_shop()
    path = draft(ann, "aero", [package("amp", "1", "AMP")])
    file = "{path}/files/amp"
    expect ann.put(file, "0123456789", :text).status() == 204 and publish(eve, path).status() == 200

    resuming = anonymous().with_header("range", "bytes=4-")
    rest = resuming.with_header("if-range", anonymous().get(file).header("etag")).get(file)
    expect rest.status() == 206 and rest.body == "456789"
    for whole in [resuming.get(file), resuming.with_header("if-range", `"other"`).get(file)] {
      expect whole.status() == 200 and whole.body == "0123456789"
    }
  })
}
