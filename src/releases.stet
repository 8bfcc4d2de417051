// The routes by which vendors draft releases.
import json { Json }
import server/http { Created, Reply, Request, Response }
import server/verbs { Verbs }
import ./access { Vendor }
import ./package_files { FileInfo }
import ./paging
import ./release { Manifest, Release }
import ./state { database, State, Status }

pub fn add_routes(edit router: http.Router<Text>) {
  router.read("GET /releases", list)
  router.read("GET /releases/:id", show)
  router.write("DELETE /releases/:id", remove)
  router.with(http.Options { max_body: 4 << 20 }, group => {
    // allow(mass-assignment): a vendor sets every field of a manifest.
    group.write("POST /releases", create)

    // allow(mass-assignment): as above.
    group.write("PUT /releases/:id", revise)
  })
}

pub data ReleaseReply {
  id: Text,
  vendor: Text,
  status: Status,
  replaced_by: Text?,
  manifest: Frozen<Manifest>,
  files: Map<Text, FileInfo>,
}

pub ReleaseReply is Json { writes_null = true }

pub fn reply(state: State, id: Str, release: Release) -> ReleaseReply {
  // A preview's fingerprint is of this, so it has to have the claims and each file's hash.
  claim result.id == id and identical(result.manifest, release.manifest)
  claim every name, file in release.files { result.files.get(name)?.sha256 == file.sha256 }

  ReleaseReply {
    id,
    vendor: release.vendor_name,
    status: state.status(id),
    replaced_by: state.replaced_by.get(id),
    manifest: release.manifest,
    files: package_files.describe(id, release),
  }
}

data ReleaseSummary is Json { id: Text, vendor: Text, status: Status, packages: List<Text> }

fn summary(state: State, id: Str, release: Release) -> ReleaseSummary {
  ReleaseSummary {
    id,
    vendor: release.vendor_name,
    status: state.status(id),
    packages: release.manifest.packages.map(package => "{package.name} {package.version}"),
  }
}

fn list(vendor: Vendor, request: Request, wanted: paging.Wanted) -> paging.Page<ReleaseSummary> {
  database.read(request, state => {
    paging.reply(
      access.releases_page(
        state,
        access.viewer_for(vendor.caller),
        wanted,
        (id, release) => summary(state, id, release),
      )
    )
  })
}

fn show(vendor: Vendor, request: Request, id: Str) -> ReleaseReply {
  database.read(
    request,
    state => reply(state, id, access.release(state, access.viewer_for(vendor.caller), id)),
  )
}

fn create(vendor: Vendor, request: Request, manifest: Manifest) -> Response {
  database.write(request, vendor.caller, (state, tx) => {
    access.check_role(tx, :vendor)
    member = tx.members.get(tx.user_id) else panic("a signed-in caller is a member")
    release = Release {
      vendor_id: tx.user_id,
      vendor_name: member.name,
      manifest: Frozen.of(manifest),
    }

    access.check_replaces(state, release)
    id = tx.new_id()
    state.add_draft(id, release)
    Created(reply(state, id, release)).respond()
  })
}

fn revise(vendor: Vendor, request: Request, id: Str, manifest: Manifest) -> Response {
  database.write(request, vendor.caller, (state, tx) => {
    var release = access.draft(state, access.writer_for(tx), id)
    release.revise(manifest)
    access.check_replaces(state, release)
    state.put_draft(id, release)
    http.json_of(200, reply(state, id, release))
  })
}

fn remove(vendor: Vendor, request: Request, id: Str) -> Response {
  database.write(request, vendor.caller, (state, tx) => {
    _ = access.draft(state, access.writer_for(tx), id)
    state.remove_draft(id)
    http.empty(204)
  })
}
