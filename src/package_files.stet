// The routes that store and send each package's file. The server never looks inside one.
import error
import json { Json }
import server/attachments
import server/http { Request }
import server/rules
import server/verbs { Verbs }
import ./access { Vendor }
import ./names { Name }
import ./release { Release }
import ./state { database, State }

const max_file_bytes = 2 << 30

pub fn add_routes(edit router: http.Router<Text>) {
  router.stream("GET /releases/:id/files/:package", download)
  router.with(http.Options { max_body: max_file_bytes, stream_body: true }, group => {
    group.write_stream("PUT /releases/:id/files/:package", upload)
  })
}

pub data FileInfo is Json { url: Text, size: Int, sha256: Text }

pub fn FileInfo.new(id: Str, package: Str, file: attachments.File) -> FileInfo {
  FileInfo { url: "/releases/{id}/files/{package}", size: file.blob.size, sha256: file.sha256 }
}

// The files that have been uploaded so far, by package name.
pub fn describe(id: Str, release: Release) -> Map<Text, FileInfo> {
  Map.of_pairs(release.files.map((name, file) => (copy name, FileInfo(id, name, file))))
}

fn upload(vendor: Vendor, edit out: http.Stream, request: Request, id: Str, package: Name) {
  // The draft may be edited while the file is on its way. This refuses nothing itself, since
  // `receive` first has to answer a request that repeats an idempotency key.
  sent_for = database.read(request, state => {
    state.releases.read(id, release => release.manifest.package(package)?.version) else none
  })

  attachments.receive(
    request,
    rules.caller(vendor.caller),
    database.upload_folder(),
    max_file_bytes,
    edit out,
    database,
    (state, tx) => release_with(package, state, access.writer_for(tx), id).vendor_id,
    (state, tx, file) => {
      if file.blob.size == 0 {
        fail error.bad_request("The file is empty.", code: "empty_file")
      }

      var release = release_with(package, state, access.writer_for(tx), id)
      if release.manifest.package(package)?.version != sent_for {
        fail error.conflict("The version changed during the upload.", code: "stale_upload")
      }

      release.files[package] = file
      state.put_draft(id, release)
      http.empty(204)
    },
  )
}

fn release_with(package: Name, state: State, viewer: access.Viewer, id: Str) -> Release {
  release = access.draft(state, viewer, id)
  if release.manifest.package(package) is none { fail error.not_found() }
  release
}

fn download(
  visitor: http.IfSignedIn<Text>,
  edit out: http.Stream,
  request: Request,
  id: Str,
  package: Name,
) {
  (file, version) = database.read(request, state => {
    release = access.downloadable(state, visitor, id)
    (
      error.found(release.files.get(package)),
      error.found(release.manifest.package(package)).version,
    )
  })

  name = "{package}-{version}-{id}.bin"
  attachments.send(
    request,
    database.upload_folder(),
    file,
    "application/octet-stream",
    name,
    edit out,
  )
}
