// The routes that preview a release.
import server/http { Request }
import server/verbs { Verbs }
import ./access { Vendor }
import ./preview { Preview }
import ./release { Release }
import ./state { database, State }
import ./takeovers { Trial }

pub fn add_routes(edit router: http.Router<Text>) {
  router.read("GET /releases/:id/preview", show_preview)
}

fn show_preview(vendor: Vendor, request: Request, id: Str) -> Preview {
  database.read(request, state => {
    draft = access.release(state, access.viewer_for(vendor.caller), id)
    preview.build(trial_of(state, id, draft), state.fleet(), draft.manifest.intended())
  })
}

fn trial_of(state: State, id: Str, draft: Release) -> Trial {
  Trial(state.live_offers(), draft.manifest.offers(id))
}
