// The routes by which engineers register models.
import error
import json { Json }
import server/http { Request, Response }
import server/verbs { Verbs }
import ./access { Engineer, Vendor }
import ./hardware { Model }
import ./names { Name }
import ./paging
import ./state { database }

pub fn add_routes(edit router: http.Router<Text>) {
  router.read("GET /models", list)
  router.write("DELETE /models/:model", remove)
  router.read("GET /models/:model", show)
  router.with(
    http.Options { max_body: 4 << 20 },
    // allow(mass-assignment): an engineer sets every field of a model.
    group => group.write("PUT /models/:model", register),
  )
}

data ModelSummary is Json { name: Text, systems: List<Name> }

fn list(_: Vendor, request: Request, wanted: paging.Wanted) -> paging.Page<ModelSummary> {
  database.read(request, state => {
    paging.reply(state.models.all().page(wanted.from, wanted.limit, (name, model) => ModelSummary {
      name,
      systems: model.systems,
    }))
  })
}

fn show(_: Vendor, model: Name) -> Model { error.found(database.state().models.get(model)) }

fn register(caller: Engineer, request: Request, model: Name, hardware: Model) -> Response {
  database.write(request, caller, (state, tx) => {
    access.check_role(tx, :engineer)
    status: u16 = if state.models.has(model) { 200 } else { 201 }
    state.put_model(model, hardware)
    http.json_of(status, hardware)
  })
}

fn remove(caller: Engineer, request: Request, model: Name) -> Response {
  database.write(request, caller, (state, tx) => {
    access.check_role(tx, :engineer)
    if not state.models.has(model) { fail error.not_found() }
    state.remove_model(model)
    http.empty(204)
  })
}
