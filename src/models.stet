// The routes by which engineers register models.
import error
import server/http { Request, Response }
import server/verbs { Verbs }
import ./access { Engineer }
import ./hardware { Model }
import ./names { Name }
import ./state { database }

pub fn add_routes(edit router: http.Router<Text>) {
  router.read("GET /models/:model", show)
  router.with(
    http.Options { max_body: 4 << 20 },
    // allow(mass-assignment): an engineer sets every field of a model.
    group => group.write("PUT /models/:model", register),
  )
}

fn show(_: Engineer, model: Name) -> Model { error.found(database.state().models.get(model)) }

fn register(caller: Engineer, request: Request, model: Name, hardware: Model) -> Response {
  database.write(request, caller, (state, _) => {
    status: u16 = if state.models.has(model) { 200 } else { 201 }
    state.models.put(model, hardware)
    http.json_of(status, hardware)
  })
}
