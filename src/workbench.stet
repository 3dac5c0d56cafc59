// The routes that show what rounding does to a design.
import error
import server/http { Anyone, Request, Response }
import server/verbs { Verbs }
import ./cascade { Cascade }
import ./filter { Filter }
import ./layout
import ./report
import ./state

pub fn add_routes(edit router: http.Router<()>) {
  router.read("GET /designs/:id", show_design)
  router.read("GET /designs/:id/stages/:number", show_stage)
}

fn show_design(_: Anyone, request: Request, id: Str) -> Response {
  design = state.find(request, id)
  layout.respond(
    200,
    design.name,
    report.overview(id, design.filter, analyze(request, design.filter)),
  )
}

fn show_stage(_: Anyone, request: Request, id: Str, number: Int) -> Response {
  design = state.find(request, id)
  built = analyze(request, design.filter)
  if not (1 <= number <= built.stages.size) { fail error.not_found() }
  title = "{design.name}: stage {number} of {built.stages.size}"
  layout.respond(200, title, report.stage_page(id, design.filter, built, number - 1))
}

fn analyze(request: Request, filter: Filter) -> Cascade {
  request.compute(() => cascade.build(filter))
}
