// The routes that show what rounding does to a design.
import error
import time
import server/http { Anyone, Request, Response }
import server/sheets
import server/verbs { Verbs }
import ./analysis
import ./firmware
import ./layout
import ./report/overview
import ./report/stage_page
import ./report/word_length_page
import ./state
import ./word_lengths

pub fn add_routes(edit router: http.Router<()>) {
  // The longest design's first view takes 0.3 to 0.8 s, which is over the usual limit.
  router.with(http.Options { cpu: 5s }, group => {
    group.read("GET /designs/:id", show_design)
    group.read("GET /designs/:id/stages/:number", show_stage)
    group.read("GET /designs/:id/coefficients.csv", download)
  })

  // The longest design's table takes about 8 s, or more while it shares the machine with others.
  router.with(http.Options { cpu: 60s, time_limit: 120s }, group => {
    group.read("GET /designs/:id/word-lengths", show_word_lengths)
  })
}

fn show_design(_: Anyone, request: Request, id: Str) -> Response {
  design = state.find(request, id)
  layout.respond(
    200,
    design.name,
    overview.html(id, design.filter, analysis.of(request, design.filter)),
  )
}

fn show_stage(_: Anyone, request: Request, id: Str, number: Int) -> Response {
  design = state.find(request, id)
  found = analysis.of(request, design.filter)
  count = found.cascade.stages.size
  if not (1 <= number <= count) { fail error.not_found() }
  title = "{design.name}: stage {number} of {count}"
  layout.respond(200, title, stage_page.html(id, design.filter, found, number - 1))
}

fn show_word_lengths(_: Anyone, request: Request, id: Str) -> Response {
  design = state.find(request, id)
  trials = word_lengths.of(request, design.filter)
  layout.respond(
    200,
    "{design.name}: word lengths",
    word_length_page.html(id, design.filter, trials),
  )
}

fn download(_: Anyone, request: Request, id: Str) -> Response {
  // Whatever the date, only a design that was found and has a sheet gets 304.
  claim if succeeds {
    state.find(_, id) returned _ and firmware.sheet returned some(_)
  }

  // It gets 304 just when it has a date, and the request's is at or after that.
  claim if succeeds {
    last state.find returned found
      and last modified_since returned asked
      and (result.status == 304)
        == (found.date is some(date) and asked is some(since) and since >= date)
  }

  design = state.find(request, id)
  sheet = firmware.sheet(analysis.of(request, design.filter), design.filter)
    else fail error.conflict("Rounding leaves a stage unstable or silent, so there's no download.")

  response = if modified_since(request) is some(since) and design.is_unchanged_since(since) {
    http.empty(304).header("cache-control", "private, no-store")  // as the whole download has
  } else {
    sheets.download("coefficients.csv", sheet)
  }

  date = design.date else return response
  response.header("last-modified", time.format_http(date))
}

// Reads just this header, since `check_preconditions` would answer `If-None-Match: *` with 304 too.
// One that's sent twice isn't a date.
fn modified_since(request: Request) -> Moment? {
  given = request.header_bytes("if-modified-since") catch error.Error { status: 400, .. } { none }
  time.parse_http(try given, Clock.now())
}
