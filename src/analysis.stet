// Works out what rounding does to a filter, and reuses that while the filter is unchanged.
import json { Json }
import server/cached
import server/http { Request }
import ./cascade { Cascade }
import ./curves { Curves }
import ./deviation { Deviation }
import ./filter { Decibels, Filter }

pub data Analysis is Json {
  cascade: Cascade,
  linear_curves: Curves,
  log_curves: Curves,
  floor_db: F64,
  deviation: Deviation?,          // There's none if the rounded filter doesn't work.
  stage_errors: List<Decibels?>,  // with each stage alone rounded
}

// The cache's key is the whole filter, and the answer depends on nothing else. So an edit needs no
// invalidation, and can't be answered from an earlier version. This isn't a `cached.Source`, since
// that can't hand its work to another thread, and would hold up the core's other requests.
pub fn of(request: Request, filter: Filter) -> Analysis {
  cached.any_answer("analyses", 720h, filter, () => {
    analysis = request.compute(() => analyze(filter))
    Log.line("computed the responses of {analysis.cascade.stages.size} stages")
    analysis
  })
}

pub fn analyze(filter: Filter) -> Analysis uses nothing {
  // Just the stages that work have an error of their own.
  claim result.stage_errors.size == result.cascade.stages.size
  claim every at, it in result.cascade.stages {
    (result.stage_errors[at] is not none) == it.is_working()
  }

  built = cascade.build(filter)
  floor_db = deviation.floor_of(built, filter.depth)
  worst = deviation.of_filter(built, floor_db)
  Analysis {
    linear_curves: curves.for_linear_axis(built),
    log_curves: curves.for_log_axis(built, worst?.frequency),
    floor_db,
    deviation: worst,
    stage_errors: List.filled_by(built.stages.size, at => deviation.of_stage(built, at, floor_db)),
    cascade: built,
  }
}
