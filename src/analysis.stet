// Works out what rounding does to a filter, and reuses that while the filter is unchanged.
import json { Json }
import server/cached
import server/http { Request }
import ./cascade { Cascade }
import ./curves { Curves }
import ./filter { Filter }

pub data Analysis is Json { cascade: Cascade, curves: Curves }

// The cache's key is the whole filter, and the answer depends on nothing else. So an edit needs no
// invalidation, and can't be answered from an earlier version. This isn't a `cached.Source`, since
// that can't hand its work to another thread, and would hold up the core's other requests.
pub fn of(request: Request, filter: Filter) -> Analysis {
  cached.any_answer("analyses", 720h, filter, () => {
    analysis = request.compute(() => analyze(filter))
    Log.line("computed the responses of {analysis.cascade.stages.size} stages")
    analysis
  })
}

fn analyze(filter: Filter) -> Analysis uses nothing {
  built = cascade.build(filter)
  Analysis { curves: curves.of(built), cascade: built }
}
