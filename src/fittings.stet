// Finds the extent that a chart's axis is fitted to: the lowest and the highest values that are
// drawn, or 0 if there are none.
import ./axes { Extent }
import ./divisions { divide }
import ./planner
import ./series { Reading }
import ./stores { Store }
import ./summaries { Summary }
import ./timelines { Timeline }

pub fn of_runs(runs: [Summary], timeline: Timeline) -> Extent {
  var fitting = Fitting { timeline }
  for run in runs { fitting.add(run) }
  fitting.finish()
}

// Makes a plan of its own, and keeps none of its runs.
pub fn of_store(store: Store, timeline: Timeline) -> Extent {
  // The extent doesn't depend on columns or gaps, and a plan without those opens fewer blocks.
  one_column = Timeline { ..timeline, width: 1, max_gap: none }
  var fitting = Fitting { timeline: one_column }
  _ = planner.each_run(store.pyramid, store.file, one_column, run => fitting.add(run))
  fitting.finish()
}

// Finds an extent a run at a time, since there may be too many to keep.
type Fitting {
  timeline: read Timeline,
  extent: Extent? = none,
  runs: ProofOnly<List<Summary>> = proof_only([]),
}
  claim is_union(@extent, @timeline, @runs)

fn Fitting.add(edit self, run: Summary) {
  claim @runs == old @runs + [run] and @timeline == old @timeline

  // Given the runs of some readings, as the planner's are, it has their lowest and highest values.
  claim every readings: List<Reading> {
    if divide(@runs, readings)
        and @timeline.keeps_fill_apart(@runs, readings)
        and every part in @runs { @timeline.fits(part) } {
      is_fitted(@extent, @timeline, readings)
    }
  } by {
    runs_give_the_extent(@extent, @timeline, @runs, readings)
  }

  if not @timeline.is_fill(run.first) {
    own = extent_of_run(run, @timeline)
    @extent = @extent?.union(own) else own
  }

  @runs = proof_only(@runs + [run])
}

fn Fitting.finish(self) -> Extent { @extent else Extent.between(0, 0) }

// A calibration with a negative factor gives the highest count the lowest value.
fn extent_of_run(run: Summary, timeline: Timeline) -> Extent {
  Extent.between(timeline.value_of(run.lowest), timeline.value_of(run.highest))
}

// Whether its ends are the lowest and the highest values of the readings that aren't fill values.
spec fn is_fitted(extent: Extent?, timeline: Timeline, readings: [Reading]) -> Bool {
  Extent { lowest, highest } = extent
    else return every reading in readings { timeline.is_fill(reading) }
  (every reading in readings {
    timeline.is_fill(reading) or lowest <= timeline.value_of(reading) <= highest
  })
    and (any reading in readings {
      not timeline.is_fill(reading) and timeline.value_of(reading) == lowest
    })
    and any reading in readings {
      not timeline.is_fill(reading) and timeline.value_of(reading) == highest
    }
}

spec fn is_union(extent: Extent?, timeline: Timeline, runs: [Summary]) -> Bool {
  Extent { lowest, highest } = extent else return every run in runs { timeline.is_fill(run.first) }
  (every run in runs {
    timeline.is_fill(run.first)
      or (lowest <= extent_of_run(run, timeline).lowest
        and extent_of_run(run, timeline).highest <= highest)
  })
    and (any run in runs {
      not timeline.is_fill(run.first) and extent_of_run(run, timeline).lowest == lowest
    })
    and any run in runs {
      not timeline.is_fill(run.first) and extent_of_run(run, timeline).highest == highest
    }
}

proof fn runs_give_the_extent(
  extent: Extent?,
  timeline: Timeline,
  runs: [Summary],
  readings: [Reading],
) {
  require divide(runs, readings), is_union(extent, timeline, runs)
  require timeline.keeps_fill_apart(runs, readings), every run in runs { timeline.fits(run) }
  claim is_fitted(extent, timeline, readings)

  prove every run in runs { readings.has(run.lowest) and readings.has(run.highest) }
  prove every run in runs {
    every reading in readings {
      if run.spans(reading.time) {
        extent_of_run(run, timeline).lowest
          <= timeline.value_of(reading)
          <= extent_of_run(run, timeline).highest
      }
    }
  } by {
    timelines.extremes_bound_a_run(timeline, run, divisions.within(run, readings))
  }
}
