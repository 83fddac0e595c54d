// Sets the capacity of the running chillers beside the recorded demand.
import ./capacity { Capacity }
import ./demand { Demand }
import ./plant { Tons }
import ./runs { Ending, Run }
import ./spans { Span }

// The positions of a chiller in the fleet, and of a run among that chiller's.
pub data RunId { chiller: Int, run: Int }

pub data Machine { capacity: Capacity, runs: List<Run> }
  where every run in runs {
    run.span.from <= run.sure.from <= run.sure.until <= run.span.until
  },
    every i in 1..runs.size { runs[i - 1].span.until <= runs[i].span.from }

pub data Fleet { machines: List<Machine> }

pub fn Fleet.run(self, id: RunId) -> read Run { @machines[id.chiller].runs[id.run] }

// The end of a run.
pub data Stop { id: RunId, at: Moment }

// The ends of the runs that ended in one way, in order.
pub fn Fleet.stops(self, ending: Ending) -> List<Stop> {
  claim every chiller, machine in @machines {
    every run, each in machine.runs {
      if each.ending == ending {
        result.has(Stop { id: RunId { chiller, run }, at: each.span.until })
      }
    }
  }

  claim every stop in result { @changes_at(stop.at) }
  claim every i in 1..result.size { result[i - 1].at <= result[i].at }

  var stops = List<Stop>()
  for chiller, machine in @machines {
    for run, each in machine.runs {
      if each.ending == ending {
        stops.push(Stop { id: RunId { chiller, run }, at: each.span.until })
      }
    }
  }

  stops.sorted_by(stop => stop.at)
}

// `:sure` counts the chillers that are known to be cooling, and `:possible` those that may be.
pub type Bound = sure | possible

fn counted_span(run: Run, bound: Bound) -> Span {
  if bound is :sure { run.sure } else { run.span }
}

// Whether a run, or the sure part of one, begins or ends at this moment.
pub spec fn Fleet.changes_at(self, at: Moment) -> Bool {
  any machine in @machines {
    machine.changes_at(:sure, at) or machine.changes_at(:possible, at)
  }
}

spec fn Machine.changes_at(self, bound: Bound, at: Moment) -> Bool {
  any run in @runs {
    counted_span(run, bound).from == at or counted_span(run, bound).until == at
  }
}

pub spec fn Fleet.is_steady(self, span: Span) -> Bool {
  every at: Moment {
    if span.from < at < span.until { not @changes_at(at) }
  }
}

// The capacity of the chillers that are running at one moment, apart from the runs in `left_out`.
pub spec fn Fleet.capacity(self, bound: Bound, left_out: Set<RunId>, at: Moment) -> Int {
  range_list(0, @machines.size)
    .sum(chiller => @machines[chiller].contribution(chiller, bound, left_out, at))
}

spec fn Machine.contribution(
  self,
  chiller: Int,
  bound: Bound,
  left_out: Set<RunId>,
  at: Moment,
) -> Int {
  if not @is_running(chiller, bound, left_out, at) { return 0 }
  match @capacity.recorded(at) {
    some(figure) => figure
    none => if bound is :sure { 0 } else { @capacity.rating }
  }
}

// A chiller is never cover for more than the figure that stands, nor for anything if that is blank.
pub proof fn Machine.covers_within_figure(self, chiller: Int, left_out: Set<RunId>, at: Moment) {
  claim every row, figure in @capacity.figures {
    next = @capacity.figures.get(row + 1)
    if figure.at <= at and not (next is some(later) and later.at <= at) {
      @contribution(chiller, :sure, left_out, at) <= (figure.tons else 0)
    }
  }
}

// The ratings of the same chillers, whatever their figures.
pub spec fn Fleet.rating(self, bound: Bound, left_out: Set<RunId>, at: Moment) -> Int {
  range_list(0, @machines.size)
    .sum(chiller => @machines[chiller].rated_contribution(chiller, bound, left_out, at))
}

spec fn Machine.rated_contribution(
  self,
  chiller: Int,
  bound: Bound,
  left_out: Set<RunId>,
  at: Moment,
) -> Int {
  if @is_running(chiller, bound, left_out, at) { @capacity.rating } else { 0 }
}

spec fn Machine.is_running(
  self,
  chiller: Int,
  bound: Bound,
  left_out: Set<RunId>,
  at: Moment,
) -> Bool {
  any run in 0..@runs.size {
    counted_span(@runs[run], bound).has(at) and not left_out.has(RunId { chiller, run })
  }
}

// Whether there is a reading for this moment, and chillers that are known to be running can meet
// it.
pub spec fn is_met(fleet: Fleet, demand: Demand, left_out: Set<RunId>, at: Moment) -> Bool {
  demand.recorded(at) is some(tons) and tons <= fleet.capacity(:sure, left_out, at)
}

// Leaving out one run makes no difference outside that run.
pub proof fn Fleet.same_capacity(self, a: Set<RunId>, b: Set<RunId>, id: RunId, at: Moment) {
  require 0 <= id.chiller < @machines.size and 0 <= id.run < @machines[id.chiller].runs.size
  require every other: RunId {
    if other != id { a.has(other) == b.has(other) }
  }

  require a.has(id) == b.has(id) or not @run(id).span.has(at)
  claim @capacity(:sure, a, at) == @capacity(:sure, b, at)
}

// The ratings add up to no less without `b` than without `a`, if `a` has each run of `b` that is
// under way.
pub proof fn Fleet.no_less_rated(self, a: Set<RunId>, b: Set<RunId>, at: Moment) {
  require every chiller, machine in @machines {
    every run, each in machine.runs {
      id = RunId { chiller, run }
      if b.has(id) and each.span.has(at) { a.has(id) }
    }
  }

  claim @rating(:sure, a, at) <= @rating(:sure, b, at)
}

// So do the figures.
pub proof fn Fleet.no_less_capacity(self, a: Set<RunId>, b: Set<RunId>, at: Moment) {
  require every chiller, machine in @machines {
    every run, each in machine.runs {
      id = RunId { chiller, run }
      if b.has(id) and each.span.has(at) { a.has(id) }
    }
  }

  claim @capacity(:sure, a, at) <= @capacity(:sure, b, at)
}

// Whether a chiller is running, and a time until which that stays the same.
data Status { is_running: Bool, until: Moment }

fn Machine.status(self, chiller: Int, bound: Bound, left_out: Set<RunId>, span: Span) -> Status {
  require span.from < span.until
  claim span.from < result.until <= span.until
  claim every at: Moment {
    if span.from <= at < result.until {
      @is_running(chiller, bound, left_out, at) == result.is_running
    }
  }

  claim every at: Moment {
    if span.from < at < result.until { not @changes_at(bound, at) }
  }

  run = @runs.partition_point(each => counted_span(each, bound).until <= span.from)
  if run == @runs.size { return Status { is_running: false, until: span.until } }
  counted = counted_span(@runs[run], bound)
  if span.from < counted.from {
    return Status { is_running: false, until: min(counted.from, span.until) }
  }

  is_running = not left_out.has(RunId { chiller, run })
  Status { is_running, until: min(counted.until, span.until) }
}

// A capacity, the rating of the same chillers, and a time until which both stay the same.
data Supply { tons: Int, rated: Int, until: Moment }

fn Machine.supply(self, chiller: Int, bound: Bound, left_out: Set<RunId>, span: Span) -> Supply {
  require span.from < span.until
  claim span.from < result.until <= span.until
  claim every at: Moment {
    if span.from <= at < result.until {
      @contribution(chiller, bound, left_out, at) == result.tons
        and @rated_contribution(chiller, bound, left_out, at) == result.rated
    }
  }

  claim every at: Moment {
    if span.from < at < result.until { not @changes_at(bound, at) }
  }

  status = @status(chiller, bound, left_out, span)
  if not status.is_running { return Supply { tons: 0, rated: 0, until: status.until } }
  figure = @capacity.level(Span { from: span.from, until: status.until })

  // With a blank it covers nothing, but may have delivered its rating.
  if_blank = if bound is :sure { 0 } else { @capacity.rating }
  Supply { tons: figure.tons else if_blank, rated: @capacity.rating, until: figure.until }
}

// Whether a chiller is counted in the capacity at one moment, even if its figure is 0.
pub fn Fleet.counts(self, chiller: Int, bound: Bound, left_out: Set<RunId>, at: Moment) -> Bool {
  claim result == @is_counted(chiller, bound, left_out, at)

  @machines[chiller].status(chiller, bound, left_out, Span { from: at, until: at + 1us }).is_running
}

pub spec fn Fleet.is_counted(
  self,
  chiller: Int,
  bound: Bound,
  left_out: Set<RunId>,
  at: Moment,
) -> Bool {
  machine = @machines.get(chiller) else return false
  machine.is_running(chiller, bound, left_out, at)
}

// The same chillers may be running throughout a steady span.
pub proof fn Fleet.same_count(self, chiller: Int, left_out: Set<RunId>, span: Span, at: Moment) {
  require @is_steady(span) and span.has(at)
  claim @is_counted(chiller, :possible, left_out, at)
    == @is_counted(chiller, :possible, left_out, span.from)
}

// The first chiller in the plant that is known to be running, and whose figure is blank.
pub fn Fleet.first_blank(self, left_out: Set<RunId>, at: Moment) -> Int? {
  for chiller, machine in @machines {
    if @counts(chiller, :sure, left_out, at) and machine.capacity.figure(at) is none {
      return chiller
    }
  }

  none
}

fn Fleet.supply(self, bound: Bound, left_out: Set<RunId>, span: Span) -> Supply {
  require span.from < span.until
  claim span.from < result.until <= span.until
  claim every at: Moment {
    if span.from <= at < result.until {
      @capacity(bound, left_out, at) == result.tons and @rating(bound, left_out, at) == result.rated
    }
  }

  claim every machine in @machines {
    every at: Moment {
      if span.from < at < result.until { not machine.changes_at(bound, at) }
    }
  }

  var total = Supply { tons: 0, rated: 0, until: span.until }
  for chiller, machine in @machines {
    invariant every at: Moment {
      if span.from <= at < total.until {
        total.tons == range_list(0, chiller)
          .sum(each => @machines[each].contribution(each, bound, left_out, at))
      }
    }

    invariant every at: Moment {
      if span.from <= at < total.until {
        total.rated == range_list(0, chiller)
          .sum(each => @machines[each].rated_contribution(each, bound, left_out, at))
      }
    }

    own = machine.supply(chiller, bound, left_out, span)
    total = Supply {
      tons: total.tons + own.tons,
      rated: total.rated + own.rated,
      until: min(total.until, own.until),
    }
  }

  total
}

// A span in which neither the demand nor the capacity changes. `sure_rated` and `possible_rated`
// are the ratings of the chillers in `sure` and `possible`.
pub data Stretch {
  span: Span,
  demand: Tons?,
  sure: Int,
  possible: Int,
  sure_rated: Int,
  possible_rated: Int,
}

pub fn Stretch.is_covered(self) -> Bool { @demand is some(tons) and tons <= @sure }

// Whether the demand is more than all that may be running could meet.
pub fn Stretch.is_short(self) -> Bool { @demand is some(tons) and tons > @possible }

// Whether there is a reading, and the capacity at `bound` could meet it with `extra` tons.
pub fn Stretch.is_within(self, bound: Bound, extra: Int) -> Bool {
  @demand is some(tons) and tons <= extra + if bound is :sure { @sure } else { @possible }
}

pub spec fn Fleet.shows(
  self,
  stretch: Stretch,
  demand: Demand,
  left_out: Set<RunId>,
  at: Moment,
) -> Bool {
  stretch.demand == demand.recorded(at)
    and stretch.sure == @capacity(:sure, left_out, at)
    and stretch.possible == @capacity(:possible, left_out, at)
    and stretch.sure_rated == @rating(:sure, left_out, at)
    and stretch.possible_rated == @rating(:possible, left_out, at)
}

// Cuts `span` into stretches, in order.
pub fn Fleet.stretches(self, span: Span, demand: Demand, left_out: Set<RunId>) -> List<Stretch> {
  claim every at: Moment {
    if span.has(at) {
      any stretch in result { stretch.span.has(at) }
    }
  }

  claim every stretch in result {
    span.from <= stretch.span.from < stretch.span.until <= span.until
  }

  claim every stretch in result {
    every at: Moment {
      if stretch.span.has(at) { @shows(stretch, demand, left_out, at) }
    }
  }

  claim every stretch in result { @is_steady(stretch.span) }

  var stretches = List<Stretch>(), from = span.from
  while from < span.until {
    rest = Span { from, until: span.until }
    sure = @supply(:sure, left_out, rest)
    possible = @supply(:possible, left_out, rest)

    // Demand tends to change more often than capacity does, so the capacity is looked up once for
    // these.
    steady_until = min(sure.until, possible.until)
    while from < steady_until {
      level = demand.level(Span { from, until: steady_until })
      stretches.push(Stretch {
        span: Span { from, until: level.until },
        demand: level.tons,
        sure: sure.tons,
        possible: possible.tons,
        sure_rated: sure.rated,
        possible_rated: possible.rated,
      })

      from = level.until
    }
  }

  stretches
}
