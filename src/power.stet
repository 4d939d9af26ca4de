// Where and when power has been reported. Power at a place shows that every device above it worked
// at that moment.
import ./network { Id, Network }

pub data PowerReport { place: Id, at: Moment }

// For each place, `freshest` has the latest report from there or from below it. For each device
// with customers on it, `times` has the times of all those reports, in order.
pub type Power {
  pub readonly grid: Frozen<Network>,
  pub readonly reports: Set<PowerReport>,
  freshest: List<PowerReport?>,
  times: Map<Id, List<Moment>>,
}
  claim @freshest.size == @grid.size()
  claim every report in @reports {
    every device, known in @freshest {
      if @grid.feeds(device, report.place) { is_as_fresh(known, report) }
    }
  }
  claim every device, known in @freshest {
    if known is some(report) { @reports.has(report) and @grid.feeds(device, report.place) }
  }
  claim every _, times in @times { times.is_sorted() }
  claim every branch, times in @times {
    every at: Moment {
      times.has(at)
        == any report in @reports { @grid.feeds(branch, report.place) and report.at == at }
    }
  }
  claim every report in @reports { report.place < @grid.size() }

fn is_as_fresh(known: PowerReport?, report: PowerReport) -> Bool {
  known is some(other) and other.at >= report.at
}

pub fn Power.new(take grid: Network) -> Power {
  claim result.reports.is_empty()

  freshest = List<PowerReport?>.filled(grid.size(), none)
  var times = Map<Id, List<Moment>>()
  for id, place in grid.places {
    if place.kind is :customer { times[grid.branch_of(id)] = [] }
  }

  Power { grid: Frozen.of(grid), reports: Set(), freshest, times }
}

pub fn Power.record(edit self, report: PowerReport) {
  require report.place < @grid.size()
  claim identical(@grid, old @grid)
  claim every other: PowerReport {
    @reports.has(other) == (other == report or (old @reports).has(other))
  }

  if @reports.add(report) { list_above(@grid, edit @times, report) }
  pass_up(@grid, edit @freshest, report)
}

fn list_above(grid: Network, edit times: Map<Id, List<Moment>>, report: PowerReport) {
  proved require report.place < grid.size() and every _, listed in times { listed.is_sorted() }
  claim every branch, listed in times {
    (old times).get(branch) is some(before) and listed.is_sorted() and every at: Moment {
      listed.has(at) == (before.has(at) or at == report.at and grid.feeds(branch, report.place))
    }
  }

  var next: Id? = report.place
  while next is some(place) {
    invariant every branch, listed in times {
      is_to_come = next is some(above) and grid.feeds(branch, above)
      is_fed = grid.feeds(branch, report.place)
      (is_fed or not is_to_come)
        and (old times).get(branch) is some(before)
        and listed.is_sorted()
        and every at: Moment {
          listed.has(at) == (before.has(at) or at == report.at and is_fed and not is_to_come)
        }
    }

    if edit times.get(place) is some(listed) { add_in_order(edit listed, report.at) }
    next = grid.places[place].parent
  }
}

fn add_in_order(edit times: List<Moment>, added: Moment) {
  proved require times.is_sorted()
  claim times.is_sorted()
  claim every at: Moment { times.has(at) == (at == added or (old times).has(at)) }

  position = times.partition_point(at => at < added)
  if times.get(position) != added { times.insert(position, added) }
}

fn pass_up(grid: Network, edit freshest: [PowerReport?], report: PowerReport) {
  proved require report.place < freshest.size == grid.size()
  claim every device, known in freshest {
    is_news = grid.feeds(device, report.place) and not is_as_fresh((old freshest)[device], report)
    known == if is_news { report } else { (old freshest)[device] }
  }

  var next: Id? = report.place
  while next is some(place) {
    invariant every device, known in freshest {
      is_to_come = next is some(at) and grid.feeds(device, at)
      is_fed = grid.feeds(device, report.place)
      is_news = is_fed and not is_to_come and not is_as_fresh((old freshest)[device], report)
      (is_fed or not is_to_come) and known == if is_news { report } else { (old freshest)[device] }
    }

    if not is_as_fresh(freshest[place], report) { freshest[place] = report }
    next = grid.places[place].parent
  }
}

pub fn Power.forget(edit self, report: PowerReport) {
  claim identical(@grid, old @grid)
  claim every other: PowerReport {
    @reports.has(other) == (other != report and (old @reports).has(other))
  }

  if not @reports.swap_remove(report) { return }
  for device, edit known in @freshest {
    if known == report { known = freshest_below(@grid, @reports, device) }
  }

  unlist_above(@grid, edit @times, report, @reports.filter(other => other.at == report.at))
}

// A branch keeps the report's time if one of `others`, from the same instant, is below it too.
fn unlist_above(
  grid: Network,
  edit times: Map<Id, List<Moment>>,
  report: PowerReport,
  others: Set<PowerReport>,
) {
  proved require report.place < grid.size() and every other in others { other.place < grid.size() }
  proved require every _, listed in times { listed.is_sorted() }
  claim every branch, listed in times {
    is_gone = grid.feeds(branch, report.place)
      and not any other in others { grid.feeds(branch, other.place) }
    (old times).get(branch) is some(before) and listed.is_sorted() and every at: Moment {
      listed.has(at) == (before.has(at) and not (at == report.at and is_gone))
    }
  }

  for branch, edit listed in times {
    if grid.covers(branch, report.place) and freshest_below(grid, others, branch) is none {
      remove_in_order(edit listed, report.at)
    }
  }
}

fn remove_in_order(edit times: List<Moment>, removed: Moment) {
  proved require times.is_sorted()
  claim times.is_sorted()
  claim every at: Moment { times.has(at) == (at != removed and (old times).has(at)) }

  times.retain(at => at != removed)
}

fn freshest_below(grid: Network, reports: Set<PowerReport>, device: Id) -> PowerReport? {
  proved require device < grid.size() and every report in reports { report.place < grid.size() }
  claim if result is some(report) { reports.has(report) and grid.feeds(device, report.place) }
  claim every report in reports {
    if grid.feeds(device, report.place) { is_as_fresh(result, report) }
  }

  var freshest: PowerReport? = none
  for report in reports {
    if grid.covers(device, report.place) and not is_as_fresh(freshest, report) { freshest = report }
  }

  freshest
}

// Whether power was reported at or below `device` later than `time`.
pub fn Power.is_seen_after(self, device: Id, time: Moment) -> Bool {
  claim result == any report in @reports { @grid.feeds(device, report.place) and report.at > time }

  @freshest[device] is some(report) and report.at > time
}

// The same, but a report from that very instant counts.
pub fn Power.is_seen_since(self, device: Id, time: Moment) -> Bool {
  claim result == @has_reported(device, time)

  @freshest[device] is some(report) and report.at >= time
}

// The same for a device with customers on it, but only until `end`, if there is one. A report from
// that instant is too late.
pub fn Power.is_seen_between(self, branch: Id, start: Moment, end: Moment?) -> Bool {
  claim result == @has_reported_between(branch, start, end)

  limit = end else return @is_seen_since(branch, start)
  times = @times[branch]
  times.get(times.partition_point(at => at < start)) is some(first) and first < limit
}

// Returns the reports from at or below `device` that are later than `time`.
pub fn Power.reports_after(self, device: Id, time: Moment) -> Set<PowerReport> {
  require device < @grid.size()
  claim every report: PowerReport {
    result.has(report)
      == (@reports.has(report) and @grid.feeds(device, report.place) and report.at > time)
  }

  @reports.filter(report => report.at > time and @grid.covers(device, report.place))
}

// Returns the nearest device above `device` that has reported power later than `time`.
pub fn Power.nearest_seen_above(self, device: Id, time: Moment) -> Id? {
  require device < @grid.size()
  claim if result is some(found) {
    found != device and @grid.feeds(found, device) and @has_reported_after(found, time)
  }

  claim every other: Id {
    if other != device and @grid.feeds(other, device) and @has_reported_after(other, time) {
      result is some(found) and @grid.feeds(other, found)
    }
  }

  var next = @grid.places[device].parent
  while next is some(above) {
    invariant if next is some(place) { place < device < @grid.places[place].end }
    invariant every other: Id {
      if other != device and @grid.feeds(other, device) and @has_reported_after(other, time) {
        next is some(place) and @grid.feeds(other, place)
      }
    }

    proof network.range_is_fed(@grid, above, device)
    if @is_seen_after(above, time) { return above }
    next = @grid.places[above].parent
  }

  none
}

// Returns the last moment before `time` at which `device` is known to have worked.
pub fn Power.last_seen_before(self, device: Id, time: Moment) -> Moment? {
  require device < @grid.size()
  claim @is_last_seen_before(device, time, result)

  @reports
    .filter_map(report => if report.at < time and @grid.covers(device, report.place) {
      report.at
    } else {
      none
    })
    .max()
}

pub spec fn Power.is_last_seen_before(self, device: Int, time: Moment, last: Moment?) -> Bool {
  (every report in @reports {
    if @grid.feeds(device, report.place) and report.at < time {
      last is some(at) and report.at <= at
    }
  })
    and if last is some(at) {
      at < time and any report in @reports { @grid.feeds(device, report.place) and report.at == at }
    }
}

pub spec fn Power.has_reported(self, device: Int, since: Moment) -> Bool {
  any report in @reports { @grid.feeds(device, report.place) and report.at >= since }
}

pub spec fn Power.has_reported_after(self, device: Int, time: Moment) -> Bool {
  any report in @reports { @grid.feeds(device, report.place) and report.at > time }
}

pub spec fn Power.has_reported_between(self, device: Int, start: Moment, end: Moment?) -> Bool {
  any report in @reports {
    @grid.feeds(device, report.place)
      and report.at >= start
      and if end is some(limit) { report.at < limit }
  }
}
