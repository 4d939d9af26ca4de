// A plain model of the rules in NOTES.md. It lives through a storm minute by minute, so it never
// has to deal with a late report. It shares only `blame` with the real code, and that has its own
// model.
import random
import ./blame
import ./evidence { Evidence, Report, ReportKind, WithdrawalStatus }
import ./leads { Cause, Lead }
import ./power { Power, PowerReport }
import ./samples { Spot, Tick, minute, village }

pub type Word = repaired | off | on
pub data Message { at: Int, word: Word, place: Spot }

data Caller {
  first: Int,
  latest: Int,
  unrepaired: List<Int> = [],  // The calls that no repair has accounted for yet.
  must_answer: Bool = false,
  waits_for: Spot? = none,
  accounted_by: Branch? = none,  // The first repair that accounts for their latest call.
  is_let_go: Bool = false,
}

// `own_at` is the same as `at`, unless a repair above a wire has taken over from its own.
data Branch { repaired: Spot, at: Int, own_at: Int, is_dark: Bool = false }

type Timeline {
  power: List<Message> = [],
  repairs: List<Message> = [],
  callers: Map<Spot, Caller> = Map(),
  in_doubt: Map<Spot, Branch> = Map(),
}

fn houses_on(branch: Spot) -> List<Spot> {
  Spot.all.filter(place => place.depth() == 4 and branch.is_above(place))
}

fn transformer_of(house: Spot) -> Spot {
  Spot.all.first_where(place => place.depth() == 3 and place.is_above(house))
    else panic("every house has one")
}

fn Timeline.worked_after(self, device: Spot, time: Int) -> Bool {
  @power.any(report => device.is_above(report.place) and report.at > time)
}

// Power in the last 15 minutes may come from the repair itself.
fn Timeline.failed_after(self, device: Spot, time: Int, repaired_at: Int) -> Bool {
  @power.any(report => {
    device.is_above(report.place) and report.at > time and repaired_at - report.at > 15
  })
}

fn Timeline.unexplained(self, house: Spot) -> Int? {
  caller = try @callers.get(house)
  if caller.waits_for is none { caller.latest } else { none }
}

fn Timeline.hear(edit self, message: Message) {
  Message { at, word, place } = message
  match word {
    :repaired => {
      @mark_calls_between_repairs(place, at)
      @repair(place, at)
      @repairs.push(message)
      for repair in sent_in(@repairs, at) { @take_over_wires(repair.place, at) }
    }
    :off => @call(place, at)
    :on => {
      @power.push(message)
      @in_doubt.retain((branch, _) => not branch.is_above(place))
      if @callers.swap_remove(place)?.latest == at { @call(place, at) }
    }
  }
}

fn Timeline.call(edit self, house: Spot, at: Int) {
  if @callers.get(house)?.is_let_go != false { @callers[house] = Caller { first: at, latest: at } }
  edit caller = @callers[house]
  caller.latest = at
  caller.unrepaired.push(at)
  caller.waits_for = none
  caller.accounted_by = none

  // No repair that has taken over their wire accounts for this call.
  if edit @in_doubt.get(house) is some(wire) { wire.at = wire.own_at }
}

fn Timeline.mark_calls_between_repairs(edit self, device: Spot, at: Int) {
  first = @repairs.first_where(other => other.place == device and at - other.at <= 15) else return
  for house, caller in copy @callers {
    if house == device or not device.is_above(house) or caller.latest < first.at { continue }

    // Another repair may have come in between, and their branch may have confirmed it.
    if caller.accounted_by is some(repair) {
      if @worked_after(transformer_of(house), repair.at - 1) { continue }
      if (@in_doubt.get(house)?.own_at else first.at) < repair.at { @in_doubt[house] = repair }
    }

    @callers[house].must_answer = true
  }
}

// All the power that has been heard of so far is earlier than this repair.
fn Timeline.account_for_calls(edit self, house: Spot, device: Spot, at: Int) {
  var caller = @callers.get(house) else return
  for called in copy caller.unrepaired {
    if @failed_after(device, called, at) { continue }
    caller.unrepaired.retain(other => other != called)
    for report in @power {
      if transformer_of(house).is_above(report.place) and (report.at - called).abs() <= 15 {
        caller.must_answer = true
      }
    }
  }

  @callers[house] = caller
}

fn Timeline.repair(edit self, device: Spot, at: Int) {
  var branches = Spot.all.filter(place => {
    device.is_above(place) and place.depth() == max(3, device.depth())
  })

  for house in houses_on(device) {
    @account_for_calls(house, device, at)
    called = @unexplained(house) else continue
    if @failed_after(device, called, at) { continue }
    is_alone = device == house
      or @callers[house].must_answer
      or @failed_after(device, @callers[house].first, at)
    @callers[house].waits_for = if is_alone { house } else { transformer_of(house) }
    @callers[house].accounted_by = Branch { repaired: device, at, own_at: at }
    if is_alone { branches.push(house) }
  }

  for branch in branches {
    if @in_doubt.get(branch)?.own_at == at { continue }
    @in_doubt[branch] = Branch { repaired: device, at, own_at: at }
  }
}

fn Timeline.take_over_wires(edit self, device: Spot, at: Int) {
  for house in houses_on(device) {
    wire = @in_doubt.get(house) else continue
    is_left_out = @callers.get(house) is some(caller)
      and not caller.is_let_go
      and @failed_after(device, caller.latest, at)
    if is_left_out or wire.at == at { continue }
    @in_doubt[house] = Branch { repaired: device, at, own_at: wire.own_at }
  }
}

fn Timeline.end_minute(edit self) {
  for house, edit caller in @callers {
    if caller.waits_for is some(branch) and not @in_doubt.has(branch) and not @in_doubt.has(house) {
      caller.is_let_go = true
    }
  }

  for branch in @in_doubt.keys() {
    still_out = houses_on(branch).count(house => {
      @unexplained(house) is some(at) and @repairs.any(repair => {
        repair.place.is_above(branch)
          and repair.at <= at
          and not @worked_after(branch, repair.at - 1)
      })
    })

    if still_out >= min(2, houses_on(branch).size) { @in_doubt[branch].is_dark = true }
  }
}

// The moments at which the place is taken to have been without power.
fn Timeline.times_out(self, place: Spot) -> List<Moment> {
  var times = List<Moment>()
  if @unexplained(place) is some(at) { times.push(minute(at)) }
  if @in_doubt.get(place) is some(branch) and branch.is_dark { times.push(minute(branch.at) - 1s) }
  for house, caller in @callers {
    awaited = if @in_doubt.has(house) { house } else { caller.waits_for else house }
    if caller.is_let_go or @in_doubt.get(awaited)?.is_dark != true { continue }
    out = if @worked_after(awaited, caller.latest) { house } else { awaited }
    if out == place { times.push(minute(caller.latest)) }
  }

  times
}

fn Timeline.leads(self) -> List<Lead?> {
  var seen = Power.new(grid), dark_since = List<Moment?>.filled(grid.size(), none)
  for report in @power {
    seen.record(PowerReport { place: report.place.index(), at: minute(report.at) })
  }

  for place in Spot.all { dark_since[place.index()] = @times_out(place).min() }

  blamed = blame.blame(seen, dark_since, fault_weight)
  var leads = List<Lead?>.filled(grid.size(), none)
  for place in Spot.all {
    is_caller = @callers.get(place)?.is_let_go == false
    is_branch = @in_doubt.has(place)
    if not is_caller and not is_branch { continue }
    source = if is_branch { place } else { @callers[place].waits_for else place }
    cause = if (blamed[place.index()] else blamed[source.index()]) is some(device) {
      Cause { device }
    } else {
      branch = @in_doubt[source]
      Cause { device: branch.repaired.index(), repaired_at: minute(branch.at) }
    }

    leads[place.index()] = Lead { cause, is_caller, is_branch }
  }

  leads
}

const grid = village()
const fault_weight = 40
const storm_ticks = 12

fn Spot.index(self) -> Size { grid.find(@id()) else panic("it's in the village") }

// Within a minute, repairs come first, from the top down, and then calls.
fn sent_in(messages: [Message], at: Int) -> List<Message> {
  messages
    .filter(message => message.at == at)
    .sorted_by(message => (Int(message.word), message.place.depth()))
}

fn replay(messages: [Message]) -> Timeline {
  var model = Timeline {}
  for now in Set.of(messages.map(message => message.at)).keys().sorted() {
    for message in sent_in(messages, now) { model.hear(message) }
    model.end_minute()
  }

  model
}

// Who would be a caller in some ticket if every message had arrived on time.
pub fn outstanding_callers(messages: [Message]) -> Set<Spot> {
  Set.of(replay(messages).callers
    .filter_map((house, caller) => if caller.is_let_go { none } else { house }))
}

fn Message.report(self) -> Report {
  kind: ReportKind = match @word {
    :repaired => :repair
    :off => :outage
    :on => :power
  }

  Report { kind, place: @place.index(), at: minute(@at) }
}

// The hard cases need several reports about one caller, so most of them are about ana and her
// branch.
fn draw_storm(edit rng: random.Rng, tick: Tick) -> List<Message> {
  List.filled_by(4 + rng.below(12), _ => {
    word = Word.all[rng.below(3)]
    places: List<Spot> = match word {
      :repaired => [:line, :fuse_1, :fuse_1, :tx_1, :tx_1, :tx_4, :ana, :ben, :jun]
      :off => [:ana, :ana, :ana, :ana, :ben, :ben, :dan, :jun]
      :on => [:fuse_1, :tx_1, :ana, :ben, :cora, :cora, :dan, :dan, :gil]
    }

    at = rng.below(storm_ticks) * tick.minutes
    Message { at, word, place: places[rng.below(places.size)] }
  })
}

test "reports that arrive on time are sorted as the model says" (seed: u64) {
  var rng = random.new(seed)
  for _ in 0..40 {
    tick = Tick.draw(edit rng)
    messages = draw_storm(edit rng, tick)
    var known = Evidence.new(grid), model = Timeline {}
    for ticks in 0..storm_ticks {
      for message in sent_in(messages, ticks * tick.minutes) {
        known.record(message.report())
        model.hear(message)
      }

      _ = known.settle()
      model.end_minute()
      expect leads.find(known, fault_weight) == model.leads()

      // Now and then, a branch has stayed silent through all its rounds.
      if rng.below(6) == 0 and rng.choice(model.in_doubt.keys()) is some(branch) {
        known.give_up(branch.index())
        model.in_doubt[branch].is_dark = true
      }
    }
  }
}

test "reports that arrive in any order, or twice, are sorted the same" (seed: u64) {
  var rng = random.new(seed)
  for _ in 0..40 {
    tick = Tick.draw(edit rng)
    messages = draw_storm(edit rng, tick)
    var known = Evidence.new(grid), arrivals = messages + messages.filter(_ => rng.below(3) == 0)
    rng.shuffle(edit arrivals)
    for message in arrivals {
      known.record(message.report())
      if rng.below(2) == 0 { _ = known.settle() }
      if rng.below(8) == 0 { known = Evidence.restore(grid, known.facts()) }
    }

    _ = known.settle()
    expect leads.find(known, fault_weight) == replay(messages).leads()
  }
}

test "a withdrawn report might never have been sent, whenever and however often it comes" (
  seed: u64,
) {
  var rng = random.new(seed)
  for _ in 0..10 {
    tick = Tick.draw(edit rng)
    messages = draw_storm(edit rng, tick) + draw_storm(edit rng, tick)
    var lines = List<(Message, Bool)>()
    for message in messages {
      lines.grow_by(1 + rng.below(2), (message, false))
      if rng.below(3) == 0 { lines.grow_by(1 + rng.below(2), (message, true)) }
    }

    rng.shuffle(edit lines)
    var known = Evidence.new(grid), sent = Set<Message>(), withdrawn = Set<Message>()
    for (message, is_withdrawal) in lines {
      if is_withdrawal {
        first_status: WithdrawalStatus = if sent.has(message) { :done } else { :pending }
        status = known.withdraw(message.report())
        expect status == if withdrawn.add(message) { first_status } else { :repeated }
      } else {
        known.record(message.report())
        sent.add(message)
      }

      if rng.below(8) == 0 { known = Evidence.restore(grid, known.facts()) }
      if rng.below(2) == 0 { continue }
      _ = known.settle()
      expect leads.find(known, fault_weight) == replay(sent.difference(withdrawn).keys()).leads()
    }
  }
}
