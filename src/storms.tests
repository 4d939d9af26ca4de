// Random storms on random networks, for the other tests.
import random
import ./checks { Sampling }
import ./groups { Group }
import ./leads { Cause }
import ./network { Network }
import ./samples { Tick, event, minute }
import ./sorter { Desk, one_question }

pub const storm_end = minute(160)  // Every drawn line is sent at least 16 minutes before this.

// The devices are d0 to d3, and the customers are c0 to c4.
pub type Storm { rng: random.Rng, grid: Network, tick: Tick }

pub fn Storm.new(seed: u64) -> Storm {
  var rng = random.new(seed)
  grid = draw_network(edit rng)
  tick = Tick.draw(edit rng)
  Storm { rng, grid, tick }
}

pub fn five_storms(seed: u64) -> List<Storm> {
  var rng = random.new(seed)
  List.filled_by(5, _ => Storm.new(u64(rng.below(Int.max_value()))))
}

// Unlike the village, this may have several feeders, and devices that feed both customers and
// devices.
fn draw_network(edit rng: random.Rng) -> Network {
  var text = "id,kind,parent\n"
  for device in 0..4 {
    parent = rng.below(device + 1)
    text.add(if parent == device { "d{device},line,\n" } else { "d{device},line,d{parent}\n" })
  }

  for customer in 0..5 { text.add("c{customer},customer,d{rng.below(4)}\n") }
  Network.parse(text) catch e { panic("{e.reason}") }
}

pub fn Storm.below(edit self, limit: Int) -> Int {
  require limit > 0

  @rng.below(limit)
}

pub fn Storm.shuffle(edit self, edit lines: List<Text>) { @rng.shuffle(edit lines) }

pub fn Storm.line(edit self) -> Text {
  kind = ["off", "off", "on", "live", "repaired", "repaired"][@rng.below(6)]
  is_customer = kind == "off" or kind == "on" or @rng.below(5) == 0
  name = if is_customer { "c{@rng.below(5)}" } else { "d{@rng.below(4)}" }
  event(kind, name, minute(@rng.below(10) * @tick.minutes))
}

// One or two rounds, of one or two customers each.
pub fn Storm.short_rounds(edit self) -> Sampling {
  Sampling { size: 1 + @rng.below(2), rounds: 1 + @rng.below(2), wait: 1m }
}

pub fn Storm.desk(self, sampling: Sampling, pace: Duration = 1s) -> Desk {
  Desk.new(sampling, fault_weight: 2, grid: @grid, pace: pace)
}

// Checks go out along the way, but no branch runs out of rounds.
pub fn Storm.tickets_after(edit self, lines: [Text]) -> Map<Cause, Group> {
  var desk = @desk(Sampling { size: 1, rounds: 1000, wait: 1s })
  for index, line in lines {
    expect desk.read(line, storm_end)
    if @rng.below(2) == 0 { desk.check(1s * index) }
    _ = desk.print(1s * index)
  }

  desk.revise_tickets()
  Map.of(desk.tickets().values(), ticket => (ticket.cause, ticket.group))
}

// Plays a storm in which nobody answers, so that some branches and wires run out of checks.
pub fn Storm.play_in_silence(edit self) -> Desk {
  var desk = Desk.new(one_question, fault_weight: u32(@rng.below(9)), grid: @grid)
  for index in 0..4 + @rng.below(20) {
    expect desk.read(@line(), storm_end)
    _ = desk.work([1m * index])
  }

  desk
}
