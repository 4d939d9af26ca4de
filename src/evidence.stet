// What has been reported, and what each outstanding report is put down to. Reports count by when
// they were sent, so they may arrive late, out of order or twice.
import ./blame { FaultWeight }
import ./network { Id, Network }
import ./power { Power, Report }

// What one ticket is about.
pub data Cause { device: Id }

// Why a place is in a ticket.
pub data Lead { cause: Cause }

// `calls` has the latest call of each customer who hasn't reported power since.
pub type Evidence { pub readonly power: Power, pub readonly calls: Map<Id, Moment> = Map() }

pub fn Evidence.new(take grid: Network) -> Evidence { Evidence { power: Power.new(grid) } }

pub fn Evidence.report_outage(edit self, customer: Id, at: Moment) {
  if @power.is_seen_after(customer, at) { return }
  @calls[customer] = max(at, @calls.get(customer) else at)
}

// `place` is a customer, or a device that a crew has found live.
pub fn Evidence.report_power(edit self, place: Id, at: Moment) {
  @power.record(Report { place, at })
  if @calls.get(place) is some(called) and at > called { @calls.swap_remove(place) }
}

// Returns the lead at each place in the network that has one.
pub fn Evidence.leads(self, fault_weight: FaultWeight) -> List<Lead?> {
  var dark_since = List<Moment?>.filled(@power.grid.size(), none)
  for customer, at in @calls { dark_since[customer] = at }
  blamed = blame.blame(@power, dark_since, fault_weight)
  blamed.map(suspect => suspect.map(device => Lead { cause: Cause { device } }))
}
