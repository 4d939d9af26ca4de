// Works out which devices have most likely failed.
//
// Most people without power never call, so a silent customer is only weak evidence that a device
// works. The likeliest story is the cheapest, where each fault costs `fault_weight`, and each
// silent customer whom it leaves in the dark costs 1.
import ./network { Id }
import ./power { Power }

pub type FaultWeight = u32

// `dark_since` says, for each place that seems to have no power, since when. This returns the
// device that's blamed for each of those, unless power has been seen at the place itself since.
pub fn blame(power: Power, dark_since: [Moment?], fault_weight: FaultWeight) -> List<Id?> {
  require dark_since.size == power.grid.size()
  claim result.size == dark_since.size
  claim every place, dark in dark_since {
    if result[place] is some(device) {
      dark is some(since) and can_explain(power, device, place, since)
    } else {
      dark is none or dark is some(since) and not can_explain(power, place, place, since)
    }
  }

  suspects = spread_down(power, likely_faults(power, dark_since, fault_weight))
  List.filled_by(dark_since.size, place => {
    since = try dark_since[place]
    if power.is_seen_after(place, since) { return none }
    widen(power, place, since, suspects[place])
  })
}

// A fault at `place` is put down to the larger one, unless that device has worked since.
fn widen(power: Power, place: Id, since: Moment, larger: Id?) -> Id {
  if larger is some(device) and not power.is_seen_after(device, since) { device } else { place }
}

// Returns, for each place, the device that's blamed for the nearest fault at or above it.
fn spread_down(power: Power, faults: [Moment?]) -> List<Id?> {
  claim result.size == power.grid.size()
  claim every place, suspect in result {
    if suspect is some(device) { power.grid.feeds(device, place) }
  }

  var suspects = List<Id?>()
  for id, place in power.grid.places {
    above: Id? = if place.parent is some(parent) { suspects[parent] } else { none }
    suspects.push(if faults[id] is some(since) { widen(power, id, since, above) } else { above })
  }

  suspects
}

// The device feeds the place, and nothing below the device has reported power since it went dark.
pub spec fn can_explain(power: Power, device: Int, place: Int, since: Moment) -> Bool {
  power.grid.feeds(device, place) and every report in power.reports {
    if power.grid.feeds(device, report.place) { report.at <= since }
  }
}

// What's known about the places below a device.
data Subtree {
  faults: List<Moment> = [],  // When each began.
  silent: Int = 0,            // The customers whom none of those faults leaves in the dark.
}

// Goes up from the customers, and at each device asks whether one fault there is likelier than the
// several below it. Returns when each fault began, including those that a larger one replaced.
fn likely_faults(power: Power, dark_since: [Moment?], fault_weight: FaultWeight) -> List<Moment?> {
  var faults = List<Moment?>.filled(dark_since.size, none)
  var subtrees = List.filled(dark_since.size, Subtree {})
  for id, place in reverse power.grid.places {
    var below = replace(edit subtrees[id], Subtree {})
    if place.kind is :customer { below.silent += 1 }

    // A fault that began while this device still worked is a separate one, whatever fails later.
    below.faults.retain(since => not power.is_seen_after(id, since))
    if dark_since[id] is some(since) and not power.is_seen_after(id, since) {
      faults[id] = min(since, below.faults.min() else since)
    } else if (below.faults.size - 1) * fault_weight > below.silent {
      faults[id] = below.faults.min()
    }

    edit above = subtrees[place.parent else continue]
    if faults[id] is some(since) {
      above.faults.push(since)
    } else {
      above.faults.extend(below.faults)
      above.silent += below.silent
    }
  }

  faults
}
