// Gathers the leads that share a cause. Each group is what one ticket says.
import ./evidence { Cause, Lead }
import ./network { Id, Network }

pub data Group {
  callers: List<Id> = [],
  branches: List<Id> = [],  // Those that haven't reported power since a repair.
  customers: Int = 0,       // All who are taken to be without power, callers included.
}

pub fn gather(grid: Network, leads: [Lead?]) -> Map<Cause, Group> {
  var groups = Map<Cause, Group>()
  for place, found in leads {
    lead = found else continue
    edit group = groups.get_or_insert(lead.cause, Group {})
    if lead.is_caller { group.callers.push(place) }
    if lead.is_branch { group.branches.push(place) }
  }

  for place, counted in counted_under(grid, leads) {
    if grid.is_customer(place) and counted is some(cause) {
      groups.get_or_insert(cause, Group {}).customers += 1
    }
  }

  groups
}

// Returns the one cause that each place counts under. That's its own lead's, or else the nearest
// above it, so a large fault doesn't count the customers of a small one inside it.
fn counted_under(grid: Network, leads: [Lead?]) -> List<Cause?> {
  var is_blamed = List.filled(leads.size, false)
  for found in leads {
    if found is some(lead) and not lead.cause.is_repair() { is_blamed[lead.cause.device] = true }
  }

  var causes = List<Cause?>()
  for id, found in leads {
    causes.push(
      if found is some(lead) {
        lead.cause
      } else if is_blamed[id] {
        Cause { device: id }
      } else if grid.places[id].parent is some(parent) {
        causes[parent]
      } else {
        none
      }
    )
  }

  causes
}
