// Gathers the leads that share a cause. Each group is what one ticket says.
import ./leads { Cause, Lead }
import ./network { Id, Network }

pub data Group {
  callers: List<Id> = [],
  branches: List<Id> = [],  // Those that haven't reported power since a repair.
  customers: Int = 0,       // All who are taken to be without power, callers included.
}

pub fn gather(grid: Network, leads: [Lead?]) -> Map<Cause, Group> {
  claim is_sorting_of(result, leads)

  // Each customer adds to the count of one group at most.
  claim every cause, group in result {
    group.customers == counted_under(grid, leads).count(counted => counted == cause)
  }

  var groups = list_members(leads)
  counts = tally(counted_under(grid, leads))
  for cause, edit group in groups { group.customers = counts.get(cause) else 0 }
  groups
}

fn list_members(leads: [Lead?]) -> Map<Cause, Group> {
  claim is_sorting_of(result, leads)

  var groups = Map<Cause, Group>()
  for place, found in leads {
    lead = found else continue
    edit group = groups.get_or_insert(lead.cause, Group {})
    if lead.is_caller { group.callers.push(place) }
    if lead.is_branch { group.branches.push(place) }
  }

  groups
}

fn tally(causes: [Cause?]) -> Map<Cause, Int> {
  claim every cause: Cause {
    (result.get(cause) else 0) == causes.count(counted => counted == cause)
  }

  var counts = Map<Cause, Int>()
  for counted in causes {
    if counted is some(cause) { counts.increment(cause) }
  }

  counts
}

// Each caller and each branch is in the group of its own cause, and in no other.
pub spec fn is_sorting_of(groups: Map<Cause, Group>, leads: [Lead?]) -> Bool {
  (every cause, group in groups {
    (every caller in group.callers {
      leads.get(caller) is some(some(lead)) and lead.cause == cause and lead.is_caller
    })
      and every branch in group.branches {
        leads.get(branch) is some(some(lead)) and lead.cause == cause and lead.is_branch
      }
  })
    and every place, found in leads {
      if found is some(lead) {
        groups.get(lead.cause) is some(group)
          and (group.callers.has(place) or not lead.is_caller)
          and (group.branches.has(place) or not lead.is_branch)
      }
    }
}

// Returns the one cause that each customer counts under, and none for a device. It's their own
// lead's, or else the nearest above them, so a large fault doesn't count the customers of a small
// one.
fn counted_under(grid: Network, leads: [Lead?]) -> List<Cause?> {
  claim result.size == leads.size
  claim every place, found in leads {
    if found is some(lead) and grid.is_customer(place) { result[place] == lead.cause }
  }

  var is_blamed = List.filled(leads.size, false)
  for found in leads {
    if found is some(lead) and not lead.cause.is_repair() { is_blamed[lead.cause.device] = true }
  }

  var causes = List<Cause?>()
  for id, found in leads {
    causes.push(
      if found is some(lead) {
        lead.cause
      } else if is_blamed[id] {
        Cause { device: id }
      } else if grid.places[id].parent is some(parent) {
        causes[parent]
      } else {
        none
      }
    )
  }

  List.filled_by(causes.size, place => if grid.is_customer(place) { causes[place] } else { none })
}
