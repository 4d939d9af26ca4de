// The search that answers `why`.
import ./evidence { Evidence }
import ./network { Id }
import ./power { PowerReport }

// A device that can't be blamed for some calls, and the reports of power that rule it out.
pub data Clearance { device: Id, reports: Set<PowerReport> }

// Finds the nearest device above `blamed` that has had power since any one caller's latest call.
pub fn find(known: Evidence, blamed: Id, callers: [Id]) -> Clearance? {
  claim if result is some(found) {
    found.device != blamed
      and known.power.grid.feeds(found.device, blamed)
      and not found.reports.is_empty()
      and every report: PowerReport {
        found.reports.has(report) == clears(known, report, found.device, callers)
      }
  }

  // No nearer device is passed over.
  claim every device: Id {
    every report in known.power.reports {
      if device != blamed
          and known.power.grid.feeds(device, blamed)
          and clears(known, report, device, callers) {
        result is some(found) and known.power.grid.feeds(device, found.device)
      }
    }
  }

  since = try callers.map(caller => known.calls[caller].latest).min()
  device = try known.power.nearest_seen_above(blamed, since)
  Clearance { device, reports: known.power.reports_after(device, since) }
}

spec fn clears(known: Evidence, report: PowerReport, device: Id, callers: [Id]) -> Bool {
  known.power.reports.has(report)
    and known.power.grid.feeds(device, report.place)
    and any caller in callers {
      known.calls.get(caller) is some(call) and report.at > call.latest
    }
}
