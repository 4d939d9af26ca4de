// A small network, a clock and lines of input, for the other tests.
import json
import random
import ./evidence { Report, ReportKind }
import ./network { Id, Network }

//   L1 ┬ F1 ┬ T1: ana ben cora
//      │    └ T2: dan eva fe
//      └ F2 ┬ T3: gil hugo ines
//           └ T4: jun
pub const village_csv = """
  id,kind,parent
  L1,line,
  F1,fuse,L1
  F2,fuse,L1
  T1,transformer,F1
  T2,transformer,F1
  T3,transformer,F2
  T4,transformer,F2
  ana,customer,T1
  ben,customer,T1
  cora,customer,T1
  dan,customer,T2
  eva,customer,T2
  fe,customer,T2
  gil,customer,T3
  hugo,customer,T3
  ines,customer,T3
  jun,customer,T4
  """

pub fn village() -> Network {
  Network.parse(village_csv) catch _ { panic("the sample is valid") }
}

pub fn id(name: Str) -> Id { village().find(name) else panic("{name} is in the sample") }

pub fn report(kind: ReportKind, name: Str, at: Moment) -> Report {
  Report { kind, place: id(name), at }
}

// The village again, for the models, which mustn't rely on the code that they check.
pub table Spot | path: Str {
  line         | "/L1/"
  fuse_1       | "/L1/F1/"
  fuse_2       | "/L1/F2/"
  tx_1         | "/L1/F1/T1/"
  tx_2         | "/L1/F1/T2/"
  tx_3         | "/L1/F2/T3/"
  tx_4         | "/L1/F2/T4/"
  ana          | "/L1/F1/T1/ana/"
  ben          | "/L1/F1/T1/ben/"
  cora         | "/L1/F1/T1/cora/"
  dan          | "/L1/F1/T2/dan/"
  eva          | "/L1/F1/T2/eva/"
  fe           | "/L1/F1/T2/fe/"
  gil          | "/L1/F2/T3/gil/"
  hugo         | "/L1/F2/T3/hugo/"
  ines         | "/L1/F2/T3/ines/"
  jun          | "/L1/F2/T4/jun/"
}

pub fn Spot.id(self) -> Str {
  @path.trim_suffix("/").cut_last('/').1 else panic("a path has slashes")
}

pub fn Spot.depth(self) -> Int { @path.count("/") - 1 }
pub fn Spot.is_above(self, other: Spot) -> Bool { other.path.starts_with(@path) }

pub fn spot(name: Str) -> Spot {
  Spot.all.first_where(spot => spot.id() == name) else panic("no {name}")
}

pub type House = Spot where it.depth() == 4

// That many minutes into 1 November 2026, in the Philippines. This is for times that are computed.
pub fn minute(count: Int) -> Moment { Moment.from_seconds(1_793_462_400) + 1m * count }

// A time on that day, such as "06:00". Notices give it in UTC, which is 8 hours behind.
pub fn clock(time: Str) -> Moment {
  [some(hours), some(minutes)] =
    time.split(':').map(part => part.to_int()) else panic("{time} has hours and minutes")
  minute(60 * hours + minutes)
}

// How far apart a random storm's reports may be. They have to fall inside the rules' 15 minutes,
// right on their edge, and outside them.
pub table Tick | minutes: Int {
  least        | 1
  brief        | 2
  third        | 5
  edge         | 15
  beyond       | 16
}

pub fn Tick.draw(edit rng: random.Rng) -> Tick { Tick.all[rng.below(Tick.all.size)] }

// The input line for a customer's message or a crew's report, such as `event("off", "ana", t)`.
pub fn event(kind: Str, name: Str, at: Moment) -> Text {
  field = if kind == "off" or kind == "on" { "customer" } else { "device" }
  local = json.encode(at + 8h).trim_chars("\"").replace(".000Z", "Z").replace("Z", "+08:00")
  json.object().put("type", kind).put(field, name).put("at", local).finish() + "\n"
}

pub const list = `{"type":"list"}` + "\n"

pub fn assign(ticket: Int, crew: Str) -> Text {
  json.object().put("type", "assign").put("ticket", ticket).put("crew", crew).finish() + "\n"
}

pub fn why(ticket: Int) -> Text {
  json.object().put("type", "why").put("ticket", ticket).finish() + "\n"
}

// Takes names such as "ana ben".
pub fn ask(names: Str) -> Text {
  customers = names.words().map(name => "\"{name}\"").join(",")
  `{"type":"ask","customers":[` + customers + "]}\n"
}

// The line that withdraws the report in another.
pub fn withdraw(report: Str) -> Text { report.replace(`"type"`, `"type":"withdraw","report"`) }
