// The beginnings that several tests share, and a way to follow what happens next.
import server/scenarios { HostProcess }
import ../holds
import ../lines { blend, passed, purchase, recall, ship, split }
import ../main { with_machine }
import ./machine { cenicafe, huila, received, restart, send, start_quiet_worker }

// Huila has bought C, which has passed, and the untested U.
pub fn start_with_stock() -> HostProcess {
  process = start_quiet_worker()
  send(cenicafe, [passed("C")])
  send(huila, [purchase("C", 70000, id: "1"), purchase("U", 30000, id: "2")])
  process
}

// A worker that's given one report at a time. Each test is run twice, once with a restart before
// every step, which has to change nothing.
pub data Session {
  process: HostProcess,
  restarts: Bool,
  // The number of the last notice that each warehouse has looked at.
  seen: Map<Text, Int> = Map(),
}

fn Session.start() -> Session {
  Session { process: start_quiet_worker(), restarts: each(false, true) }
}

pub fn Session.step(edit self, party: Str, lines: [Text]) {
  for line in lines {
    if @restarts { @process = restart(@process) }
    send(party, [line])
  }
}

// Returns the warehouse's new notices in brief, sorted.
pub fn Session.news(edit self, party: Str) -> List<Text> {
  edit last = @seen.get_or_insert(party, 0)
  fresh = Set.of(received(party).filter(told => told.notice > last))
  last += fresh.size
  fresh.map(told => copy "{told.type} {told.lot} {holds.describe(told.failed)}".trim_end()).sorted()
}

// These two are in the words of `Session.news`.
pub fn held(lots: [Str], why: Str) -> List<Text> { lots.map(lot => "hold {lot} {why}") }
pub fn lifted(lots: [Str]) -> List<Text> { lots.map(lot => "lift {lot}") }

// A and B are blended into K, which is split into the sacks S1, S2 and S3. S2 goes to the port, and
// huila asks to ship S3. Some more of A is blended with Z into M.
pub const blending_and_sacking: List<Text> = [
  purchase("A", 60000, id: "1"),
  purchase("B", 40000, id: "2"),
  purchase("Z", 10000, id: "3"),
  blend([("A", 50000), ("B", 40000)], "K", 90000, id: "4"),
  split("5", "K", [("S1", 30000), ("S2", 30000), ("S3", 30000)])
    .replace(`"S2"`, `"S2","to":"port"`),
  blend([("A", 5000), ("Z", 5000)], "M", 10000, id: "6"),
  ship("7", "S3", 30000),
]

// A recall of the first sack, and how a hold on one of its relatives lists that.
pub const sack_recall = recall("t9", "S1")
pub const as_suspect = "cenicafe/t9 on S1 (suspect)"

// Runs a scene in which A, B and Z have passed, and huila has reported nothing yet.
pub fn before_blending_and_sacking(scene: fn(edit Session)) {
  with_machine(() => {
    var session = Session.start()
    session.step(cenicafe, [passed("A"), passed("B"), passed("Z")])
    scene(edit session)
  })
}

pub fn after_blending_and_sacking(scene: fn(edit Session)) {
  before_blending_and_sacking((edit session) => {
    session.step(huila, blending_and_sacking)
    expect session.news(huila) == ["cleared S3"]
    scene(edit session)
  })
}

// Runs a scene in which A has been split into S1 and S2. Huila has been cleared to ship all of S1
// on request 3, and some of S2 on request 4.
pub fn after_shipping_two_sacks(scene: fn(edit Session)) {
  with_machine(() => {
    var session = Session.start()
    session.step(cenicafe, [passed("A")])
    session.step(huila, [
      purchase("A", 100000, id: "1"),
      split("2", "A", [("S1", 60000), ("S2", 40000)]),
      ship("3", "S1", 60000),
      ship("4", "S2", 10000),
    ])
    expect session.news(huila) == ["cleared S1", "cleared S2"]
    scene(edit session)
  })
}
