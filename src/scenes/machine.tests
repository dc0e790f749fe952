// What a test can do to the simulated machine, and see on it. The worker's folder is always d.
import io
import json
import server/scenarios {
  HostProcess, main_host, read_file, run_command, start_command, wait, write_file,
}
import ../holds { Failure }
import ../lines { ship }

// A party is named by its folder.
pub const huila = "warehouses/huila"
pub const cauca = "warehouses/cauca"
pub const port = "warehouses/port"
pub const lab = "labs/lab"
pub const cenicafe = "labs/cenicafe"

// Starting and stopping

pub fn start_worker() -> HostProcess { start_command("run d --repeat 10s") }

// This one repeats nothing before the test has ended.
pub fn start_quiet_worker() -> HostProcess { start_command("run d") }

pub fn stop(process: HostProcess) {
  process.signal(:kill)
  wait(1s)
}

pub fn restart(process: HostProcess) -> HostProcess {
  stop(process)
  start_quiet_worker()
}

// Runs a worker for a second, through any crash, power cut or failing disk, and then kills it.
pub fn run_through_faults() {
  simulate(() => {
    process = start_worker()
    wait(1s)
    process.signal(:kill)
    _ = process.wait_for_exit(1m)
  })
}

// Writing

pub fn write_journal(batches: [Text]) { write_file("d/journal", batches.join("\n") + "\n") }

pub fn append(party: Str, text: Str) {
  path = "d/{party}/reports.jsonl"
  write_file(path, ((read_file(path) else "").bytes) + text)
}

pub fn report(party: Str, lines: [Text]) { append(party, lines.join("\n") + "\n") }

// Also waits until the lines have been taken in.
pub fn send(party: Str, lines: [Text]) {
  report(party, lines)
  wait(2s)
}

// Breaking files

pub fn block_feed(party: Str) { block("{party}/reports.jsonl") }
pub fn unblock_feed(party: Str) { remove("{party}/reports.jsonl") }
pub fn block_notices(party: Str) { block("{party}/notices.jsonl") }
pub fn unblock_notices(party: Str) { remove("{party}/notices.jsonl") }

// Puts a folder in the file's place, so that the worker can't use it. What was in the file is lost.
fn block(file: Str) {
  remove(file)
  write_file("d/{file}/folder", "")
}

fn remove(file: Str) {
  top: Path = "d"
  path = top.inside(file) else panic("{file} is outside the worker's folder")
  main_host().run_function(() => io.remove_tree(path) catch e { panic("{e}") })
}

// Calls on this folder wait, as on a disk that's slow or stuck, until it's given none.
pub fn stall(folder: Text?) {
  main_host().edit_disk(disk => { expect disk.stall(folder) })
}

// Reading notices

// A notice of any type, as its party reads it.
pub data Received is json.Json {
  notice: Int,
  type: Text,
  id: Text? = none,
  lot: Text = "-",
  failed: List<Failure> = [],
  line: Text? = none,
  why: Text? = none,
}

pub fn notices_text(party: Str) -> Text { read_file("d/{party}/notices.jsonl") else "" }

// Skips any half line that a crash left.
pub fn received(party: Str) -> List<Received> {
  notices_text(party).lines().filter_map(line => json.try_decode<Received>(line))
}

// Returns each notice in brief, as in "2 hold C".
pub fn notices(party: Str) -> List<Text> {
  received(party).map(each => "{each.notice} {each.type} {each.lot}")
}

pub fn last_line(party: Str) -> Text { notices_text(party).lines().last() else "" }

pub fn last_notice(party: Str) -> Received? { json.try_decode<Received>(last_line(party)) }

// Asks to ship, and returns "cleared", or why not.
pub fn ask(party: Str, lot: Str, grams: Int) -> Text {
  id = "s{notices(party).size}"
  send(party, [ship(id, lot, grams)])
  answer = last_notice(party) else return "no answer"
  if answer.id == id { answer.why else answer.type } else { "no answer" }
}

pub const unreported = "it, or one of its sources, hasn't been reported"

// Running commands

// Runs a command that has to succeed, and returns its lines.
pub fn printed(command: Str) -> List<Text> {
  result = run_command(command)
  expect result.exit_code == 0 and result.stderr == ""
  result.stdout.lines().map(line => copy line)
}

pub fn traced(lot: Str) -> List<Text> { printed("trace d {lot}") }

// Returns the rest of each line of `status` that has this prefix.
pub fn status_lines(prefix: Str) -> List<Text> {
  printed("status d").filter_map(line => copy try line.strip_prefix(prefix))
}

// Expects this of the 100000 g that were bought.
pub fn expect_books(in_stock: Int, shipped: Int) {
  expect status_lines("bought ")
    == ["100000 g = {in_stock} g in stock + {shipped} g shipped + 0 g lost"]
}
