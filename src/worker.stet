// The running worker. Its tasks share the inbox and the desk:
//
//   the scout           finds parties, and gives each a reader and a courier
//   a party's reader    feed -> inbox
//   the clerk           inbox -> journal -> desk
//   a party's courier   desk -> notices
//
// The desk only learns what's in the journal, so no notice is sent that a crash could take back.
import tasks
import ./desk { Desk }
import ./feeds
import ./folders { Position }
import ./gate { Gate }
import ./inbox { Batch, Inbox }
import ./journal { Entry, Journal }
import ./mailbag { Notice }
import ./reports { Party, PartyName, Report, Return }

const poll_interval = 250ms
const retry_interval = 1s
const batch_size = 1000

// Requests stop waiting for a warehouse once one read of its feed has taken this long.
const stuck_after = 10s

// A reader pauses while this many entries are waiting for the clerk ahead of its own.
const max_backlog = 10_000

const inbox_changed = tasks.Notify.new()
const desk_changed = tasks.Notify.new()
const party_found = tasks.Notify.new()

shared port Intake = Inbox {
  add,
  add_sent,
  backlog,
  backlog_ahead_of,
  feed_read,
  is_current,
  parties_listed,
  pass_over,
  take_batch,
  ticket,
}

shared port Office = State {
  apply,
  due,
  mark_sent,
  mail_state,
  admit,
  feed_read,
  put_off,
  addressees,
}

shared port Roster = Parties { add, next }

// Clearances that an earlier run left unsent wait for `is_current`, since a failure may have been
// written while no worker was running.
type State { desk: Desk, is_current: Bool = false, gates: Map<Party, Gate> = Map() }
  // Refused reports count, and refilled lots get holds, for as long as the worker runs.
  claim @desk.has_current_rules()

  // A return keeps its clearance back until it's applied, and only a reader moves `read_past` on.
  claim every method except [apply] {
    every party: Party, sent: Return {
      if (old self).awaits(party, sent) { @awaits(party, sent) }
    }
  }
  claim every method except [feed_read] {
    every party: Party { @read_past(party) <= max((old self).read_past(party), 0) }
  }

// While this stays the same, a party has no new mail.
data MailState { count: Int = 0, is_current: Bool = false, openings: Int = 0 }

spec fn State.awaits(self, party: Party, sent: Return) -> Bool {
  @gates.has(party) and @gates[party].awaits(sent)
}

spec fn State.read_past(self, party: Party) -> Int { @gates.get(party)?.read_past else 0 }

// Each return that was awaited still is, unless it's among the entries.
spec fn State.keeps_returns(self, earlier: State, entries: [Entry]) -> Bool {
  every name: PartyName, sent: Return {
    if earlier.awaits(Party.warehouse(name), sent) {
      @awaits(Party.warehouse(name), sent)
        or entries.has(:report(:warehouse(name, :take_back(sent))))
    }
  }
}

fn State.apply(edit self, batch: Batch) {
  claim @keeps_returns(old self, batch.entries)
  claim before Desk.receive(receiver, _) { receiver.has_current_rules() }
  claim @is_current == (old @is_current or batch.is_current)

  for at, entry in batch.entries {
    invariant @keeps_returns(old self, batch.entries[..at])
    invariant every party: Party { @read_past(party) <= max((old self).read_past(party), 0) }

    journal.apply(edit @desk, entry)
    if entry is :report(:warehouse(name, :take_back(sent))) {
      @gates.get_or_insert(Party.warehouse(name), Gate.new()).return_decided(sent)
    }
  }

  if batch.is_current { @is_current = true }
  desk_changed.wake_all()
}

// Returns the new reports in a piece of a feed. The returns among them keep their clearances back
// from now on.
fn State.admit(edit self, sender: Party, lines: [u8], unfinished: [u8]) -> List<Report> {
  claim every report in result {
    if report is :warehouse(name, :take_back(sent)) { @awaits(Party.warehouse(name), sent) }
  }

  var found = feeds.reports_in(@desk, sender, lines, unfinished)
  found.retain(report => not @desk.has_seen(report))
  for at, report in found {
    invariant every done in found[..at] {
      if done is :warehouse(name, :take_back(sent)) { @awaits(Party.warehouse(name), sent) }
    }

    if report is :warehouse(name, :take_back(sent)) {
      @gates.get_or_insert(Party.warehouse(name), Gate.new()).return_read(sent)
    }
  }

  found
}

// Notes that a read, which began when the party had `count` notices, has reached its feed's end.
fn State.feed_read(edit self, party: Party, count: Int) {
  claim every other: Party {
    @read_past(other)
      == if other == party {
        max((old self).read_past(party), count)
      } else {
        (old self).read_past(other)
      }
  }

  if @gates.get_or_insert(party, Gate.new()).feed_read(count)
      and @desk.post.bags.get(party) is some(bag)
      and bag.pending.any((_, message) => message is :cleared(_)) {
    desk_changed.wake_all()
  }
}

// Notes that the party's unsent clearances have missed their first chance.
fn State.put_off(edit self, party: Party) {
  @gates.get_or_insert(party, Gate.new()).put_off(@desk.post.bags.get(party)?.count else 0)
}

fn State.addressees(self) -> List<Party> { @desk.post.bags.keys() }

fn State.mail_state(self, party: Party) -> MailState {
  MailState {
    count: @desk.post.bags.get(party)?.count else 0,
    is_current: @is_current,
    openings: @gates.get(party)?.openings else 0,
  }
}

fn State.due(self, party: Party, since: Int) -> List<Notice> {
  // Just what the desk says is sent, except that a clearance may have to wait.
  claim every due: Notice {
    result.has(due)
      == (@desk.due(party, since).has(due)
        and (due.message is not :cleared(_) or @may_send(party, due)))
  }

  // None goes before the results have been read, or while a return that names it is undecided. If
  // a hold overtook it, the party's feed has been read again since the lift.
  claim every due in result {
    if due.message is :cleared(cleared) {
      last_order = @desk.post.bags[party].orders.get(cleared.lot)?.number else 0
      @is_current
        and every sent: Return { sent.request != cleared.id or not @awaits(party, sent) }
        and (last_order <= due.number or @read_past(party) >= last_order)
    }
  }

  var notices = @desk.due(party, since)
  notices.retain(due => @may_send(party, due))
  notices
}

fn State.may_send(self, party: Party, due: Notice) -> Bool {
  :cleared(cleared) = due.message else return true
  last_order = @desk.post.bags.get(party)?.orders.get(cleared.lot)?.number else 0
  @is_current
    and @gates.get(party) is some(gate)
    and gate.allows(cleared.id, due.number, last_order)
}

fn State.mark_sent(edit self, party: Party, numbers: List<Int>) { @desk.mark_sent(party, numbers) }

type Parties { known: Set<Party> = Set(), new: Deque<Party> = Deque() }

fn Parties.add(edit self, parties: List<Party>) {
  for party in parties {
    if @known.add(party) { @new.push_back(party) }
  }

  party_found.wake_all()
}

fn Parties.next(edit self) -> Party? { @new.pop_front() }

// Runs until the process is stopped, or the worker's own folder fails.
pub fn run(top: Path, repeat_interval: Duration) {
  folders.create(top)
  var (log, recovered) = journal.open(top)
  with Intake = Inbox.new(), Office = State { desk: recovered }, Roster = Parties {} {
    for party in Office.addressees() { Office.put_off(party) }
    _ = tasks.all(
      () => clerk(edit log),
      () => scout(top),
      () => tasks.workers(
        max_tasks: tasks.unlimited,
        () => party_found.wait_for_item(() => Roster.next()),
        party => {
          _ = tasks.all(() => reader(top, party), () => courier(top, party, repeat_interval))
        },
      ),
    )
  }
}

fn scout(top: Path) {
  // The parties are listed after the ticket is taken.
  claim before Intake.parties_listed(parties, ticket) {
    last Intake.ticket returned ticket
      and last folders.parties returned parties
      and after Intake.ticket returned _ { folders.parties called }
  }

  loop {
    ticket = Intake.ticket()
    parties = folders.parties(top)
    Intake.parties_listed(parties, ticket)
    inbox_changed.wake_all()

    // Coffee can be sent to a warehouse that has no folder yet.
    Roster.add(parties + Office.addressees())
    if tasks.sleep(poll_interval) is not :woke { return }
  }
}

fn clerk(edit log: Journal) {
  claim before Office.apply(batch) {
    batch.entries.is_empty() or Journal.add(_, batch.entries) returned _
  }

  var is_current = false
  while inbox_changed.wait_until(
    forever,
    () => Intake.backlog() > 0 or (not is_current and Intake.is_current()),
  ) {
    batch = Intake.take_batch(batch_size)
    inbox_changed.wake_all()
    if not batch.entries.is_empty() { log.add(batch.entries) }
    Office.apply(batch)
    is_current = is_current or batch.is_current
    for entry in batch.entries { log_entry(entry) }
  }
}

fn log_entry(entry: Entry) {
  match entry {
    :report(:lab(lab, :failed(sample))) =>
      Log.line("lot {sample.lot} failed test {lab}/{sample.id}")
    :report(:lab(lab, :recall(sample))) =>
      Log.line("lot {sample.lot} failed test {lab}/{sample.id}, and is recalled")
    :report(:unnamed(lab, failure)) if failure.is_recall =>
      Log.line("lot {failure.lot} failed a test of {lab}'s that has no id, and is recalled")
    :report(:unnamed(lab, failure)) =>
      Log.line("lot {failure.lot} failed a test of {lab}'s that has no id")
    :report(:unreadable(sender, line)) =>
      Log.line("{sender.name} sent a line that can't be read: {line.why}")
    else => {}
  }
}

fn reader(top: Path, party: Party) {
  // A ticket is only handed in by a read that began after it was taken, and reached the feed's end.
  // By then, what each read found is in the inbox.
  claim before Intake.feed_read(whose, ticket) {
    whose == party
      and last Intake.ticket returned ticket
      and after Intake.ticket returned _ { folders.read_reports(_, party) called }
      and after folders.read_reports returned _ { Intake.add called }
      and last folders.read_reports returned piece
      and piece.is_last
  }

  // The same goes for the read that lets clearances through.
  claim before Office.feed_read(whose, count) {
    whose == party
      and last Office.mail_state(party) returned mail
      and mail.count == count
      and after Office.mail_state returned _ { folders.read_reports(_, party) called }
      and after folders.read_reports returned _ { Office.admit called }
      and last folders.read_reports returned piece
      and piece.is_last
  }

  var position = Position.start(), trouble = Trouble { job: "reading {party.name}'s reports" }
  while inbox_changed.wait_until(forever, () => Intake.backlog_ahead_of(party.role) < max_backlog) {
    ticket = Intake.ticket()
    mail = Office.mail_state(party)
    piece = tasks.cancel_when(
      () => folders.read_reports(top, party, position),
      () => pass_over_while_stuck(party),
    ) catch e {
      pass_over(party)
      if not trouble.pause_after("{e}") { return }
      continue
    }

    trouble.end()
    position = piece.next
    Intake.add(Office.admit(party, piece.lines, piece.unfinished))
    if piece.is_last {
      Office.feed_read(party, mail.count)
      Intake.feed_read(party, ticket)
    }

    inbox_changed.wake_all()
    if tasks.sleep(if piece.is_last { poll_interval } else { 0s }) is not :woke { return }
  }
}

// One warehouse's broken feed mustn't stop the others from shipping. A laboratory's does.
fn pass_over(party: Party) {
  if party.role is :lab { return }
  Intake.pass_over(party.name)
  inbox_changed.wake_all()
}

fn pass_over_while_stuck(party: Party) {
  if tasks.sleep(stuck_after) is not :woke { return }
  Log.line("reading {party.name}'s reports is stuck")
  while tasks.sleep(poll_interval) is :woke { pass_over(party) }
}

// Sends new notices at once, and all the unacknowledged orders at every interval.
fn courier(top: Path, party: Party, repeat_interval: Duration) {
  // A party is only sent what the desk has just said is due to it.
  claim before deliver(_, to, notices) {
    to == party and last Office.due(party, _) returned notices
  }

  var sent = MailState {}, trouble = Trouble { job: "writing {party.name}'s notices" }
  var next_repeat = Clock.monotonic() + repeat_interval
  loop {
    _ = desk_changed.wait_until(
      next_repeat - Clock.monotonic(),
      () => Office.mail_state(party) != sent,
    )
    if tasks.is_canceled() { return }

    is_repeat = Clock.monotonic() >= next_repeat
    state = Office.mail_state(party)
    due = Office.due(party, if is_repeat { 0 } else { sent.count })
    deliver(top, party, due) catch e {
      if not trouble.pause_after("{e}") { return }
      Office.put_off(party)
      continue
    }

    if not due.is_empty() { trouble.end() }
    sent = state
    if is_repeat { next_repeat = Clock.monotonic() + repeat_interval }
  }
}

fn deliver(top: Path, party: Party, notices: [Notice]) {
  claim before folders.add_notices(_, to, _) { to == party }
  claim if succeeds { notices.is_empty() or folders.add_notices returned _ }

  // An answer only counts as sent once it's on the disk.
  claim before Office.mark_sent(to, _) { folders.add_notices(_, to) returned _ }
  claim before Intake.add_sent(to, _) { folders.add_notices(_, to) returned _ }

  if notices.is_empty() { return }
  folders.add_notices(top, party, notices.map(notice => notice.line()).join(""))

  // If a crash keeps this out of the journal, the answers are sent again with the same numbers.
  answers = notices.filter(due => not due.message.is_order()).map(due => due.number)
  if answers.is_empty() { return }
  Office.mark_sent(party, answers)
  Intake.add_sent(party, answers)
  inbox_changed.wake_all()
}

// Logs a job's failure once, and not at every retry.
type Trouble { job: LogLine, last: LogLine? = none }

// Returns false if the task should stop.
fn Trouble.pause_after(edit self, failure: LogLine) -> Bool {
  if tasks.is_canceled() { return false }
  if @last != failure {
    Log.line("{@job} failed, and will be tried again: {failure}")
  }

  @last = failure
  tasks.sleep(retry_interval) is :woke
}

fn Trouble.end(edit self) {
  if @last.take() is not none { Log.line("{@job} works again") }
}
