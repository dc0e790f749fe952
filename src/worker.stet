// The running worker. Its tasks share the inbox, and the dispatcher, which has the desk and a gate
// for each party:
//
//   the scout           finds parties, and gives each a reader and a courier
//   a party's reader    feed -> inbox, and tells the gate of its returns and of the feed's end
//   the clerk           inbox -> journal -> desk, and tells the gate which returns are decided
//   a party's courier   desk -> gate -> notices
//
// The desk only learns what's in the journal, so no notice is sent that a crash could take back.
import tasks
import ./dispatcher { Dispatcher, MailState }
import ./folders { Position }
import ./inbox { Inbox }
import ./journal { Entry, Journal }
import ./mailbag { Notice }
import ./reports { Party }

const poll_interval = 250ms
const retry_interval = 1s
const batch_size = 1000

// Requests stop waiting for a warehouse once one read of its feed has taken this long.
const stuck_after = 10s

// A reader pauses while this many entries are waiting for the clerk ahead of its own.
const max_backlog = 10_000

const inbox_changed = tasks.Notify.new()
const mail_changed = tasks.Notify.new()
const party_found = tasks.Notify.new()

shared port Intake = Inbox {
  add,
  add_sent,
  backlog,
  backlog_ahead_of,
  feed_read,
  is_current,
  parties_listed,
  pass_over,
  take_batch,
  ticket,
}

shared port Office = Dispatcher {
  apply,
  due,
  mark_sent,
  mail_state,
  admit,
  feed_read,
  put_off,
  addressees,
}

shared port Roster = Parties { add, next }

type Parties { known: Set<Party> = Set(), new: Deque<Party> = Deque() }

fn Parties.add(edit self, parties: List<Party>) {
  for party in parties {
    if @known.add(party) { @new.push_back(party) }
  }

  party_found.wake_all()
}

fn Parties.next(edit self) -> Party? { @new.pop_front() }

// Runs until the process is stopped, or the worker's own folder fails.
pub fn run(top: Path, repeat_interval: Duration) {
  folders.create(top)
  var (log, recovered) = journal.open(top)
  with Intake = Inbox.new(), Office = Dispatcher.new(recovered), Roster = Parties {} {
    for party in Office.addressees() { Office.put_off(party) }
    _ = tasks.all(
      () => clerk(edit log),
      () => scout(top),
      () => tasks.workers(
        max_tasks: tasks.unlimited,
        () => party_found.wait_for_item(() => Roster.next()),
        party => {
          _ = tasks.all(() => reader(top, party), () => courier(top, party, repeat_interval))
        },
      ),
    )
  }
}

fn scout(top: Path) {
  // The parties are listed after the ticket is taken.
  claim before Intake.parties_listed(parties, ticket) {
    last Intake.ticket returned ticket
      and last folders.parties returned parties
      and after Intake.ticket returned _ { folders.parties called }
  }

  loop {
    ticket = Intake.ticket()
    parties = folders.parties(top)
    Intake.parties_listed(parties, ticket)
    inbox_changed.wake_all()

    // Coffee can be sent to a warehouse that has no folder yet.
    Roster.add(parties + Office.addressees())
    if tasks.sleep(poll_interval) is not :woke { return }
  }
}

fn clerk(edit log: Journal) {
  claim before Office.apply(batch) {
    batch.entries.is_empty() or Journal.add(_, batch.entries) returned _
  }

  var is_current = false
  while inbox_changed.wait_until(
    forever,
    () => Intake.backlog() > 0 or (not is_current and Intake.is_current()),
  ) {
    batch = Intake.take_batch(batch_size)
    inbox_changed.wake_all()
    if not batch.entries.is_empty() { log.add(batch.entries) }
    Office.apply(batch)
    mail_changed.wake_all()
    is_current = is_current or batch.is_current
    for entry in batch.entries { log_entry(entry) }
  }
}

fn log_entry(entry: Entry) {
  match entry {
    :report(:lab(lab, :failed(sample))) =>
      Log.line("lot {sample.lot} failed test {lab}/{sample.id}")
    :report(:lab(lab, :recall(sample))) =>
      Log.line("lot {sample.lot} failed test {lab}/{sample.id}, and is recalled")
    :report(:unnamed(lab, failure)) if failure.is_recall =>
      Log.line("lot {failure.lot} failed a test of {lab}'s that has no id, and is recalled")
    :report(:unnamed(lab, failure)) =>
      Log.line("lot {failure.lot} failed a test of {lab}'s that has no id")
    :report(:unreadable(sender, line)) =>
      Log.line("{sender.name} sent a line that can't be read: {line.why}")
    else => {}
  }
}

fn reader(top: Path, party: Party) {
  // A ticket is only handed in by a read that began after it was taken, and reached the feed's end.
  // By then, what each read found is in the inbox.
  claim before Intake.feed_read(whose, ticket) {
    whose == party
      and last Intake.ticket returned ticket
      and after Intake.ticket returned _ { folders.read_reports(_, party) called }
      and after folders.read_reports returned _ { Intake.add called }
      and last folders.read_reports returned piece
      and piece.is_last
  }

  // The same goes for the read that lets clearances through.
  claim before Office.feed_read(whose, count) {
    whose == party
      and last Office.mail_state(party) returned mail
      and mail.count == count
      and after Office.mail_state returned _ { folders.read_reports(_, party) called }
      and after folders.read_reports returned _ { Office.admit called }
      and last folders.read_reports returned piece
      and piece.is_last
  }

  var position = Position.start(), trouble = Trouble { job: "reading {party.name}'s reports" }
  while inbox_changed.wait_until(forever, () => Intake.backlog_ahead_of(party.role) < max_backlog) {
    ticket = Intake.ticket()
    mail = Office.mail_state(party)
    piece = tasks.cancel_when(
      () => folders.read_reports(top, party, position),
      () => pass_over_while_stuck(party),
    ) catch e {
      pass_over(party)
      if not trouble.pause_after("{e}") { return }
      continue
    }

    trouble.end()
    position = piece.next
    Intake.add(Office.admit(party, piece.lines, piece.unfinished))
    if piece.is_last {
      if Office.feed_read(party, mail.count) { mail_changed.wake_all() }
      Intake.feed_read(party, ticket)
    }

    inbox_changed.wake_all()
    if tasks.sleep(if piece.is_last { poll_interval } else { 0s }) is not :woke { return }
  }
}

// One warehouse's broken feed mustn't stop the others from shipping. A laboratory's does.
fn pass_over(party: Party) {
  if party.role is :lab { return }
  Intake.pass_over(party.name)
  inbox_changed.wake_all()
}

fn pass_over_while_stuck(party: Party) {
  if tasks.sleep(stuck_after) is not :woke { return }
  Log.line("reading {party.name}'s reports is stuck")
  while tasks.sleep(poll_interval) is :woke { pass_over(party) }
}

// Sends new notices at once, and all the unacknowledged orders at every interval.
fn courier(top: Path, party: Party, repeat_interval: Duration) {
  // A party is only sent what the desk has just said is due to it.
  claim before deliver(_, to, notices) {
    to == party and last Office.due(party, _) returned notices
  }

  var sent = MailState {}, trouble = Trouble { job: "writing {party.name}'s notices" }
  var next_repeat = Clock.monotonic() + repeat_interval
  loop {
    _ = mail_changed.wait_until(
      next_repeat - Clock.monotonic(),
      () => Office.mail_state(party) != sent,
    )
    if tasks.is_canceled() { return }

    is_repeat = Clock.monotonic() >= next_repeat
    state = Office.mail_state(party)
    due = Office.due(party, if is_repeat { 0 } else { sent.count })
    deliver(top, party, due) catch e {
      if not trouble.pause_after("{e}") { return }
      Office.put_off(party)
      continue
    }

    if not due.is_empty() { trouble.end() }
    sent = state
    if is_repeat { next_repeat = Clock.monotonic() + repeat_interval }
  }
}

fn deliver(top: Path, party: Party, notices: [Notice]) {
  claim before folders.add_notices(_, to, _) { to == party }
  claim if succeeds { notices.is_empty() or folders.add_notices returned _ }

  // An answer only counts as sent once it's on the disk.
  claim before Office.mark_sent(to, _) { folders.add_notices(_, to) returned _ }
  claim before Intake.add_sent(to, _) { folders.add_notices(_, to) returned _ }

  if notices.is_empty() { return }
  folders.add_notices(top, party, notices.map(notice => notice.line()).join(""))

  // If a crash keeps this out of the journal, the answers are sent again with the same numbers.
  answers = notices.filter(due => not due.message.is_order()).map(due => due.number)
  if answers.is_empty() { return }
  Office.mark_sent(party, answers)
  Intake.add_sent(party, answers)
  inbox_changed.wake_all()
}

// Logs a job's failure once, and not at every retry.
type Trouble { job: LogLine, last: LogLine? = none }

// Returns false if the task should stop.
fn Trouble.pause_after(edit self, failure: LogLine) -> Bool {
  if tasks.is_canceled() { return false }
  if @last != failure {
    Log.line("{@job} failed, and will be tried again: {failure}")
  }

  @last = failure
  tasks.sleep(retry_interval) is :woke
}

fn Trouble.end(edit self) {
  if @last.take() is not none { Log.line("{@job} works again") }
}
