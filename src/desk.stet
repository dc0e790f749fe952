// All of the worker's state. It takes reports one at a time, and fills the mailbags. The same
// reports in the same order always give the same state, which is how a restart recovers it.
import ./ancestry { Tracing }
import ./holds { Failure }
import ./ledger { Denial, Ledger, Refusal }
import ./mailbag { Cleared, Denied, Mailbag, Notice, Refused }
import ./parking { Origin }
import ./post { Post }
import ./reports { Grams, LabReport, LotName, Party, PartyName, Report, Request, WarehouseReport }
import ./stock { Movement }

pub data Shipment { origin: Origin, lot: LotName, grams: Grams }

pub type Desk {
  pub readonly ledger: Ledger = Ledger.new(),
  pub readonly post: Post = Post.new(),
  pub readonly shipments: List<Shipment> = [],
  seen: Set<Report> = Set(),
}

pub fn Desk.new() -> Desk { Desk {} }

pub fn Desk.has_seen(self, report: Report) -> Bool { @seen.has(report) }

pub fn Desk.receive(edit self, report: Report) {
  // A report that's repeated changes nothing.
  claim if (old self).has_seen(report) { identical(self, old self) }

  // A clearance is only ever for the lot and the grams that the ledger has just let go.
  claim before Mailbag.answer(_, message) {
    if message is :cleared(cleared) { Ledger.ship(_, cleared.lot, cleared.grams) returned none }
  }

  if @has_seen(report) { return }
  @seen.add(report)
  match report {
    :warehouse(name, sent) => @receive_from_warehouse(name, sent)
    :lab(name, sent) => @receive_from_lab(name, sent)
    :unreadable(sender, sent) =>
      @post.answer(sender, :refused(Refused { line: sent.line, why: sent.why }))
  }
}

// Returns what to send a party now: the orders numbered above `since`, and after those the answers.
pub fn Desk.due(self, party: Party, since: Int) -> List<Notice> {
  bag = @post.bags.get(party) else return []

  // A lot that's used up gets no new hold to replace its lift, so the lift waits.
  bag.due(since).filter(due => match due.message {
    :lift(lift) => @ledger.holds.on(lift.lot).is_empty()
    :hold(_) | :cleared(_) | :denied(_) | :refused(_) => true
  })
}

pub fn Desk.mark_sent(edit self, party: Party, numbers: [Int]) { @post.mark_sent(party, numbers) }

pub fn Desk.set_tracing(edit self, tracing: Tracing) { @ledger.set_tracing(tracing) }

fn Desk.receive_from_lab(edit self, lab: PartyName, report: LabReport) {
  touched = match report {
    :passed(pass) => @ledger.pass_test(pass.lot, pass.retest_of)
    :failed(sample) => @ledger.fail_test(Failure { lot: sample.lot, test: "{lab}/{sample.id}" })
  }

  for lot in touched { @post.update_orders(@ledger, lot) }
}

fn Desk.receive_from_warehouse(edit self, warehouse: PartyName, report: WarehouseReport) {
  match report {
    :purchase(purchase) => {
      refuse(
        edit @post,
        @ledger.buy(Origin { warehouse, id: purchase.id }, purchase.lot, purchase.grams),
      )
      @post.add_keeper(purchase.lot, warehouse)
      @post.update_orders(@ledger, purchase.lot)
    }
    :split(split) => @move(
      Origin { warehouse, id: split.id },
      Movement { from: [split.from], into: split.into, loss: split.loss },
    )
    :blend(blend) => @move(
      Origin { warehouse, id: blend.id },
      Movement { from: blend.from, into: [blend.into], loss: blend.loss },
    )
    :ship(request) => @ship(warehouse, request)
    :ack(ack) => {
      party = Party.warehouse(warehouse)
      if not @post.acknowledge(party, ack.notice) {
        @post.answer(party, :refused(Refused {
          id: ack.id,
          why: "there has been no notice {ack.notice}",
        }))
      }
    }
  }
}

fn Desk.move(edit self, origin: Origin, movement: Movement) {
  var touched = @ledger.follow(movement)
  refuse(edit @post, @ledger.move(origin, movement))
  for part in movement.from + movement.into {
    @post.add_keeper(part.lot, origin.warehouse)
    if part.to is some(destination) { @post.add_keeper(part.lot, destination) }
    touched.add(part.lot)
  }

  for lot in touched { @post.update_orders(@ledger, lot) }
}

fn Desk.ship(edit self, warehouse: PartyName, request: Request) {
  Request { id, lot, grams } = request
  @post.add_keeper(lot, warehouse)
  if @ledger.ship(lot, grams) is some(denial) {
    @post.answer(
      Party.warehouse(warehouse),
      :denied(Denied { id, lot, why: explain_denial(denial) }),
    )
    @post.update_orders(@ledger, lot)
    return
  }

  @shipments.push(Shipment { origin: Origin { warehouse, id }, lot, grams })
  @post.add_shipped(lot, warehouse, grams)
  @post.answer(Party.warehouse(warehouse), :cleared(Cleared { id, lot, grams }))
}

fn refuse(edit mail: Post, reports: [ledger.Refused]) {
  for report in reports {
    message = Refused { id: report.origin.id, why: explain_refusal(report.why) }
    mail.answer(Party.warehouse(report.origin.warehouse), :refused(message))
  }
}

fn explain_refusal(why: Refusal) -> Text {
  match why {
    :unbalanced => "the grams that went in aren't those that came out plus the loss"
    :lot_named_twice => "it names a lot twice"
    :name_taken(lot) => "there's already a lot {lot}"
    :too_little(lot) => "there isn't that much left of {lot}"
  }
}

fn explain_denial(why: Denial) -> Text {
  match why {
    :held(failures) => "held by {holds.describe(failures)}"
    :unknown => "it, or one of its sources, hasn't been reported"
    :untested(lots) => "no passed test yet for {lots.sorted().join(", ")}"
    :too_little(left) => "only {left} g are left"
  }
}
