// All of the worker's state. It takes reports one at a time, and fills the mailbags. The same
// reports in the same order always give the same state, which is how a restart recovers it.
import ./holds { Failure, Retest }
import ./ledger { Denial, Ledger }
import ./links { has }
import ./mailbag { Cleared, Denied, Mailbag, Notice, Refused }
import ./meaning
import ./parking { Origin }
import ./post { Post }
import ./reports {
  Grams, LabReport, LotName, Mistyped, Part, Party, PartyName, Report, Request, Return, Unnamed,
  WarehouseReport, Withdrawal,
}
import ./stock { Movement, grams_of }
import ./upgrades { RefusedLines, Rules }

part proofs/desk

// `notice` is the number of its clearance.
pub data Shipment { origin: Origin, lot: LotName, grams: Grams, notice: Int, returned: Int = 0 }

pub fn Shipment.still_out(self) -> Int { @grams - @returned }

spec fn returned_to(shipments: [Shipment], lot: LotName) -> Int {
  shipments.sum(shipment => if shipment.lot == lot { shipment.returned } else { 0 })
}

spec fn out_from(shipments: [Shipment], warehouse: PartyName, lot: LotName) -> Int {
  shipments.sum(shipment => {
    is_theirs = shipment.origin.warehouse == warehouse and shipment.lot == lot
    if is_theirs { shipment.grams - shipment.returned } else { 0 }
  })
}

pub type Desk {
  pub readonly ledger: Ledger = Ledger.new(),
  pub readonly post: Post = Post.new(),
  pub readonly shipments: List<Shipment> = [],
  // Where each origin's latest shipment is in that list.
  latest: Map<Origin, Int> = Map(),
  seen: Set<Report> = Set(),
  pub readonly refused_lines: RefusedLines = RefusedLines.new(),
  // The number of each laboratory's latest failure with no id.
  unnamed: Map<PartyName, Int> = Map(),
}
  // Every warehouse with held coffee has been told, and every hold that has ended has been lifted.
  claim every lot: LotName { @post.is_up_to_date(@ledger, lot) }

  // Between reports, only a movement with an unknown source is parked.
  claim @ledger.is_settled()

  // Between reports, the holds have caught up with the recalls.
  claim @ledger.knows_suspects()

  // The shipments are just what has left the stock, and each shipper goes on hearing of holds
  // until it's all back.
  claim @shipments.size == @ledger.stock.departures.size and every at, shipment in @shipments {
    @ledger.stock.departures[at] == Part { lot: shipment.lot, grams: shipment.grams }
  }
  claim every shipment in @shipments {
    shipment.returned == shipment.grams
      or @post.has_shipped(shipment.origin.warehouse, shipment.lot)
  }
  claim every method except [receive, receive_from_warehouse, take_back] {
    (old @shipments).is_prefix_of(@shipments)
  }

  // No more comes back than was cleared, and each lot gets back just what its shipments do.
  claim every shipment in @shipments { 0 <= shipment.returned <= shipment.grams }
  claim every lot: LotName {
    grams_of(@ledger.stock.returns, lot) == returned_to(@shipments, lot)
  }
  claim every warehouse: PartyName, lot: LotName {
    @post.shipped_by(warehouse, lot) == out_from(@shipments, warehouse, lot)
  }

  claim every origin, at in @latest {
    0 <= at < @shipments.size and @shipments[at].origin == origin
  }
  claim every at, shipment in @shipments {
    @latest.get(shipment.origin) is some(last) and at <= last
  }

  // Nothing but a report changes the holds, the stock, the passes or the refused purchases.
  claim every pub method except [receive] {
    identical(@ledger.holds, old @ledger.holds)
      and identical(@ledger.stock, old @ledger.stock)
      and identical(@ledger.ancestry.passed, old @ledger.ancestry.passed)
      and identical(@ledger.ancestry.refused_purchases, old @ledger.ancestry.refused_purchases)
      and identical(@seen, old @seen)
  }

  // No report changes how requests are judged, or which lots get holds.
  claim every method except [set_rules] { @ledger.ancestry.rules == old @ledger.ancestry.rules }

  // No warehouse is cleared to ship without a shipment being recorded, or after returning any of
  // it.
  claim every party: Party, notice: Int, cleared: Cleared {
    if @post.clears(party, notice, cleared) {
      party.role is :warehouse and @shipments.has(Shipment {
        origin: Origin { warehouse: party.name, id: cleared.id },
        lot: cleared.lot,
        grams: cleared.grams,
        notice,
        returned: 0,
      })
    }
  }

pub fn Desk.new() -> Desk { Desk {} }

pub spec fn Desk.has_current_rules(self) -> Bool { @ledger.ancestry.rules.are_current() }

pub fn Desk.has_seen(self, report: Report) -> Bool { @seen.has(report) }

pub fn Desk.receive(edit self, report: Report) {
  // A report that's repeated changes nothing.
  claim if (old self).has_seen(report) { identical(self, old self) }

  // A clearance is only ever for the lot and the grams that the ledger has just let go.
  claim before Mailbag.answer(_, message) {
    if message is :cleared(cleared) { Ledger.ship(_, cleared.lot, cleared.grams) returned none }
  }

  // A new one adds just what it says.
  claim if not (old self).has_seen(report) { @has_taken_in(report, old self) }
  claim every other: Report {
    @has_seen(other) == ((old self).has_seen(other) or other == report)
  }

  if @has_seen(report) { return }
  @seen.add(report)
  match report {
    :warehouse(name, sent) => @receive_from_warehouse(name, sent)
    :lab(name, sent) => @receive_from_lab(name, sent)
    :unreadable(sender, sent) => {
      @post.answer(sender, :refused(Refused { line: sent.line, why: sent.why }))
      @refused_lines.add(sender, sent.line)
    }
    :mistyped(name, sent) => @receive_mistyped(name, sent)
    :unnamed(name, sent) => @receive_unnamed(name, sent)
  }
}

// The links, results, keepers, fillings, refused purchases, shipments and returns are the earlier
// ones, and the report's own.
spec fn Desk.has_taken_in(self, report: Report, earlier: Desk) -> Bool {
  opaque
  (now, before) = (@ledger, earlier.ledger)
  every source: LotName, lot: LotName {
    has(now.holds.children, source, lot)
      == (has(before.holds.children, source, lot) or meaning.mixes(report, source, lot))
  }
    and every failure: Failure {
      now.holds.failed.has(failure)
        == (before.holds.failed.has(failure) or meaning.finds(report, failure, @unnamed))
    }
    and every failure: Failure {
      now.recalls.routes.recalled.has(failure)
        == (before.recalls.routes.recalled.has(failure)
          or (meaning.recalls(report) and meaning.finds(report, failure, @unnamed)))
    }
    and (if report is :unnamed(lab, _) { @unnamed.has(lab) } else { true })
    and every retest: Retest {
      now.holds.retests.has(retest)
        == (before.holds.retests.has(retest) or meaning.retests(report, retest))
    }
    and every lot: LotName {
      now.ancestry.passed.has(lot)
        == (before.ancestry.passed.has(lot) or meaning.passes(report, lot))
    }
    and every warehouse: PartyName, lot: LotName {
      @post.is_keeper(warehouse, lot)
        == (earlier.post.is_keeper(warehouse, lot) or meaning.places(report, warehouse, lot))
    }
    and every lot: LotName {
      @post.has_added_filling(earlier.post, lot, meaning.fills(report, lot))
    }
    and every origin: Origin, movement: Movement {
      if meaning.moves(report, origin, movement) { now.heeds(origin, movement) }
    }
    and every source: LotName, lot: LotName {
      if report is :mistyped(warehouse, mistyped) and meaning.mixes(report, source, lot) {
        now.ancestry.refused_movements.is_source(source, lot)
          or earlier.has_corrected(warehouse, mistyped)
      }
    }
    and every origin: Origin, lot: LotName {
      now.ancestry.refused_purchases.stands(origin, lot)
        == ((before.ancestry.refused_purchases.stands(origin, lot)
            and not meaning.withdraws(report, origin))
          or (meaning.buys_as(report, origin, lot) and before.is_taken(lot)))
    }
    and every at in earlier.shipments.size..@shipments.size {
      meaning.asks(report, @shipments[at].origin, @shipments[at].lot, @shipments[at].grams)
        and @shipments[at].returned == 0
    }
    and takes_returns(report, earlier.shipments, @shipments)
}

// Each shipment stays as it was, except that the latest of its warehouse and id takes a return that
// names it, if that many grams are still out.
spec fn takes_returns(report: Report, earlier: [Shipment], now: [Shipment]) -> Bool {
  earlier.size <= now.size and every at, was in earlier {
    grams = meaning.grams_back(report, was.origin)
    is_latest = every later in at + 1..earlier.size { earlier[later].origin != was.origin }
    is_taken = is_latest and was.returned + grams <= was.grams
    now[at] == Shipment { ..was, returned: now[at].returned }
      and now[at].returned == was.returned + if is_taken { grams } else { 0 }
  }
}

// Returns what's due to a party: the orders numbered above `since`, and after those the answers. A
// clearance may still have to wait, and `Dispatcher.may_send` lists all the reasons.
pub fn Desk.due(self, party: Party, since: Int) -> List<Notice> {
  // A hold goes to its lot's keepers, and names only failures that cover the lot.
  claim every due in result {
    if due.message is :hold(hold) {
      every failure in hold.failed { @ledger.holds.covers(failure, hold.lot) }
        and party.role is :warehouse
        and @post.is_keeper(party.name, hold.lot)
    }
  }

  // Neither a lift nor a clearance is sent for a lot that the ledger holds.
  claim every due in result {
    if due.message is :lift(lift) { not @ledger.holds.is_held(lift.lot) }
  }

  claim every due in result {
    if due.message is :cleared(cleared) { not @ledger.holds.is_held(cleared.lot) }
  }

  // Nor is a clearance sent while the last that its warehouse was told of the lot is a hold.
  claim every due in result {
    if due.message is :cleared(cleared) { @post.told(party, cleared.lot) is none }
  }

  // Nothing new is kept back, but a lift or a clearance whose lot is held.
  claim if @post.bags.get(party) is some(mail) {
    every number, message in mail.pending {
      is_due = any due in result {
        due.number == number and message.is_sent_as(due.message, @ledger.holds)
      }

      is_due or match message {
        :hold(_) => number <= since
        :lift(lift) => number <= since or @ledger.holds.is_held(lift.lot)
        :cleared(cleared) => @ledger.holds.is_held(cleared.lot)
        :denied(_) | :refused(_) => false
      }
    }
  }

  bag = @post.bags.get(party) else return []

  // A lot that's used up gets no new hold to replace its lift, so the lift waits too.
  bag.waiting(since)
    .filter(due => match due.message {
      :cleared(cleared) => @ledger.holds.edition(cleared.lot) is none
      :lift(lift) => @ledger.holds.edition(lift.lot) is none
      :hold(_) | :denied(_) | :refused(_) => true
    })
    .map(due => Notice { number: due.number, message: due.message.with_failures(@ledger.holds) })
}

// A warehouse with held coffee has a hold that names the failure. Until it acknowledges that very
// notice, the hold is due at every repeat.
pub proof fn held_coffee_is_told(desk: Desk, warehouse: PartyName, failure: Failure, lot: LotName) {
  require desk.post.has_coffee(desk.ledger, warehouse, lot)
  require desk.ledger.holds.covers(failure, lot)

  spec party = Party.warehouse(warehouse)
  claim desk.post.told(party, lot) is some(told) and desk.ledger.holds.edition(lot) == told
  claim if desk.due(party, 0) returns notices {
    desk.has_acknowledged(party, lot) or any due in notices {
      due.message is :hold(hold) and hold.lot == lot and hold.failed.has(failure)
    }
  }

  prove desk.post.told(party, lot) is not none
  spec number = desk.post.bags[party].orders[lot].number
  prove if desk.post.bags[party].pending.get(number) is some(message) {
    number > 0 and message is :hold(held) and held.lot == lot
  }
}

// Once no failure is left, a warehouse that had a hold has a lift, which is due in the same way.
pub proof fn ended_hold_is_lifted(desk: Desk, party: Party, lot: LotName) {
  require desk.post.bags.has(party) and desk.post.bags[party].orders.has(lot)
  require not desk.ledger.holds.is_held(lot)
  claim not desk.post.bags[party].is_holding(lot)
  claim if desk.due(party, 0) returns notices {
    desk.has_acknowledged(party, lot)
      or any due in notices { due.message is :lift(lift) and lift.lot == lot }
  }

  prove desk.post.told(party, lot) is none

  spec number = desk.post.bags[party].orders[lot].number
  prove if desk.post.bags[party].pending.get(number) is some(message) {
    number > 0 and message is :lift(lift) and lift.lot == lot
  }
}

// The party has acknowledged its latest order about the lot.
pub spec fn Desk.has_acknowledged(self, party: Party, lot: LotName) -> Bool {
  @post.bags.get(party) is some(bag)
    and bag.orders.get(lot) is some(order)
    and bag.acknowledged.has(order.number)
}

pub fn Desk.mark_sent(edit self, party: Party, numbers: [Int]) { @post.mark_sent(party, numbers) }

// Also sends any holds that refilled lots have gone without.
pub fn Desk.set_rules(edit self, rules: Rules) {
  claim @ledger.ancestry.rules == rules

  @ledger.set_rules(rules)
  @post.update_all(@ledger, @post.refilled)
}

fn Desk.receive_from_lab(edit self, lab: PartyName, report: LabReport) {
  claim @has_taken_in(:lab(lab, report), old self)

  touched = match report {
    :passed(pass) => @ledger.pass_test(pass.lot, pass.retest_of)
    :failed(sample) | :recall(sample) => @ledger.fail_test(
      Failure { lot: sample.lot, test: "{lab}/{sample.id}" },
      is_recall: report is :recall(_),
    )
  }

  suspects = @ledger.update_suspects()
  @post.update_all(@ledger, touched.union(suspects))
}

fn Desk.receive_unnamed(edit self, lab: PartyName, sent: Unnamed) {
  claim @has_taken_in(:unnamed(lab, sent), old self)

  // It isn't taken for an earlier test, which may have been lifted.
  claim every failure: Failure {
    if meaning.finds(:unnamed(lab, sent), failure, @unnamed) {
      not (old @ledger).holds.failed.has(failure)
    }
  }

  var number = (@unnamed.get(lab) else 0) + 1
  while @ledger.holds.failed.has(Failure { lot: sent.lot, test: "{lab}/?{number}" }) { number += 1 }
  @unnamed[lab] = number
  found = Failure { lot: sent.lot, test: "{lab}/?{number}" }
  prove every other: Failure {
    meaning.finds(:unnamed(lab, sent), other, @unnamed) == (other == found)
  }

  touched = @ledger.fail_test(found, sent.is_recall)
  suspects = @ledger.update_suspects()
  @post.update_all(@ledger, touched.union(suspects))
}

fn Desk.receive_from_warehouse(edit self, warehouse: PartyName, report: WarehouseReport) {
  spec sent = Report.warehouse(warehouse, report)
  claim @has_taken_in(sent, old self)

  // The books are given the report's own lots and grams.
  claim before Ledger.buy(_, _, lot, grams) { meaning.buys(sent, lot, grams) }
  claim before Ledger.move(_, origin, movement) { meaning.moves(sent, origin, movement) }

  match report {
    :purchase(purchase) => {
      @post.refuse(@ledger.buy(Origin { warehouse, id: purchase.id }, purchase.lot, purchase.grams))
      @post.add_keeper(purchase.lot, warehouse)
      @post.add_fillings([purchase.lot])

      // It may have completed a parked movement into a lot that's vouched for.
      suspects = @ledger.update_suspects()
      @post.update_all(@ledger, Set.of([purchase.lot]).union(suspects))
    }
    :split(split) => @move(
      Origin { warehouse, id: split.id },
      Movement { from: [split.from], into: split.into, loss: split.loss },
    )
    :blend(blend) => @move(
      Origin { warehouse, id: blend.id },
      Movement { from: blend.from, into: [blend.into], loss: blend.loss },
    )
    :ship(request) => @ship(warehouse, request)
    :ack(ack) => {
      party = Party.warehouse(warehouse)
      if not @post.acknowledge(party, ack.notice) {
        @post.answer(party, :refused(Refused {
          id: ack.id,
          why: "there has been no notice {ack.notice}",
        }))
      }
    }
    :withdraw(Withdrawal { id, purchase }) => {
      if not @ledger.withdraw(Origin { warehouse, id: purchase }) {
        why = "there is no refused purchase {purchase}"
        @post.answer(Party.warehouse(warehouse), :refused(Refused { id, why }))
      }
    }
    :take_back(sent_back) => if @take_back(warehouse, sent_back) is some(why) {
      @post.answer(Party.warehouse(warehouse), :refused(Refused { id: sent_back.id, why }))
    }
  }
}

fn Desk.move(edit self, origin: Origin, movement: Movement) {
  claim @ledger.heeds(origin, movement) and @shipments == old @shipments
  claim every source: LotName, lot: LotName {
    has(@ledger.holds.children, source, lot)
      == (has(old @ledger.holds.children, source, lot)
        or (movement.mixing().draws_on(source) and movement.makes(lot)))
  }

  claim every warehouse: PartyName, lot: LotName {
    @post.is_keeper(warehouse, lot)
      == ((old @post).is_keeper(warehouse, lot)
        or meaning.parts_place(movement.from + movement.into, origin.warehouse, warehouse, lot))
  }

  claim every lot: LotName { @post.has_added_filling(old @post, lot, movement.makes(lot)) }

  mixing = movement.mixing()
  touched = @ledger.follow(mixing)
  @post.refuse(@ledger.move(origin, movement))
  suspects = @ledger.update_suspects()
  @post.add_mixing(@ledger, origin.warehouse, mixing, touched.union(suspects))
  @refused_lines.add_movement(origin)
}

// Its line has had the refusal, so this gets no answer.
fn Desk.receive_mistyped(edit self, warehouse: PartyName, mistyped: Mistyped) {
  claim @has_taken_in(:mistyped(warehouse, mistyped), old self)

  // It only takes the place of its own warehouse's movement, under its own id.
  claim before Ledger.refuse_mistyped(_, replaced, _) {
    replaced?.id == mistyped.id and (replaced?.warehouse else warehouse) == warehouse
  }

  is_corrected = @has_corrected(warehouse, mistyped)
  touched = @ledger.follow(mistyped.mixing)
  if not is_corrected {
    origin = mistyped.id.map(id => Origin { warehouse, id })
    @ledger.refuse_mistyped(origin, mistyped.mixing)
    if origin is some(named) { @refused_lines.add_movement(named, mistyped.line) }
  }

  suspects = @ledger.update_suspects()
  @post.add_mixing(@ledger, warehouse, mistyped.mixing, touched.union(suspects))
}

fn Desk.has_corrected(self, warehouse: PartyName, mistyped: Mistyped) -> Bool {
  mistyped.id is some(id) and @refused_lines.is_corrected(Origin { warehouse, id }, mistyped.line)
}

fn Desk.ship(edit self, warehouse: PartyName, request: Request) {
  claim @has_taken_in(:warehouse(warehouse, :ship(request)), old self)

  prove every other: LotName { @post.is_up_to_date(@ledger, other) }
  Request { id, lot, grams } = request
  @post.add_keeper(lot, warehouse)
  if @ledger.ship(lot, grams) is some(denial) {
    @post.answer(
      Party.warehouse(warehouse),
      :denied(Denied { id, lot, why: explain_denial(denial) }),
    )
    @post.update_orders(@ledger, lot)
    return
  }

  (origin, party) = (Origin { warehouse, id }, Party.warehouse(warehouse))
  @post.add_shipped(lot, warehouse, grams)
  @post.answer(party, :cleared(Cleared { id, lot, grams }))
  proof shipping_needs_no_news(old @post, old @ledger, @post, @ledger, lot)
  @latest[origin] = @shipments.size
  @shipments.push(Shipment { origin, lot, grams, notice: @post.bags[party].count })
  prove every each in @shipments {
    each.returned == each.grams or @post.has_shipped(each.origin.warehouse, each.lot)
  } by {
    counts_each_shipment(@shipments, each.origin.warehouse, each.lot)
  }
}

// Puts the grams back in stock, unless it returns a reason not to.
fn Desk.take_back(edit self, warehouse: PartyName, sent_back: Return) -> Text? {
  claim @has_taken_in(:warehouse(warehouse, :take_back(sent_back)), old self)

  // One that's refused changes nothing, and no return changes a lot's history or its holds.
  claim if result is not none { identical(self, old self) }
  claim identical(@ledger.ancestry, old @ledger.ancestry)
    and identical(@ledger.holds, old @ledger.holds)

  Return { request, grams, .. } = sent_back
  at = @latest.get(Origin { warehouse, id: request })
    else return "there is no cleared request {request}"
  shipment = @shipments[at]
  if grams > shipment.still_out() {
    return "only {shipment.still_out()} g of request {request} are still out"
  }

  proof counts_each_shipment(@shipments, warehouse, shipment.lot)
  @ledger.take_back(shipment.lot, grams)
  @post.add_returned(shipment.lot, warehouse, grams)
  @shipments[at].returned += grams

  // If the clearance hasn't been sent, whatever the reason, it mustn't let the returned grams go.
  @post.cancel_clearance(Party.warehouse(warehouse), shipment.notice)

  // If the lot was used up, only those that shipped some have had its holds.
  prove every lot: LotName { lot == shipment.lot or @post.is_up_to_date(@ledger, lot) } by {
    prove (old self).post.is_up_to_date(old @ledger, lot)
  }

  @post.update_orders(@ledger, shipment.lot)
  prove every each in @shipments {
    each.returned == each.grams or @post.has_shipped(each.origin.warehouse, each.lot)
  } by {
    counts_each_shipment(@shipments, each.origin.warehouse, each.lot)
  }

  none
}

fn explain_denial(why: Denial) -> Text {
  match why {
    :held(failures) => "held by {holds.describe(failures)}"
    :unknown => "it, or one of its sources, hasn't been reported"
    :untested(lots) => "no passed test yet for {lots.sorted().join(", ")}"
    :too_little(left) => "only {left} g are left"
  }
}
