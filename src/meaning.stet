// What each report says, in the terms that the desk's claims use. No code uses these, so that a
// slip in handing a report's fields to the rules can't be in both.
import ./holds { Failure, Retest }
import ./parking { Origin }
import ./reports { Grams, LotName, Mention, Mistyped, Part, PartyName, Report }
import ./stock { Movement }

// The warehouse has named the lot, or is being sent some of it.
pub spec fn places(report: Report, warehouse: PartyName, lot: LotName) -> Bool {
  if report is :mistyped(sender, Mistyped { mixing, .. }) {
    return mentions_place(mixing.from + mixing.into, sender, warehouse, lot)
  }

  :warehouse(sender, sent) = report else return false
  match sent {
    :purchase(purchase) => sender == warehouse and purchase.lot == lot
    :ship(request) => sender == warehouse and request.lot == lot
    :split(split) => parts_place([split.from] + split.into, sender, warehouse, lot)
    :blend(blend) => parts_place(blend.from + [blend.into], sender, warehouse, lot)
    :ack(_) | :withdraw(_) | :take_back(_) => false
  }
}

pub spec fn parts_place(
  parts: [Part],
  sender: PartyName,
  warehouse: PartyName,
  lot: LotName,
) -> Bool {
  any part in parts {
    part.lot == lot and (sender == warehouse or part.to == warehouse)
  }
}

pub spec fn mentions_place(
  mentions: [Mention],
  sender: PartyName,
  warehouse: PartyName,
  lot: LotName,
) -> Bool {
  any mention in mentions {
    mention.lot == lot and (sender == warehouse or mention.to == warehouse)
  }
}

// Some of the source went into the lot.
pub spec fn mixes(report: Report, source: LotName, lot: LotName) -> Bool {
  match report {
    :warehouse(_, :split(split)) => split.from.lot == source
      and any part in split.into { part.lot == lot }
    :warehouse(_, :blend(blend)) => blend.into.lot == lot
      and any part in blend.from { part.lot == source }
    :mistyped(_, mistyped) => mistyped.mixing.draws_on(source) and mistyped.mixing.makes(lot)
    else => false
  }
}

// Some coffee was bought as the lot, or went into it.
pub spec fn fills(report: Report, lot: LotName) -> Bool {
  match report {
    :warehouse(_, :purchase(purchase)) => purchase.lot == lot
    :warehouse(_, :split(split)) => any part in split.into { part.lot == lot }
    :warehouse(_, :blend(blend)) => blend.into.lot == lot
    :mistyped(_, mistyped) => mistyped.mixing.makes(lot)
    else => false
  }
}

pub spec fn moves(report: Report, origin: Origin, movement: Movement) -> Bool {
  match report {
    :warehouse(warehouse, :split(split)) => origin == Origin { warehouse, id: split.id }
      and movement == Movement { from: [split.from], into: split.into, loss: split.loss }
    :warehouse(warehouse, :blend(blend)) => origin == Origin { warehouse, id: blend.id }
      and movement == Movement { from: blend.from, into: [blend.into], loss: blend.loss }
    else => false
  }
}

pub spec fn buys(report: Report, lot: LotName, grams: Grams) -> Bool {
  report is :warehouse(_, :purchase(purchase)) and purchase.lot == lot and purchase.grams == grams
}

pub spec fn buys_as(report: Report, origin: Origin, lot: LotName) -> Bool {
  report is :warehouse(warehouse, :purchase(purchase))
    and origin == Origin { warehouse, id: purchase.id }
    and purchase.lot == lot
}

pub spec fn withdraws(report: Report, origin: Origin) -> Bool {
  report is :warehouse(warehouse, :withdraw(withdrawal))
    and origin == Origin { warehouse, id: withdrawal.purchase }
}

pub spec fn asks(report: Report, origin: Origin, lot: LotName, grams: Grams) -> Bool {
  report is :warehouse(warehouse, :ship(request))
    and origin == Origin { warehouse, id: request.id }
    and request.lot == lot
    and request.grams == grams
}

// How many grams it says have come back of the request with this origin.
pub spec fn grams_back(report: Report, origin: Origin) -> Int {
  :warehouse(warehouse, :take_back(sent)) = report else return 0
  if origin == Origin { warehouse, id: sent.request } { sent.grams } else { 0 }
}

// A failure with no id is named by its laboratory's number.
pub spec fn finds(report: Report, failure: Failure, numbers: Map<PartyName, Int>) -> Bool {
  not failure.suspect and match report {
    :lab(lab, :failed(sample) | :recall(sample)) =>
      failure.lot == sample.lot and failure.test == "{lab}/{sample.id}"
    :unnamed(lab, unnamed) => failure.lot == unnamed.lot
      and numbers.get(lab) is some(number)
      and failure.test == "{lab}/?{number}"
    else => false
  }
}

// The failure that it finds is a recall.
pub spec fn recalls(report: Report) -> Bool {
  report is :lab(_, :recall(_)) or (report is :unnamed(_, unnamed) and unnamed.is_recall)
}

pub spec fn retests(report: Report, retest: Retest) -> Bool {
  report is :lab(_, :passed(pass)) and retest.lot == pass.lot and pass.retest_of.has(retest.test)
}

pub spec fn passes(report: Report, lot: LotName) -> Bool {
  report is :lab(_, :passed(pass)) and pass.lot == lot
}
