// Compares the desk with a slow model that keeps every report and works each answer out afresh.
import json
import random
import ./desk { Desk }
import ./feeds { reports_of }
import ./holds { Failure }
import ./lineage
import ./reports {
  Ack, Blend, Grams, LotName, Part, Party, PartyName, Pass, Purchase, Report, Request, Return,
  Sample, Split, Withdrawal,
}
import ./upgrades { Evidence, Rules, current_rules }
import ./views

const warehouses: List<PartyName> = ["huila", "cauca", "port"]

// A purchase or a movement.
data Making { warehouse: PartyName, id: Text?, from: List<Part>, into: List<Part> }

type Model {
  makings: List<Making> = [],
  refused_purchases: List<(PartyName, Purchase)> = [],
  passes: List<Pass> = [],
  failures: List<Sample> = [],
  // These are among the failures too.
  recalls: List<Sample> = [],
  // What each lot was booked from, which is taken from the desk.
  booked: Map<LotName, List<LotName>> = Map(),
  asked: List<(PartyName, LotName)> = [],
  cleared: List<(PartyName, Request)> = [],
  // Each return that was taken, as its request's place in `cleared`, and its grams.
  returns: List<(Int, Grams)> = [],
  // What each warehouse had to chase when each of its holds was made, by the notice's number.
  chased: Map<(PartyName, Int), Int> = Map(),
}

fn names(parts: [Part], lot: Str) -> Bool { parts.any(part => part.lot == lot) }

// The lot, and every lot that it contains some of.
fn Model.contents(self, lot: LotName) -> Set<LotName> { trace_back(lot, @makings) }

fn trace_back(lot: LotName, makings: [Making]) -> Set<LotName> {
  var found = Set.of([lot]), size = 0
  while size < found.size {
    size = found.size
    for making in makings {
      if making.into.any(part => found.has(part.lot)) {
        found.extend(making.from.map(part => part.lot))
      }
    }
  }

  found
}

// A pass of the lot names the test.
fn Model.is_retested(self, lot: LotName, sample: Sample) -> Bool {
  @passes.any(pass => pass.lot == lot and pass.retest_of.has("lab/{sample.id}"))
}

// The two lots share a source that isn't vouched for, once the lots that are have been cut off from
// those that they were booked from.
fn Model.is_relative(self, lot: LotName, recall: Sample) -> Bool {
  uncut = @makings.flat_map(making => making.into.map(made => {
    cut = if @is_retested(made.lot, recall) { @booked.get(made.lot) else [] } else { [] }
    Making { ..making, from: making.from.filter(part => not cut.has(part.lot)), into: [made] }
  }))

  shared = trace_back(lot, uncut).intersection(trace_back(recall.lot, uncut))
  shared.any(source => not @is_retested(source, recall))
}

fn Model.holds_on(self, lot: LotName) -> Set<Failure> {
  contents = @contents(lot)
  Set.of(@failures.filter_map(sample => {
    if @is_retested(sample.lot, sample) { return none }
    suspect = not contents.has(sample.lot)
    if suspect and not (@recalls.has(sample) and @is_relative(lot, sample)) { return none }
    Failure { lot: sample.lot, test: "lab/{sample.id}", suspect }
  }))
}

fn Model.is_known(self, lot: LotName) -> Bool {
  @contents(lot).all(source => @makings.any(making => names(making.into, source)))
}

fn Model.has_passed(self, lot: LotName) -> Bool {
  @contents(lot).all(source => {
    is_purchase = @makings.any(making => making.from.is_empty() and names(making.into, source))
    not is_purchase or @passes.any(pass => pass.lot == source)
  })
}

// The cleared requests, each with just the grams that are still out, if any are.
fn Model.still_out(self) -> List<(PartyName, Request)> {
  List.filled_by(@cleared.size, at => at).filter_map(at => {
    (by, request) = @cleared[at]
    (by, Request { ..request, grams: try Grams.of(@grams_out(at)) })
  })
}

fn Model.grams_out(self, at: Int) -> Int {
  @cleared[at].1.grams - @returns.sum(((of, grams)) => if of == at { grams } else { 0 })
}

fn Model.request_of(self, warehouse: PartyName, sent: Return) -> Int? {
  @cleared.find_last_where(((by, request)) => by == warehouse and request.id == sent.request)
}

fn Model.refusal_of(self, warehouse: PartyName, sent: Return) -> Text? {
  at = @request_of(warehouse, sent) else return "there is no cleared request {sent.request}"
  if sent.grams <= @grams_out(at) { return none }
  "only {@grams_out(at)} g of request {sent.request} are still out"
}

// This supposes that every report is true, so that none is refused.
fn Model.grams_left(self, lot: LotName) -> Int {
  var left = -@still_out().sum(((_, request)) => if request.lot == lot { request.grams } else { 0 })
  for making in @makings.filter(each => each.from.all(part => @is_known(part.lot))) {
    for part in making.into {
      if part.lot == lot { left += part.grams }
    }

    for part in making.from {
      if part.lot == lot { left -= part.grams }
    }
  }

  left
}

// The reports, whatever the books made of them, put more into the lot than has come out.
fn Model.may_have_some(self, lot: LotName) -> Bool {
  @makings.sum(making => grams_in(making.into, lot) - grams_in(making.from, lot))
    > @still_out().sum(((_, request)) => if request.lot == lot { request.grams } else { 0 })
}

fn grams_in(parts: [Part], lot: LotName) -> Int {
  parts.sum(part => if part.lot == lot { part.grams } else { 0 })
}

fn Model.has_handled(self, warehouse: PartyName, lot: LotName) -> Bool {
  @asked.has((warehouse, lot)) or @makings.any(making => (making.from + making.into).any(part => {
    part.lot == lot and (making.warehouse == warehouse or part.to == warehouse)
  }))
}

// The splits and blends that no later one has corrected, whatever became of them. One with no id
// corrects nothing, and can't be corrected.
fn Model.uncorrected(self) -> List<Making> {
  movements = @makings.filter(making => not making.from.is_empty())
  latest = Map.of(movements, making => ((making.warehouse, making.id), making)).values()
  latest + movements.filter(making => making.id is none)
}

// Returns "cleared", or why not. All that it takes from the desk is what's on the books. A request
// in an old journal was judged by those alone, or without the refused purchases.
fn Model.answer(self, office: Desk, request: Request, evidence: Evidence) -> Text {
  books = office.ledger.ancestry.sources
  booked = books.map((lot, sources) => Making {
    warehouse: "any",
    id: "",
    from: sources.map(source => Part { lot: source, grams: 1 }),
    into: [Part { lot, grams: 1 }],
  })

  is_old = evidence is :booked_only
  history = trace_back(request.lot, if is_old { booked } else { booked + @uncorrected() }).keys()
  if not @holds_on(request.lot).is_empty() { return "held" }
  has_other_coffee =
    evidence is :all_reports and @refused_purchases.any(((_, bought)) => history.has(bought.lot))
  if has_other_coffee or history.any(lot => not books.has(lot)) {
    return "it, or one of its sources, hasn't been reported"
  }

  untested =
    history.filter(lot => books[lot].is_empty() and not @passes.any(pass => pass.lot == lot))
  if not untested.is_empty() {
    return "no passed test yet for {untested.sorted().join(", ")}"
  }

  left = office.ledger.stock.grams[request.lot]
  if left < request.grams { "only {left} g are left" } else { "cleared" }
}

// Returns true if the desk cleared a request.
fn step(edit model: Model, edit office: Desk, report: Report) -> Bool {
  shipments = office.shipments.size
  is_repeat = office.has_seen(report)
  grams_bought = office.ledger.stock.bought
  office.receive(report)
  is_cleared = office.shipments.size > shipments
  if is_repeat { return is_cleared }
  record(edit model, report, is_cleared)
  model.booked = office.ledger.ancestry.sources
  if report is :warehouse(buyer, :purchase(bought)) and office.ledger.stock.bought == grams_bought {
    model.refused_purchases.push((buyer, bought))
  }

  is_cleared
}

fn record(edit model: Model, report: Report, is_cleared: Bool) {
  match report {
    :lab(_, :passed(pass)) => model.passes.push(pass)
    :lab(_, :failed(sample)) => model.failures.push(sample)
    :lab(_, :recall(sample)) => {
      model.failures.push(sample)
      model.recalls.push(sample)
    }
    :warehouse(warehouse, :purchase(bought)) => model.makings.push(Making {
      warehouse,
      id: bought.id,
      from: [],
      into: [Part { lot: bought.lot, grams: bought.grams }],
    })
    :warehouse(warehouse, :split(split)) =>
      model.makings.push(Making { warehouse, id: split.id, from: [split.from], into: split.into })
    :warehouse(warehouse, :blend(blend)) =>
      model.makings.push(Making { warehouse, id: blend.id, from: blend.from, into: [blend.into] })
    :warehouse(warehouse, :ship(request)) => {
      model.asked.push((warehouse, request.lot))
      if is_cleared { model.cleared.push((warehouse, request)) }
    }
    :warehouse(warehouse, :withdraw(withdrawal)) => model.refused_purchases.retain(
      ((buyer, bought)) => { buyer != warehouse or bought.id != withdrawal.purchase }
    )
    :warehouse(warehouse, :take_back(sent)) => if model.refusal_of(warehouse, sent) is none {
      model.returns.push((model.request_of(warehouse, sent) else panic("it's taken"), sent.grams))
    }
    else => {}
  }
}

// A warehouse that may have some of a lot, or shipped some, has been told just what holds it. No
// warehouse is left with a hold that's out of date.
fn check_orders(model: Model, office: Desk, lots: [LotName]) {
  still_out = model.still_out()
  for lot in lots {
    expected = model.holds_on(lot)
    is_some_left = office.ledger.stock.grams.get(lot) != 0 or model.may_have_some(lot)
    for warehouse in warehouses {
      edition = office.post.bags.get(Party.warehouse(warehouse))?.told(lot)
      expect edition is none or edition == office.ledger.holds.edition(lot)
      told = Set.of(if edition is none { [] } else { office.ledger.holds.on(lot) })
      has_shipped = still_out.any(((by, request)) => by == warehouse and request.lot == lot)
      if not model.has_handled(warehouse, lot) {
        expect told.is_empty()
      } else if has_shipped or is_some_left or not told.is_empty() {
        expect told == expected
      }
    }
  }
}

// What would be sent now is true, and `departed` has just the grams that are held and still out. A
// hold keeps its words, so this has to be called after each report if there are returns.
fn check_notices(edit model: Model, office: Desk) {
  still_out = model.still_out()
  for warehouse in warehouses {
    for due in office.due(Party.warehouse(warehouse), 0) {
      match due.message {
        :hold(hold) => {
          expect Set.of(hold.failed) == model.holds_on(hold.lot)
          shipped = still_out.sum(((by, request)) => {
            if by == warehouse and request.lot == hold.lot { request.grams } else { 0 }
          })

          expect hold.shipped == model.chased.get_or_insert((warehouse, due.number), shipped)
        }
        :lift(lift) => expect model.holds_on(lift.lot).is_empty()
        :cleared(cleared) => {
          expect model.holds_on(cleared.lot).is_empty()
          request = Request { id: cleared.id, lot: cleared.lot, grams: cleared.grams }
          expect still_out.has((warehouse, request))
        }
        :denied(_) | :refused(_) => {}
      }
    }
  }

  expect views.departed(office).map(line => copy line.cut(',').0)
    == still_out
      .filter(((_, request)) => not model.holds_on(request.lot).is_empty())
      .map(((by, request)) => "{request.lot}: {request.grams} g left {by} on request {request.id}")
}

// Makes up a season in which every report is true, and shuffles its reports.
fn season(seed: u64) -> (List<Report>, List<LotName>) {
  var rng = random.new(seed), all = List<Report>(), lots = List<Part>()
  for n in 0..12 {
    warehouse = warehouses[rng.below(3)]
    var from = List<Part>()
    for edit lot in lots {
      if from.size < 3 and lot.grams > 40 and rng.below(lots.size) == 0 {
        taken = 8 + rng.below(lot.grams / 2)
        from.push(Part { lot: lot.lot, grams: taken })
        lot.grams -= taken
      }
    }

    loss = rng.below(3)
    grams = from.sum(part => part.grams) - loss
    made = Part {
      lot: "L{n}",
      grams: if from.is_empty() { 1000 } else { grams },
      to: warehouses[rng.below(3)],
    }

    match from {
      [] => {
        all.push(:warehouse(warehouse, :purchase(Purchase {
          id: "{n}",
          lot: made.lot,
          grams: made.grams,
        })))

        if rng.below(8) > 0 {
          all.push(:lab("lab", :passed(Pass { id: "p{n}", lot: made.lot })))
        }

        lots.push(made)
      }
      [source] => {
        into = [Part { ..made, grams: grams / 2 }, Part { lot: "M{n}", grams: grams - grams / 2 }]
        all.push(:warehouse(warehouse, :split(Split { id: "{n}", from: source, into, loss })))
        lots.extend(into)
      }
      else => {
        all.push(:warehouse(warehouse, :blend(Blend { id: "{n}", from, into: made, loss })))
        lots.push(made)
      }
    }

    if rng.below(4) == 0 {
      all.push(:lab("lab", :failed(Sample { id: "f{n}", lot: made.lot })))
      if rng.below(3) == 0 {
        all.push(:lab("lab", :recall(Sample { id: "f{n}", lot: made.lot })))
      }

      retest = Pass { id: "r{n}", lot: made.lot, retest_of: ["lab/f{n}"] }
      if rng.below(3) > 0 { all.push(:lab("lab", :passed(retest))) }
    }
  }

  for lot in lots {
    if rng.below(3) == 0 {
      retest_of = List.filled_by(12, n => "lab/f{n}").filter(_ => rng.below(2) == 0)
      all.push(:lab("lab", :passed(Pass { id: "v", lot: lot.lot, retest_of })))
    }

    all.push(:warehouse(warehouses[rng.below(3)], :ship(Request {
      id: lot.lot,
      lot: lot.lot,
      grams: lot.grams,
    })))
  }

  rng.shuffle(edit all)
  (all, lots.map(lot => lot.lot))
}

test "a season's reports, in any order, give the model's clearances, holds and grams" (seed: u64) {
  set_time_limit(120s)
  (all, lots) = season(seed)
  var model = Model {}, office = Desk.new()
  for report in all {
    is_cleared = step(edit model, edit office, report)
    if report is :warehouse(_, :ship(Request { lot, .. })) {
      expect is_cleared
        == (model.is_known(lot) and model.has_passed(lot) and model.holds_on(lot).is_empty())
    }

    check_orders(model, office, lots)
    check_notices(edit model, office)
  }

  expect office.ledger.parking.movements.is_empty()
  for lot in lots {
    expect office.ledger.stock.grams.get(lot) == model.grams_left(lot)
  }
}

// With so few names and grams, reports often clash, overdraw a lot or go round in a circle.
type Name = a | b | c | d
type Few = Int where 0 <= it <= 2

type Muddle =
  | buy(Few, Name)
  | split(Few, Name, Name, Name, Few)
  | blend(Few, Name, Name, Name, Few)
  | ship(Few, Name)
  | fail_test(Few, Name)
  | recall(Few, Name)
  | retest(Few, Name)
  | ack(Few, Few)

fn part(name: Name, grams: Grams) -> Part { Part { lot: name.name, grams } }

fn Muddle.report(self, id: Text) -> Report {
  match self {
    :buy(at, lot) => :warehouse(warehouses[at], :purchase(Purchase { id, lot: lot.name, grams: 2 }))
    :split(at, from, left, right, reused) => :warehouse(warehouses[at], :split(Split {
      id: "{reused}",
      from: part(from, 2),
      into: [part(left, 1), part(right, 1)],
    }))
    :blend(at, left, right, into, loss) => :warehouse(warehouses[at], :blend(Blend {
      id,
      from: [part(left, 1), part(right, 1)],
      into: part(into, 2),
      loss,
    }))
    :ship(at, lot) => :warehouse(warehouses[at], :ship(Request { id, lot: lot.name, grams: 1 }))
    :fail_test(test, lot) => :lab("lab", :failed(Sample { id: "{test}", lot: lot.name }))
    :recall(test, lot) => :lab("lab", :recall(Sample { id: "{test}", lot: lot.name }))
    :retest(test, lot) =>
      :lab("lab", :passed(Pass { id, lot: lot.name, retest_of: ["lab/{test}"] }))
    :ack(at, notice) => :warehouse(warehouses[at], :ack(Ack { id, notice }))
  }
}

test "however muddled the reports are, held coffee is never cleared, and its keepers are told" (
  muddles: List<Muddle>,
) {
  set_time_limit(120s)
  var model = Model {}, office = Desk.new()
  for n, muddle in muddles {
    if step(edit model, edit office, muddle.report("n{n}")) and muddle is :ship(_, lot) {
      expect model.holds_on(lot.name).is_empty()
    }

    check_orders(model, office, Name.all.map(name => name.name))
  }
}

fn any_part(edit rng: random.Rng) -> Part { Part { lot: "L{rng.below(8)}", grams: 2 } }

// Makes up a report from so few names, ids and grams that movements are parked, refused for every
// reason, and corrected. Requests are frequent, so that they come between all of those, and so are
// withdrawals, or every lot would soon be blocked.
fn slip(edit rng: random.Rng, id: Text) -> Report {
  warehouse = warehouses[rng.below(2)]
  (a, b, c) = (any_part(edit rng), any_part(edit rng), any_part(edit rng))
  reused = "{rng.below(2)}"
  loss = if rng.below(5) == 0 { 1 } else { 0 }
  match rng.below(81) {
    0 => :lab("lab", :failed(Sample { id: "f", lot: a.lot }))
    1..=12 => :lab("lab", :passed(Pass { id, lot: a.lot, retest_of: ["lab/f"] }))
    13..=22 =>
      :warehouse(warehouse, :purchase(Purchase { id: reused, lot: a.lot, grams: 1 + rng.below(9) }))
    23..=26 => :warehouse(warehouse, :blend(Blend { id: reused, from: [a], into: b, loss }))
    27..=30 => :warehouse(warehouse, :blend(Blend {
      id: reused,
      from: [a, b],
      into: Part { ..c, grams: 4 },
      loss,
    }))
    31..=34 => :warehouse(warehouse, :split(Split {
      id: reused,
      from: Part { ..a, grams: 4 },
      into: [b, c],
      loss,
    }))
    35..=54 => :warehouse(warehouse, :withdraw(Withdrawal { id, purchase: reused }))
    55 => :lab("lab", :recall(Sample { id: "f", lot: a.lot }))
    else => :warehouse(warehouse, :ship(Request { id, lot: a.lot, grams: 1 }))
  }
}

// Returns what the warehouse is told, in the words of `Model.answer`.
fn answer_given(office: Desk, warehouse: PartyName, id: Str) -> Text {
  for _, message in office.post.bags[Party.warehouse(warehouse)].pending {
    if message is :cleared(cleared) and cleared.id == id { return "cleared" }
    if message is :refused(refused) and refused.id == id { return refused.why }
    if message is :denied(denied) and denied.id == id {
      return if denied.why.starts_with("held by ") { "held" } else { denied.why }
    }
  }

  "no answer"
}

test "each answer follows from the books and every uncorrected report" (seed: u64) {
  set_time_limit(120s)
  var rng = random.new(seed)
  for _ in 0..10 {
    var model = Model {}, office = Desk.new()
    upgrade = if rng.below(2) == 0 { 0 } else { rng.below(140) }
    second_upgrade = if rng.below(2) == 0 { upgrade } else { upgrade + rng.below(200) }
    for n in 0..140 {
      evidence: Evidence = if n < upgrade {
        :booked_only
      } else if n < second_upgrade {
        :booked_and_refused
      } else {
        :all_reports
      }

      if n == 0 or n == upgrade or n == second_upgrade {
        office.set_rules(Rules { ..current_rules, evidence })
      }

      report = slip(edit rng, "n{n}")
      if report is :warehouse(warehouse, :ship(request)) {
        expected = model.answer(office, request, evidence)
        _ = step(edit model, edit office, report)
        expect answer_given(office, warehouse, request.id) == expected
      } else if not office.has_seen(report) {
        _ = step(edit model, edit office, report)
      }
    }
  }
}

test "as lots fail and are retested again and again, every notice that's due is true" (seed: u64) {
  set_time_limit(120s)
  var rng = random.new(seed), model = Model {}, office = Desk.new()
  lots = List<LotName>.filled_by(8, n => "L{n}")
  for n in 0..160 {
    (lot, test) = (any_part(edit rng).lot, rng.below(2))
    report: Report = match rng.below(8) {
      0 => :lab("lab", :failed(Sample { id: "{n}", lot }))
      1 | 2 if model.failures.last_items(2).get(test) is some(sample) =>
        :lab("lab", :passed(Pass { id: "{n}", lot: sample.lot, retest_of: ["lab/{sample.id}"] }))
      3 => :warehouse(warehouses[rng.below(2)], :ack(Ack { id: "{n}", notice: rng.below(n + 1) }))
      else => slip(edit rng, "n{n}")
    }

    if office.has_seen(report) { continue }
    _ = step(edit model, edit office, report)
    check_orders(model, office, lots)
    check_notices(edit model, office)
  }
}

// Returns a line that means the same as a split's or a blend's, and whether it still has its id.
fn mistype(edit rng: random.Rng, line: Str) -> (Text, Bool) {
  (right, wrong, has_id) = match rng.below(8) {
    0 => (`"grams":2`, `"grams":1.5`, true)
    1 => (`"grams":2`, `"grams":"2"`, true)
    2 => (`"grams":2`, `"grams":NaN`, true)
    3 => (`"grams":2`, `"grams":0`, true)
    4 => (`"loss":`, `"loss":-1`, true)
    5 => return (line.replace(`"id":"0"`, `"id":0`).replace(`"id":"1"`, `"id":1`), true)
    6 => (`"id":`, `"id":null,"number":`, false)
    else => (`"id":`, `"number":`, false)
  }

  (line.replace(right, wrong), has_id)
}

test "a mistyped movement counts as a refused one, even if an earlier version read it first" (
  seed: u64,
) {
  set_time_limit(120s)
  var rng = random.new(seed), model = Model {}, office = Desk.new()
  var written = Set<(Party, Text)>()
  lots = List<LotName>.filled_by(8, n => "L{n}")
  upgrade = if rng.below(2) == 0 { 0 } else { rng.below(100) }
  for n in 0..160 {
    if n == upgrade {
      for (party, line) in written {
        for report in reports_of(party, line) { office.receive(report) }
      }
    }

    report = slip(edit rng, "n{n}")
    match report {
      :warehouse(warehouse, sent) if sent is :split(_) | :blend(_) and rng.below(2) == 0 => {
        party = Party.warehouse(warehouse)
        (line, has_id) = mistype(edit rng, json.encode(sent))
        if not written.add((party, line)) { continue }
        record(edit model, report, is_cleared: false)
        if not has_id { model.makings[model.makings.size - 1].id = none }

        // The earlier version took nothing from the line but its refusal.
        found = reports_of(party, line)
        for each in if n < upgrade { found[..1] } else { found } { office.receive(each) }
      }
      :warehouse(warehouse, :ship(request)) if n >= upgrade => {
        expected = model.answer(office, request, :all_reports)
        _ = step(edit model, edit office, report)
        expect answer_given(office, warehouse, request.id) == expected
      }
      else => { _ = step(edit model, edit office, report) }
    }

    if n >= upgrade { check_orders(model, office, lots) }
  }
}

// Makes up a family of lots, with two recalls and some vouching. Most movements can be booked once
// their sources are. The rest top up any lot from any other, so they may go round in a circle.
fn family(edit rng: random.Rng, lots: [LotName]) -> List<Report> {
  var all = List<Report>()
  for n, lot in lots {
    // Each lot has enough for all the later ones.
    grams = 3.pow(lots.size - n)
    sources = Set.of(List.filled_by(min(n, rng.below(4)), _ => lots[rng.below(n)]))
    from = sources.map(source => Part { lot: source, grams })
    into = Part { lot, grams: grams * max(from.size, 1) }
    all.push(:warehouse("huila", match from {
      [] => :purchase(Purchase { id: lot, lot, grams })
      else => :blend(Blend { id: lot, from, into })
    }))

    if rng.below(4) == 0 {
      source = Part { lot: lots[rng.below(lots.size)], grams: 1 }
      all.push(:warehouse("cauca", :blend(Blend { id: lot, from: [source], into })))
    }

    for test in ["lab/1", "lab/2"] {
      if rng.below(4) == 0 {
        all.push(:lab("lab", :passed(Pass { id: test, lot, retest_of: [test] })))
      }
    }
  }

  for id in ["1", "2"] {
    all.push(:lab("lab", :recall(Sample { id, lot: lots[rng.below(lots.size)] })))
  }

  all
}

test "recalls hold just the model's lots after every report, and the same ones in any order" (
  seed: u64,
) {
  set_time_limit(120s)
  var rng = random.new(seed), outcomes = List<List<Set<Failure>>>()
  lots = List<LotName>.filled_by(10, n => "L{n}")
  var all = family(edit rng, lots)
  for _ in 0..3 {
    var model = Model {}, office = Desk.new()
    for report in all {
      _ = step(edit model, edit office, report)
      for lot in lots {
        expect Set.of(office.ledger.holds.on(lot)) == model.holds_on(lot)
      }
    }

    check_orders(model, office, lots)
    check_notices(edit model, office)
    outcomes.push(lots.map(lot => Set.of(office.ledger.holds.on(lot))))
    rng.shuffle(edit all)
  }

  expect outcomes.all(outcome => outcome == outcomes[0])
}

test "trace lists what a recall with no vouching would reach, each lot in its group" (seed: u64) {
  set_time_limit(120s)
  var rng = random.new(seed), model = Model {}, office = Desk.new()
  lots = List<LotName>.filled_by(12, n => "L{n}").sorted()
  for report in family(edit rng, lots) { _ = step(edit model, edit office, report) }

  traced = lots[rng.below(lots.size)]
  made = lots.filter(lot => lot != traced and model.contents(lot).has(traced))
  others = lots.filter(lot => lot != traced and not made.has(lot))
  sources = others.filter(lot => model.contents(traced).has(lot))
  recall = Sample { id: "never named", lot: traced }
  related = others.filter(lot => not sources.has(lot) and model.is_relative(lot, recall))

  lines = lineage.lines(office, traced)
  expect lines[..lines.size - 1].map(line => copy line.cut(':').0.cut_text(" (").0)
    == sources.map(lot => "source {lot}")
      + ["lot {traced}"]
      + made.map(lot => "made {lot}")
      + related.map(lot => "related {lot}")
}

// Makes up a report about a few small lots, which are often used up, returned and held.
fn come_and_go(edit rng: random.Rng, model: Model, lots: [LotName], id: Text) -> Report {
  (warehouse, lot) = (warehouses[rng.below(3)], lots[rng.below(lots.size)])
  (request, grams): (Text, Grams) = ("{rng.below(3)}", 1 + rng.below(4))
  match rng.below(16) {
    0 => :lab("lab", :failed(Sample { id, lot }))
    1 | 2 if model.failures.last() is some(sample) =>
      :lab("lab", :passed(Pass { id, lot: sample.lot, retest_of: ["lab/{sample.id}"] }))
    3 => :warehouse(warehouse, :blend(Blend {
      id,
      from: [Part { lot, grams }],
      into: Part { lot: lots[rng.below(lots.size)], grams, to: warehouses[rng.below(3)] },
    }))
    4..=9 => :warehouse(warehouse, :ship(Request { id: request, lot, grams }))
    else => :warehouse(warehouse, :take_back(Return { id, request, grams }))
  }
}

test "returns give the model's refusals, grams, holds and departures" (seed: u64) {
  set_time_limit(120s)
  var rng = random.new(seed), model = Model {}, office = Desk.new()
  lots = List<LotName>.filled_by(4, n => "L{n}")
  for lot in lots[..3] {
    _ = step(edit model, edit office, :lab("lab", :passed(Pass { id: lot, lot })))
    bought = Purchase { id: lot, lot, grams: 4 }
    _ = step(edit model, edit office, :warehouse("huila", :purchase(bought)))
  }

  for n in 0..100 {
    report = come_and_go(edit rng, model, lots, "n{n}")
    if office.has_seen(report) { continue }
    match report {
      :warehouse(warehouse, :take_back(sent)) => {
        refusal = model.refusal_of(warehouse, sent)
        var grams = copy office.ledger.stock.grams
        if refusal is none and model.request_of(warehouse, sent) is some(at) {
          grams[model.cleared[at].1.lot] += sent.grams
        }

        _ = step(edit model, edit office, report)
        expect answer_given(office, warehouse, sent.id) == (refusal else "no answer")
        expect office.ledger.stock.grams == grams
      }
      :warehouse(_, :ship(request)) => {
        expected = model.answer(office, request, :all_reports)
        expect step(edit model, edit office, report) == (expected == "cleared")
      }
      else => { _ = step(edit model, edit office, report) }
    }

    expect office.ledger.stock.shipped == model.still_out().sum(((_, request)) => request.grams)
    check_orders(model, office, lots)
    check_notices(edit model, office)
  }
}

// Returns the latest hold that's due on each lot, with its number.
fn holds_due(office: Desk, party: Party) -> Map<LotName, (Int, List<Failure>)> {
  Map.of_pairs(office.due(party, 0).filter_map(due => {
    :hold(hold) = due.message else return none
    (hold.lot, (due.number, hold.failed))
  }))
}

test "a hold gets a new number just when its list changes, and new entries go last" (seed: u64) {
  set_time_limit(120s)
  var rng = random.new(seed), office = Desk.new()
  lots = List<LotName>.filled_by(8, n => "L{n}")
  var all = family(edit rng, lots)
  for _ in 0..20 {
    (id, lot) = ("{rng.below(4)}", lots[rng.below(lots.size)])
    all.push(:lab("lab", match rng.below(4) {
      0 => :failed(Sample { id, lot })
      1 => :recall(Sample { id, lot })
      else => :passed(Pass { id, lot, retest_of: ["lab/{id}", "lab/{rng.below(4)}"] })
    }))
  }

  rng.shuffle(edit all)
  huila = Party.warehouse("huila")
  for report in all {
    (earlier, count) = (holds_due(office, huila), office.post.bags.get(huila)?.count else 0)
    office.receive(report)
    for lot, (number, failed) in holds_due(office, huila) {
      (old_number, old_failed) = earlier.get(lot) else (0, [])
      expect (number == old_number) == (failed == old_failed)
      expect failed.starts_with(old_failed.filter(failure => failed.has(failure)))
    }

    // No number is used up on a notice that's replaced at once.
    bag = office.post.bags.get(huila) else continue
    for number in count + 1..=bag.count { expect bag.pending.has(number) }
  }
}
