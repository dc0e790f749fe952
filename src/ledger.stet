// Joins the books, the ancestry and the holds, and decides what may ship.
import ./ancestry { Ancestry }
import ./holds { Failure, Holds, Retest }
import ./links { has }
import ./parking { Origin, Parking }
import ./recalls { Recalls, Sources }
import ./reports { Grams, LotName, Mixing, Part }
import ./stock { Movement, Stock, has_repeat }
import ./suspects
import ./upgrades { Rules }

pub type Ledger {
  pub readonly stock: Stock = Stock.new(),
  pub readonly ancestry: Ancestry = Ancestry.new(),
  pub readonly holds: Holds = Holds.new(),
  pub readonly parking: Parking = Parking.new(),
  pub readonly recalls: Recalls = Recalls.new(),
  // The report that each purchase on the books came in.
  pub readonly bought_by: Map<LotName, Origin> = Map(),
}
  claim every lot: LotName { @stock.grams.has(lot) == @ancestry.sources.has(lot) }

  // Holds follow every movement on the books.
  claim every parent: LotName, child: LotName {
    if @ancestry.is_booked_source(parent, child) { has(@holds.children, parent, child) }
  }

  // They follow the parked and the refused ones too.
  claim every _, movement in @parking.movements { is_followed(@holds, movement.mixing()) }
  claim every _, mixing in @ancestry.refused_movements.by_origin { is_followed(@holds, mixing) }
  claim every source: LotName, lot: LotName {
    if has(@ancestry.refused_movements.lasting, lot, source) { has(@holds.children, source, lot) }
  }

  // A parked movement is sound in itself, and none of its new lots is on the books.
  claim every _, movement in @parking.movements {
    movement.is_well_formed() and every part in movement.into { not @stock.grams.has(part.lot) }
  }

  // Recalls follow the same movements and passes as holds do, and the suspects are where they
  // reach.
  claim has_same_facts(@recalls, @holds, @ancestry.sources)

  // No movement stays parked once its sources are known.
  claim every pub method {
    if (old self).is_settled() { @is_settled() }
  }

  // No link is ever forgotten, and only a pass can end a hold.
  claim every method {
    every parent: LotName, child: LotName {
      if has(old @holds.children, parent, child) { has(@holds.children, parent, child) }
    }
  }

  claim every method except [pass_test] {
    every failure: Failure {
      if (old @holds).stands(failure) { @holds.stands(failure) }
    }
  }

  // Only these change the holds and the passes.
  claim every method except [follow] { identical(@holds.children, old @holds.children) }
  claim every method except [follow, fail_test, pass_test, update_suspects] {
    identical(@holds, old @holds)
  }
  claim every method except [fail_test] {
    identical(@holds.failed, old @holds.failed)
      and identical(@recalls.routes.recalled, old @recalls.routes.recalled)
  }
  claim every method except [pass_test] {
    identical(@holds.retests, old @holds.retests)
      and identical(@ancestry.passed, old @ancestry.passed)
  }

  claim every method except [set_rules] { @ancestry.rules == old @ancestry.rules }

  // A lot that's used up stays so, unless some of it is returned.
  claim every method except [take_back] {
    every lot: LotName {
      if (old self).is_used_up(lot) { @is_used_up(lot) }
    }
  }

  // A movement only stops counting for requests when another of its origin takes its place.
  claim every method except [move, refuse, refuse_mistyped] {
    every origin: Origin, movement: Movement {
      if (old self).heeds(origin, movement) { @heeds(origin, movement) }
    }
  }

  claim every method except [move, refuse_mistyped] { @keeps_refused_movements(old self, none) }
  claim every method except [refuse_mistyped] {
    identical(@ancestry.refused_movements.lasting, old @ancestry.refused_movements.lasting)
  }

  claim every method except [buy, withdraw] {
    identical(@ancestry.refused_purchases, old @ancestry.refused_purchases)
  }

  // Grams change only by a purchase, a clearance, a return or a movement that was reported.
  claim every method except [buy] { @stock.purchases == old @stock.purchases }
  claim every method except [ship] { @stock.departures == old @stock.departures }
  claim every method except [take_back] { @stock.returns == old @stock.returns }
  claim every method except [move, book] { @books_only_parked(old self) }

pub spec fn has_same_facts(recalls: Recalls, held: Holds, booked: Sources) -> Bool {
  opaque
  recalls.follows(held.children, booked)
    and every recall in recalls.routes.recalled { held.failed.has(recall) }
    and every retest: Retest {
      recalls.routes.retests.has(retest) == held.retests.has(retest)
    }
    and recalls.is_marked_in(held)
}

// The holds have caught up with the recalls.
pub spec fn Ledger.knows_suspects(self) -> Bool { @recalls.stale.is_empty() }

pub fn Ledger.is_used_up(self, lot: LotName) -> Bool { @stock.grams.get(lot) == 0 }

// The name is on the books, or a parked movement has reserved it.
pub spec fn Ledger.is_taken(self, lot: LotName) -> Bool {
  @stock.grams.has(lot) or @parking.maker_of(lot) is not none
}

// Each parked movement waits for one of its sources that isn't on the books.
pub spec fn Ledger.is_settled(self) -> Bool { @is_settled_except([]) }

spec fn Ledger.is_settled_except(self, origins: [Origin]) -> Bool {
  every origin, movement in @parking.movements {
    origins.has(origin) or any part in movement.from {
      not @stock.grams.has(part.lot) and @parking.waits_for(origin, part.lot)
    }
  }
}

spec fn Ledger.books_only_parked(self, earlier: Ledger) -> Bool {
  earlier.stock.moved.is_prefix_of(@stock.moved)
    and every i in earlier.stock.moved.size..@stock.moved.size {
      any origin: Origin { earlier.parking.movements.get(origin) == @stock.moved[i] }
    }
}

// The movement is on the books, parked, or kept as refused.
pub spec fn Ledger.heeds(self, origin: Origin, movement: Movement) -> Bool {
  @is_booked(movement) or match @ancestry.refused_movements.by_origin.get(origin) {
    some(refused) => refused == movement.mixing()
    none => @parking.movements.get(origin) == movement
  }
}

// Each refused movement is still there, unless it has the corrected origin.
spec fn Ledger.keeps_refused_movements(self, earlier: Ledger, corrected: Origin?) -> Bool {
  every origin, mixing in earlier.ancestry.refused_movements.by_origin {
    corrected == origin or @ancestry.refused_movements.by_origin.get(origin) == mixing
  }
}

// Its grams have been moved, and each new lot descends from every source.
pub spec fn Ledger.is_booked(self, movement: Movement) -> Bool {
  @stock.moved.has(movement) and every made in movement.into {
    every source in movement.from { @ancestry.is_booked_source(source.lot, made.lot) }
  }
}

spec fn is_followed(graph: Holds, mixing: Mixing) -> Bool {
  every source in mixing.from {
    every made in mixing.into { has(graph.children, source.lot, made.lot) }
  }
}

// Why a purchase or a movement can't go on the books.
pub type Refusal = unbalanced | lot_named_twice | name_taken(LotName) | too_little(LotName)
pub data RefusedReport { origin: Origin, why: Refusal }

// Why coffee can't ship.
pub type Denial = held(List<Failure>) | unknown | untested(List<LotName>) | too_little(Int)

pub fn Ledger.new() -> Ledger {
  claim result.is_settled() and result.knows_suspects()

  Ledger {}
}

pub fn Ledger.rules(self) -> Rules { @ancestry.rules }

pub fn Ledger.set_rules(edit self, rules: Rules) { @ancestry.set_rules(rules) }

// Every lot in this one's history is on the books, the purchases among them have passed, and none
// has a refused purchase or a failed test that still stands.
pub spec fn Ledger.is_safe(self, lot: LotName) -> Bool {
  every chain: List<LotName> {
    if @ancestry.is_chain(chain) and chain[chain.size - 1] == lot { @is_clean(chain[0]) }
  }
}

pub spec fn Ledger.is_clean(self, lot: LotName) -> Bool {
  @ancestry.is_sound(lot)
    and every failure in @holds.failed { failure.lot != lot or @holds.is_lifted(failure) }
}

proof fn ancestor_is_clean(ledger: Ledger, lot: LotName, chain: [LotName]) {
  require ledger.ancestry.trusted.has(lot)
  require every failure: Failure { not ledger.holds.covers(failure, lot) }
  claim if ledger.ancestry.is_chain(chain) and chain[chain.size - 1] == lot {
    ledger.is_clean(chain[0])
  }

  if ledger.ancestry.is_chain(chain) and chain[chain.size - 1] == lot {
    ancestry.trust_covers_ancestors(ledger.ancestry, chain)
    prove every failure in ledger.holds.failed {
      failure.lot != chain[0] or ledger.holds.is_lifted(failure)
    } by {
      if ledger.holds.stands(failure) and failure.lot == chain[0] {
        holds.failure_covers_descendants(ledger.holds, failure, chain)
      }
    }
  }
}

// Takes the grams out of stock, unless it returns a reason not to.
pub fn Ledger.ship(edit self, lot: LotName, grams: Grams) -> Denial? {
  proved require @knows_suspects()
  claim identical(@recalls, old @recalls)
  claim if result is none { @is_safe(lot) and @holds.on(lot).is_empty() }
  claim if result is none {
    @stock.shipped == old @stock.shipped + grams
      and @stock.departures == old @stock.departures + [Part { lot, grams }]
  } else {
    identical(@stock, old @stock)
  }

  // No suspect can ship.
  claim every recall: Failure {
    if result is none { not suspects.is_suspect(old self, recall, lot) }
  } by {
    if result is none and (old @holds).stands(recall) {
      suspects.free_lot_is_clear_of_all(old self, recall, lot)
    }
  }

  // Neither a lot that's used up nor a parked movement's new lots can ship.
  claim if (old self).is_used_up(lot) { result is not none }
  claim every _, movement in (old @parking).movements {
    if movement.makes(lot) { result is some(:held(_) | :unknown) }
  }

  // No request is denied without cause.
  claim match result {
    some(:held(failures)) => failures.size > 0 and failures.all(each => @holds.covers(each, lot))
    some(:unknown) => any each: LotName {
      (old @ancestry).is_in_history(each, [lot]) and not @ancestry.is_reported(each)
    }
    some(:untested(lots)) => lots.size > 0 and every each in lots {
      (old @ancestry).is_in_history(each, [lot])
        and @ancestry.is_reported(each)
        and not @ancestry.is_sound(each)
    }
    some(:too_little(_)) => not @stock.has_enough(lot, grams)
    none => true
  }

  failures = @holds.on(lot)
  if not failures.is_empty() { return :held(failures) }
  unsound = @ancestry.unsound([lot])
  if unsound.any(each => @ancestry.is_unknown(each)) { return :unknown }
  if not unsound.is_empty() { return :untested(unsound) }
  if not @stock.has_enough(lot, grams) { return :too_little(@stock.grams[lot]) }

  @stock.ship(lot, grams)
  prove every chain: List<LotName> {
    if @ancestry.is_chain(chain) and chain[chain.size - 1] == lot { @is_clean(chain[0]) }
  } by {
    ancestor_is_clean(self, lot, chain)
  }

  none
}

// Puts shipped grams back in stock.
pub fn Ledger.take_back(edit self, lot: LotName, grams: Grams) {
  claim @stock.returns == old @stock.returns + [Part { lot, grams }]

  claim every other: LotName {
    other == lot or @is_used_up(other) == (old self).is_used_up(other)
  }

  // The lot keeps its history, its passes and its holds.
  claim identical(self, Ledger { ..old self, stock: @stock })

  @stock.take_back(lot, grams)
}

// These two return the lots whose holds they may have changed.

pub fn Ledger.fail_test(edit self, failure: Failure, is_recall: Bool = false) -> Set<LotName> {
  proved require not failure.suspect
  claim every other: Failure {
    @holds.failed.has(other) == ((old @holds).failed.has(other) or other == failure)
  }

  claim every other: Failure {
    @recalls.routes.recalled.has(other)
      == ((old @recalls).routes.recalled.has(other) or (is_recall and other == failure))
  }

  claim every other: LotName { result.has(other) or @holds.agrees_on(old @holds, other) }

  if is_recall { @recalls.add(failure, @holds.children, @ancestry.sources) }
  @holds.impose(failure)
}

pub fn Ledger.pass_test(edit self, lot: LotName, retest_of: [Text]) -> Set<LotName> {
  claim every other: LotName {
    @ancestry.passed.has(other) == (other == lot or (old @ancestry).passed.has(other))
  }

  claim every retest: Retest {
    @holds.retests.has(retest)
      == ((old @holds.retests).has(retest) or (retest.lot == lot and retest_of.has(retest.test)))
  }

  // A pass lifts the holds that it names, and no others. Suspects wait for `update_suspects`.
  claim every failure: Failure, covered: LotName {
    @holds.marks.has(covered, failure)
      == ((old @holds.marks).has(covered, failure) and not is_named(failure, lot, retest_of))
  }

  claim every other: LotName { result.has(other) or @holds.agrees_on(old @holds, other) }

  @ancestry.pass(lot)
  var touched = Set<LotName>()
  for at, test in retest_of {
    invariant every retest: Retest {
      @holds.retests.has(retest)
        == ((old @holds.retests).has(retest)
          or (retest.lot == lot and retest_of[..at].has(retest.test)))
    }

    invariant every failure: Failure, covered: LotName {
      @holds.marks.has(covered, failure)
        == ((old @holds.marks).has(covered, failure)
          and not is_named(failure, lot, retest_of[..at]))
    }

    invariant every other: LotName { touched.has(other) or @holds.agrees_on(old @holds, other) }

    @recalls.retest(Retest { lot, test })
    touched.add_all(@holds.retest(Retest { lot, test }))
  }

  touched
}

spec fn is_named(failure: Failure, lot: LotName, tests: [Text]) -> Bool {
  failure.lot == lot and tests.has(failure.test) and not failure.suspect
}

// Has the holds catch up with what a report has done to the recalls. Returns the lots whose holds
// that may have changed.
pub fn Ledger.update_suspects(edit self) -> Set<LotName> {
  claim @knows_suspects()
  claim every other: LotName { result.has(other) or @holds.agrees_on(old @holds, other) }
  claim identical(self, Ledger { ..old self, holds: @holds, recalls: @recalls })

  @recalls.mark_suspects(edit @holds)
}

// Returns the reports that were refused, which are this one or parked ones that it completed.
pub fn Ledger.buy(edit self, origin: Origin, lot: LotName, grams: Grams) -> List<RefusedReport> {
  claim if (old self).is_taken(lot) {
    identical(@stock, old @stock)
      and identical(@parking, old @parking)
      and result == [RefusedReport { origin, why: :name_taken(lot) }]
  } else {
    @stock.purchases == old @stock.purchases + [Part { lot, grams }]
  }

  // One that's refused counts for requests.
  claim every buyer: Origin, other: LotName {
    @ancestry.refused_purchases.stands(buyer, other)
      == ((old @ancestry).refused_purchases.stands(buyer, other)
        or (buyer == origin and other == lot and (old self).is_taken(lot)))
  }

  if @stock.grams.has(lot) or @parking.maker_of(lot) is not none {
    @ancestry.add_refused_purchase(origin, lot, @holds.children)
    return [RefusedReport { origin, why: :name_taken(lot) }]
  }

  @stock.buy(lot, grams)
  @bought_by[lot] = origin
  @ancestry.add([lot], [])
  @settle(@parking.wake([lot]))
}

// Ends the refused purchases of this origin. Returns false if there's none.
pub fn Ledger.withdraw(edit self, origin: Origin) -> Bool {
  claim result == any lot: LotName { (old @ancestry).refused_purchases.stands(origin, lot) }
  claim every buyer: Origin, lot: LotName {
    @ancestry.refused_purchases.stands(buyer, lot)
      == ((old @ancestry).refused_purchases.stands(buyer, lot) and buyer != origin)
  }

  // It changes no grams and no holds.
  claim identical(self, Ledger { ..old self, ancestry: @ancestry })

  @ancestry.withdraw(origin)
}

// Has holds follow a movement, whatever the books make of it. Returns the lots whose holds that may
// have changed.
pub fn Ledger.follow(edit self, mixing: Mixing) -> Set<LotName> {
  claim is_followed(@holds, mixing)
  claim every source: LotName, lot: LotName {
    has(@holds.children, source, lot)
      == (has(old @holds.children, source, lot) or (mixing.draws_on(source) and mixing.makes(lot)))
  }

  claim every other: LotName { result.has(other) or @holds.agrees_on(old @holds, other) }

  (sources, lots) = (mixing.from.map(part => part.lot), mixing.into.map(part => part.lot))
  @recalls.link(sources, lots)
  @holds.link(sources, lots)
}

// Books a movement, parks it or refuses it. Returns the reports that were refused, as `buy` does.
pub fn Ledger.move(edit self, origin: Origin, movement: Movement) -> List<RefusedReport> {
  proved require is_followed(@holds, movement.mixing())

  // Whatever becomes of it, it counts for requests, and so do those of other origins.
  claim @heeds(origin, movement) and @keeps_refused_movements(old self, origin)
  claim every other: Origin, earlier: Movement {
    if other != origin and (old self).heeds(other, earlier) { @heeds(other, earlier) }
  }

  // One with no flaw is booked if there's enough to draw on, and parked if a source is unknown.
  claim if (old self).is_flawless(origin, movement) {
    if (old @stock).can_supply(movement) {
      @stock.moved.get((old @stock.moved).size) == movement
    } else if not (old @stock).knows_sources(movement) {
      @parking.movements.get(origin) == movement and result.is_empty()
    }
  }

  // Nothing is booked but it, and parked movements that it doesn't replace.
  claim (old @stock.moved).is_prefix_of(@stock.moved)
  claim every i in (old @stock.moved).size..@stock.moved.size {
    @stock.moved[i] == movement or any other: Origin {
      other != origin and (old @parking).movements.get(other) == @stock.moved[i]
    }
  }

  // This corrects a refused movement of the same origin, even if it's refused in its turn.
  @ancestry.remove_refused(origin)
  if @flaw_in(origin, movement) is some(why) { return [@refuse(origin, movement, why)] }
  @parking.add(origin, movement)

  // Only this movement has yet to be looked at.
  prove if (old self).is_settled() { @is_settled_except([origin]) }
  @settle([origin])
}

// A movement that's kept off the books still counts for requests, until it's corrected.
fn Ledger.refuse(edit self, origin: Origin, movement: Movement, why: Refusal) -> RefusedReport {
  // No movement is refused without cause.
  proved require match why {
    :too_little(lot) => any part in movement.from {
      part.lot == lot and @stock.grams.has(lot) and @stock.grams[lot] < part.grams
    }
    :unbalanced | :lot_named_twice | :name_taken(_) => not @is_flawless(origin, movement)
  }

  proved require is_followed(@holds, movement.mixing())
  claim @ancestry.refused_movements.by_origin.get(origin)
    == ((old @ancestry).refused_movements.by_origin.get(origin) else movement.mixing())
  claim every other: Origin, earlier: Movement {
    if other != origin and (old self).heeds(other, earlier) { @heeds(other, earlier) }
  }

  // One that's there already was reported while this one was parked, and so corrects it.
  if not @ancestry.refused_movements.by_origin.has(origin) {
    @ancestry.add_refused(origin, movement.mixing(), @holds.children)
  }

  RefusedReport { origin, why }
}

// Counts a movement whose line was refused. It corrects an earlier one of its origin, if it has
// one.
pub fn Ledger.refuse_mistyped(edit self, origin: Origin?, mixing: Mixing) {
  proved require is_followed(@holds, mixing)
  claim if origin is some(named) { @ancestry.refused_movements.by_origin.get(named) == mixing }
  claim @keeps_refused_movements(old self, origin)
  claim every other: Origin, earlier: Movement {
    if origin != other and (old self).heeds(other, earlier) { @heeds(other, earlier) }
  }

  // One with no origin counts for good.
  claim every source: LotName, lot: LotName {
    has(@ancestry.refused_movements.lasting, lot, source)
      == (has(old @ancestry.refused_movements.lasting, lot, source)
        or (origin is none and mixing.draws_on(source) and mixing.makes(lot)))
  }

  if origin is some(named) { @ancestry.remove_refused(named) }
  @ancestry.add_refused(origin, mixing, @holds.children)
}

// It's well formed, and its new lots' names are neither on the books nor promised to another.
pub spec fn Ledger.is_flawless(self, origin: Origin, movement: Movement) -> Bool {
  movement.is_well_formed() and every part in movement.into {
    not @stock.grams.has(part.lot) and every other, parked in @parking.movements {
      other == origin or not parked.makes(part.lot)
    }
  }
}

// Finds what's wrong with a movement whatever its sources turn out to be.
fn Ledger.flaw_in(self, origin: Origin, movement: Movement) -> Refusal? {
  claim (result is none) == @is_flawless(origin, movement)

  if not movement.is_balanced() { return :unbalanced }
  if has_repeat(movement.from + movement.into) { return :lot_named_twice }
  taken = try movement.into.first_where(part => {
    @stock.grams.has(part.lot) or (@parking.maker_of(part.lot) is some(maker) and maker != origin)
  })

  :name_taken(taken.lot)
}

// Books those of these parked movements whose sources are known, and then any that they complete.
fn Ledger.settle(edit self, take origins: List<Origin>) -> List<RefusedReport> {
  claim if (old self).is_settled_except(old origins) { @is_settled() }
  claim if old origins is [first] and (old @parking).movements.get(first) is some(movement) {
    if (old @stock).can_supply(movement) {
      @stock.moved.get((old @stock.moved).size) == movement
    } else if not (old @stock).knows_sources(movement) {
      @parking.movements.get(first) == movement and result.is_empty()
    }
  }

  spec was_settled = @is_settled_except(origins)
  var refused = List<RefusedReport>(), next = 0
  while origins.get(next) is some(origin) {
    invariant every lot: LotName {
      if (old self).is_used_up(lot) { @is_used_up(lot) }
    }

    invariant 0 <= next <= origins.size
    invariant if was_settled { @is_settled_except(origins[next..]) }
    invariant if next == 0 {
      identical(self, old self) and origins == old origins and refused.is_empty()
    }

    invariant if next > 0
        and old origins is [first]
        and (old @parking).movements.get(first) is some(wanted) {
      if (old @stock).can_supply(wanted) {
        @stock.moved.get((old @stock.moved).size) == wanted
      } else if not (old @stock).knows_sources(wanted) {
        @parking.movements.get(first) == wanted and refused.is_empty() and origins.size == 1
      }
    }

    invariant every other: Origin, earlier: Movement {
      if (old self).heeds(other, earlier) { @heeds(other, earlier) }
    }

    invariant @keeps_refused_movements(old self, none)
    invariant @books_only_parked(old self)
    invariant every other, parked in @parking.movements {
      (old @parking).movements.get(other) == parked
    }

    next += 1
    spec rest = origins[next..]
    prove origins[next - 1..] == [origin] + rest
    prove if was_settled { @is_settled_except([origin] + rest) }
    movement = @parking.movements.get(origin) else continue
    if movement.from.last_where(part => not @stock.grams.has(part.lot)) is some(missing) {
      @parking.wait(origin, missing.lot)
      prove if was_settled { @is_settled_except(rest) }
      continue
    }

    @parking.remove(origin)
    prove if was_settled { @is_settled_except(rest) }
    if movement.from.first_where(part => not @stock.has_enough(part.lot, part.grams))
        is some(short) {
      refused.push(@refuse(origin, movement, :too_little(short.lot)))
      prove if was_settled { @is_settled_except(rest) }
      continue
    }

    @book(movement)
    woken = @parking.wake(movement.into.map(part => part.lot))
    prove if was_settled { @is_settled_except(rest + woken) }
    spec waiting = rest + woken
    origins.append(woken)
    prove origins[next..] == waiting
  }

  refused
}

fn Ledger.book(edit self, movement: Movement) {
  proved require is_followed(@holds, movement.mixing())
  proved require movement.is_well_formed() and @stock.can_supply(movement)
  proved require every part in movement.into {
    not @stock.grams.has(part.lot) and @parking.maker_of(part.lot) is none
  }

  claim @is_booked(movement) and @stock.moved == old @stock.moved + [movement]

  // allow(slow-guard): it loops over this one movement's lots.
  @stock.move(movement)
  (sources, lots) = (movement.from.map(part => part.lot), movement.into.map(part => part.lot))
  @ancestry.add(lots, sources)
  @recalls.book(sources, lots)
}
