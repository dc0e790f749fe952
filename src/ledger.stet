// Joins the books, the ancestry and the holds, and decides what may ship.
import ./ancestry { Ancestry }
import ./holds { Failure, Holds, has }
import ./reports { Grams, LotName }
import ./stock { Stock }

pub type Ledger {
  pub readonly stock: Stock = Stock.new(),
  pub readonly ancestry: Ancestry = Ancestry.new(),
  pub readonly holds: Holds = Holds.new(),
}
  // Holds follow every movement on the books.
  claim every parent: LotName, child: LotName {
    if @ancestry.is_source(parent, child) { has(@holds.children, parent, child) }
  }

// Why a purchase or a movement can't go on the books.
pub type Refusal = unbalanced | lot_named_twice | name_taken(LotName) | too_little(LotName)

// Why coffee can't ship.
pub type Denial = held(List<Failure>) | unknown | untested(List<LotName>) | too_little(Int)

pub fn Ledger.new() -> Ledger { Ledger {} }

// Every lot in this one's history is on the books, the purchases among them have passed, and none
// has a failed test that still stands.
pub spec fn Ledger.is_safe(self, lot: LotName) -> Bool {
  every line: List<LotName> {
    if @ancestry.is_line(line) and line[line.size - 1] == lot { @is_clean(line[0]) }
  }
}

pub spec fn Ledger.is_clean(self, lot: LotName) -> Bool {
  @ancestry.is_sound(lot)
    and every failure in @holds.failed { failure.lot != lot or @holds.lifted.has(failure) }
}

proof fn ancestor_is_clean(ledger: Ledger, lot: LotName, line: [LotName]) {
  require ledger.ancestry.vouched.has(lot)
  require every failure: Failure { not ledger.holds.covers(failure, lot) }
  claim if ledger.ancestry.is_line(line) and line[line.size - 1] == lot { ledger.is_clean(line[0]) }

  if ledger.ancestry.is_line(line) and line[line.size - 1] == lot {
    ancestry.vouching_covers_ancestors(ledger.ancestry, line)
    prove ledger.holds.is_line(line)
    prove every failure in ledger.holds.failed {
      failure.lot != line[0] or ledger.holds.lifted.has(failure)
    } by {
      if ledger.holds.stands(failure) and failure.lot == line[0] {
        holds.failure_covers_descendants(ledger.holds, failure, line)
      }
    }
  }
}

// Takes the grams out of stock, unless it returns a reason not to.
pub fn Ledger.ship(edit self, lot: LotName, grams: Grams) -> Denial? {
  claim if result is none { @is_safe(lot) and @holds.on(lot).is_empty() }
  claim if result is none {
    @stock.shipped == old @stock.shipped + grams
  } else {
    identical(@stock, old @stock)
  }

  // No request is denied without cause.
  claim match result {
    some(:held(failures)) => failures.size > 0 and failures.all(each => @holds.covers(each, lot))
    some(:unknown) => not @ancestry.sources.has(lot)
    some(:untested(lots)) => lots.size > 0 and lots.all(each => not @ancestry.is_sound(each))
    some(:too_little(_)) => not @stock.has_enough(lot, grams)
    none => true
  }

  failures = @holds.on(lot)
  if not failures.is_empty() { return :held(failures) }
  if not @ancestry.sources.has(lot) { return :unknown }
  untested = @ancestry.untested(lot)
  if not untested.is_empty() { return :untested(untested) }
  if not @stock.has_enough(lot, grams) { return :too_little(@stock.grams[lot]) }

  @stock.ship(lot, grams)
  prove every line: List<LotName> {
    if @ancestry.is_line(line) and line[line.size - 1] == lot { @is_clean(line[0]) }
  } by {
    ancestor_is_clean(self, lot, line)
  }

  none
}

// These two return the lots whose holds they may have changed.

pub fn Ledger.fail_test(edit self, failure: Failure) -> Set<LotName> {
  claim @holds.failed.has(failure)

  @holds.impose(failure)
}

pub fn Ledger.pass_test(edit self, lot: LotName, retest_of: [Text]) -> Set<LotName> {
  // A pass lifts the holds that it names, and no others.
  claim every failure: Failure, covered: LotName {
    @holds.covers(failure, covered)
      == ((old @holds).covers(failure, covered)
        and not (failure.lot == lot and retest_of.has(failure.test)))
  }

  @ancestry.pass(lot)
  var touched = Set<LotName>()
  for at, test in retest_of {
    invariant identical(@holds.children, old @holds.children)
    invariant every failure: Failure, covered: LotName {
      @holds.covers(failure, covered)
        == ((old @holds).covers(failure, covered)
          and not (failure.lot == lot and retest_of[..at].has(failure.test)))
    }

    touched.add_all(@holds.lift(Failure { lot, test }))
  }

  touched
}

pub fn Ledger.buy(edit self, lot: LotName, grams: Grams) -> Refusal? {
  if @stock.grams.has(lot) { return :name_taken(lot) }
  @stock.buy(lot, grams)
  @ancestry.add(lot, [])
  none
}
