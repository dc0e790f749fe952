// Which failures hold each lot, in the order that they reached it.
//
// Thousands of sacks may each have hundreds. So a change costs the same however many a lot has, and
// its list is only made when it's asked for. To tell whether that has changed, compare editions.
import ./holds { Failure }
import ./reports { LotName }

pub type Marks {
  lots: Map<LotName, Marked> = Map(),
  // A lot names each failure by its place here, which is quicker and smaller than its text.
  failures: List<Failure> = [],
  places: Map<Failure, Int> = Map(),
  // Changes are numbered as they're made.
  count: Int = 0,
}
  claim every failure, at in @places { 0 <= at < @failures.size and @failures[at] == failure }
  claim every at, failure in @failures { @places.get(failure) == at }
  claim @count >= 0 and every _, marked in @lots {
    0 <= marked.edition <= @count and every at, _ in marked.arrivals { 0 <= at < @failures.size }
  }

  // A lot gets a new edition just when its list changes, and never one that it has had before.
  claim every pub method {
    @count >= old @count and every lot: LotName {
      if @agrees_on(old self, lot) {
        @edition(lot) == (old self).edition(lot)
      } else {
        @edition(lot) != (old self).edition(lot)
          and (if @edition(lot) is some(new) { new > old @count })
      }
    }
  }

// Has the change that brought each failure, and the last that changed the lot's list.
data Marked { arrivals: Map<Int, Int> = Map(), edition: Int = 0 }

pub fn Marks.has(self, lot: LotName, failure: Failure) -> Bool {
  @lots.get(lot) is some(marked) and @places.get(failure) is some(at) and marked.arrivals.has(at)
}

// A lot that has some of the recalled coffee in it isn't a suspect as well.
fn Marks.hides(self, lot: LotName, failure: Failure) -> Bool {
  failure.suspect and @has(lot, failure.as_plain())
}

pub spec fn Marks.covers(self, failure: Failure, lot: LotName) -> Bool {
  @has(lot, failure) and not (failure.suspect and @has(lot, failure.as_plain()))
}

spec fn Marks.agrees_on(self, earlier: Marks, lot: LotName) -> Bool {
  every failure: Failure { @covers(failure, lot) == earlier.covers(failure, lot) }
}

pub fn Marks.new() -> Marks { Marks {} }

// Returns none if the lot isn't held.
pub fn Marks.edition(self, lot: LotName) -> Int? {
  claim (result is not none) == any failure: Failure { @covers(failure, lot) }

  marked = try @lots.get(lot)
  if marked.arrivals.is_empty() { return none }
  spec first = @failures[marked.arrivals.key_at(0)]
  prove @covers(first, lot) or @covers(first.as_plain(), lot)
  marked.edition
}

pub fn Marks.on(self, lot: LotName) -> List<Failure> {
  claim every failure: Failure { result.has(failure) == @covers(failure, lot) }

  marked = @lots.get(lot) else return []
  var places = marked.arrivals.keys()
  places.sort_by_int(at => marked.arrivals[at])
  var failures = places.map(at => @failures[at])
  failures.retain(failure => not @hides(lot, failure))
  failures
}

pub fn Marks.add(edit self, lot: LotName, failure: Failure) {
  claim every other: LotName { other == lot or @edition(other) == (old self).edition(other) }
  claim every other: LotName, each: Failure {
    @has(other, each) == ((old self).has(other, each) or (other == lot and each == failure))
  }

  at = @places.get(failure) else @register(failure)
  is_hidden = @hides(lot, failure)
  @count += 1
  edit marked = @lots.get_or_insert(lot, Marked {})
  if marked.arrivals.has(at) { return }
  marked.arrivals[at] = @count
  if not is_hidden { marked.edition = @count }
}

fn Marks.register(edit self, failure: Failure) -> Int {
  proved require not @places.has(failure)

  @places[failure] = @failures.size
  @failures.push(failure)
  @failures.size - 1
}

pub fn Marks.remove(edit self, lot: LotName, failure: Failure) {
  claim every other: LotName { other == lot or @edition(other) == (old self).edition(other) }
  claim every other: LotName, each: Failure {
    @has(other, each) == ((old self).has(other, each) and not (other == lot and each == failure))
  }

  at = @places.get(failure) else return
  is_hidden = @hides(lot, failure)
  @count += 1
  edit marked = @lots.get(lot) else return
  if marked.arrivals.swap_remove(at) is not none and not is_hidden { marked.edition = @count }
}
