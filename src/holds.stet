// Which failed tests cover which lots.
//
// This follows every movement that was reported, even one that's parked or that the books refused,
// since the coffee was mixed whatever the paperwork says. So the links may even form a cycle.
import ./reports { LotName }

// A failed test, named as LAB/ID, and the lot that was sampled.
pub data Failure { lot: LotName, test: Text }

pub fn describe(failures: [Failure]) -> Text {
  failures.map(failure => "{failure.test} on {failure.lot}").join(", ")
}

pub type Holds {
  pub readonly children: Map<LotName, Set<LotName>> = Map(),
  pub readonly failed: Set<Failure> = Set(),
  // A clean retest can arrive before the failure that it overturns.
  pub readonly lifted: Set<Failure> = Set(),
  // The failures that have reached each lot. Lifting one leaves its marks, which then don't count.
  pub readonly marks: Map<LotName, Set<Failure>> = Map(),
}
  claim every failure in @failed { @lifted.has(failure) or has(@marks, failure.lot, failure) }
  claim every lot: LotName, failure: Failure {
    if has(@marks, lot, failure) { @failed.has(failure) }
  }
  claim every parent: LotName, child: LotName, failure: Failure {
    if has(@children, parent, child) and has(@marks, parent, failure) and not @lifted.has(failure) {
      has(@marks, child, failure)
    }
  }

pub spec fn has<T: Key>(sets: Map<LotName, Set<T>>, lot: LotName, item: T) -> Bool {
  sets.has(lot) and sets[lot].has(item)
}

pub spec fn Holds.stands(self, failure: Failure) -> Bool {
  @failed.has(failure) and not @lifted.has(failure)
}

pub spec fn Holds.covers(self, failure: Failure, lot: LotName) -> Bool {
  has(@marks, lot, failure) and not @lifted.has(failure)
}

// Some of each lot of the line was reported to have gone into the next.
pub spec fn Holds.is_line(self, line: [LotName]) -> Bool {
  line.size > 0 and every i in 1..line.size { has(@children, line[i - 1], line[i]) }
}

// A failure that stands covers every lot that contains some of that coffee, however far down.
pub proof fn failure_covers_descendants(holds: Holds, failure: Failure, line: [LotName]) {
  require holds.stands(failure) and holds.is_line(line) and line[0] == failure.lot
  claim holds.covers(failure, line[line.size - 1])

  if line.size > 1 {
    failure_covers_descendants(holds, failure, line[..line.size - 1])
  }
}

pub fn Holds.new() -> Holds { Holds {} }

// Returns the failures that hold this lot, in the order that they reached it.
pub fn Holds.on(self, lot: LotName) -> List<Failure> {
  claim every failure: Failure { result.has(failure) == @covers(failure, lot) }

  marks = @marks.get(lot) else return []
  marks.keys().filter(failure => not @lifted.has(failure))
}

// Each of the three changes below returns the lots whose holds it may have changed.

// Notes that some of each parent went into each child.
pub fn Holds.link(edit self, parents: [LotName], made: [LotName]) -> Set<LotName> {
  claim every a: LotName, b: LotName {
    has(@children, a, b) == (has(old @children, a, b) or (parents.has(a) and made.has(b)))
  }

  var touched = Set<LotName>()
  for parent in parents { touched.add_all(@link_parent(parent, made)) }

  touched
}

fn Holds.link_parent(edit self, parent: LotName, made: [LotName]) -> Set<LotName> {
  claim every a: LotName, b: LotName {
    has(@children, a, b) == (has(old @children, a, b) or (a == parent and made.has(b)))
  }

  arriving = @on(parent)
  reached = if arriving.is_empty() { Set<LotName>() } else { descendants(@children, made) }
  @children.get_or_insert(parent, Set()).extend(made)
  mark(edit @marks, reached, arriving)
  reached
}

pub fn Holds.impose(edit self, failure: Failure) -> Set<LotName> {
  claim @failed.has(failure)
  claim identical(@children, old @children) and identical(@lifted, old @lifted)

  reached = descendants(@children, [failure.lot])
  @failed.add(failure)
  mark(edit @marks, reached, [failure])
  reached
}

pub fn Holds.lift(edit self, failure: Failure) -> Set<LotName> {
  // It lifts that hold from every lot, and no other hold from any.
  claim every other: Failure, lot: LotName {
    @covers(other, lot) == ((old self).covers(other, lot) and other != failure)
  }

  claim identical(@children, old @children) and identical(@failed, old @failed)

  @lifted.add(failure)
  descendants(@children, [failure.lot])
}

// These include the lots themselves.
fn descendants(children: Map<LotName, Set<LotName>>, lots: [LotName]) -> Set<LotName> {
  claim every lot in lots { result.has(lot) }
  claim every a: LotName, b: LotName {
    if result.has(a) and has(children, a, b) { result.has(b) }
  }

  var found = Set<LotName>(), waiting = copy lots
  while waiting.pop() is some(next) {
    invariant every lot in lots { found.has(lot) or waiting.has(lot) }
    invariant every a: LotName, b: LotName {
      if found.has(a) and has(children, a, b) { found.has(b) or waiting.has(b) }
    }

    if found.add(next) and children.get(next) is some(made) { waiting.append(made.keys()) }
  }

  found
}

fn mark(edit marks: Map<LotName, Set<Failure>>, lots: Set<LotName>, failures: [Failure]) {
  claim every lot: LotName, failure: Failure {
    has(marks, lot, failure)
      == (has(old marks, lot, failure) or (lots.has(lot) and failures.has(failure)))
  }

  for next in lots {
    invariant every lot: LotName, failure: Failure {
      has(marks, lot, failure)
        == (has(old marks, lot, failure)
          or (lots.has(lot) and not _rest.has(lot) and failures.has(failure)))
    }

    marks.get_or_insert(next, Set()).extend(failures)
  }
}
