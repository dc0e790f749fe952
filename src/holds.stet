// Which failed tests cover which lots.
//
// This follows every movement that was reported, even one that's parked or that the books refused,
// since the coffee was mixed whatever the paperwork says. So the links may even form a cycle.
import json { Json }
import ./links { Chain, Links, descendants, descends, has, joins }
import ./marks { Marks }
import ./reports { LotName }

// A failed test, named as LAB/ID, and the lot that was sampled. In a hold, `suspect` says that the
// test is a recall, and that the held lot is only a relative of the sampled one.
pub data Failure { lot: LotName, test: Text, suspect: Bool = false }
pub Failure is Json { omits_defaults = true }

pub fn Failure.as_suspect(self) -> Failure { Failure { ..self, suspect: true } }
pub fn Failure.as_plain(self) -> Failure { Failure { ..self, suspect: false } }

// A pass of the lot has named the test. That lifts the test if it's one of the same lot. If it's a
// recall of another, it vouches for this one.
pub data Retest { lot: LotName, test: Text }

// The retest that would lift it.
pub fn Failure.retest(self) -> Retest { Retest { lot: @lot, test: @test } }

// The failure that it would lift.
pub fn Retest.failure(self) -> Failure { Failure { lot: @lot, test: @test } }

pub fn describe(failures: [Failure]) -> Text {
  failures
    .map(failure => {
      remark = if failure.suspect { " (suspect)" } else { "" }
      "{failure.test} on {failure.lot}{remark}"
    })
    .join(", ")
}

pub type Holds {
  // The lots that some of each lot went into.
  pub readonly children: Links = Map(),
  pub readonly failed: Set<Failure> = Set(),
  // A retest can arrive before the failure that it names.
  pub readonly retests: Set<Retest> = Set(),
  pub readonly marks: Marks = Marks.new(),
}
  claim every failure in @failed {
    not failure.suspect and (@is_lifted(failure) or @marks.has(failure.lot, failure))
  }

  // Which lots are suspects is decided elsewhere. The claims after this one are about the rest.
  claim every method except [set_suspect] { @has_suspects_of(old self) }

  // A lot keeps no trace of a failure that was lifted, so its past costs later results nothing.
  claim every lot: LotName, failure: Failure {
    if @marks.has(lot, failure) { failure.suspect or @stands(failure) }
  }
  claim every parent: LotName, child: LotName, failure: Failure {
    if has(@children, parent, child) and @marks.has(parent, failure) {
      failure.suspect or @marks.has(child, failure)
    }
  }

  // A failure reaches only its own lot, and what was reported to have been made from that.
  claim every lot: LotName, failure: Failure {
    if @marks.has(lot, failure) { failure.suspect or descends(@children, failure.lot, lot) }
  }

pub spec fn Holds.is_lifted(self, failure: Failure) -> Bool {
  @retests.has(Retest { lot: failure.lot, test: failure.test })
}

pub spec fn Holds.stands(self, failure: Failure) -> Bool {
  @failed.has(failure) and not @is_lifted(failure)
}

pub spec fn Holds.covers(self, failure: Failure, lot: LotName) -> Bool {
  @marks.covers(failure, lot)
}

pub spec fn Holds.has_suspects_of(self, earlier: Holds) -> Bool {
  every failure: Failure, lot: LotName {
    if failure.suspect { @marks.has(lot, failure) == earlier.marks.has(lot, failure) }
  }
}

pub spec fn Holds.is_held(self, lot: LotName) -> Bool {
  any failure: Failure { @covers(failure, lot) }
}

// Some of each lot of the chain was reported to have gone into the next.
pub spec fn Holds.is_chain(self, chain: [LotName]) -> Bool {
  chain.size > 0 and every i in 1..chain.size { has(@children, chain[i - 1], chain[i]) }
}

// A failure that stands covers every lot that contains some of that coffee, however far down.
pub proof fn failure_covers_descendants(holds: Holds, failure: Failure, chain: [LotName]) {
  require holds.stands(failure) and holds.is_chain(chain) and chain[0] == failure.lot
  claim holds.covers(failure, chain[chain.size - 1])

  if chain.size > 1 {
    failure_covers_descendants(holds, failure, chain[..chain.size - 1])
  }
}

// So a failure covers a lot just if it stands, and the lot is its own or was made from it.
pub proof fn covers_just_descendants(holds: Holds, failure: Failure, lot: LotName) {
  require not failure.suspect
  claim holds.covers(failure, lot)
    == (holds.stands(failure) and descends(holds.children, failure.lot, lot))

  prove every chain: Chain {
    if holds.stands(failure) and joins(holds.children, chain, failure.lot, lot) {
      holds.covers(failure, lot)
    }
  } by {
    failure_covers_descendants(holds, failure, chain.lots)
  }
}

pub spec fn Holds.agrees_on(self, earlier: Holds, lot: LotName) -> Bool {
  @marks.edition(lot) == earlier.marks.edition(lot)
    and every failure: Failure { @covers(failure, lot) == earlier.covers(failure, lot) }
}

pub fn Holds.new() -> Holds { Holds {} }

// Returns the failures that hold this lot, in the order that they reached it.
pub fn Holds.on(self, lot: LotName) -> List<Failure> {
  claim every failure: Failure { result.has(failure) == @covers(failure, lot) }
  claim result.is_empty() == not @is_held(lot)

  @marks.on(lot)
}

// Stands for the lot's list of failures, which is the same for as long as this is. It's none if the
// lot isn't held.
pub fn Holds.edition(self, lot: LotName) -> Int? {
  claim (result is not none) == @is_held(lot)

  @marks.edition(lot)
}

// Each of the three changes below returns the lots whose holds it may have changed.

// Notes that some of each parent went into each child.
pub fn Holds.link(edit self, parents: [LotName], made: [LotName]) -> Set<LotName> {
  claim every lot: LotName { result.has(lot) or @agrees_on(old self, lot) }
  claim every a: LotName, b: LotName {
    has(@children, a, b) == (has(old @children, a, b) or (parents.has(a) and made.has(b)))
  }

  var touched = Set<LotName>()
  for parent in parents { touched.add_all(@link_parent(parent, made)) }

  touched
}

fn Holds.link_parent(edit self, parent: LotName, made: [LotName]) -> Set<LotName> {
  claim every lot: LotName { result.has(lot) or @agrees_on(old self, lot) }
  claim every a: LotName, b: LotName {
    has(@children, a, b) == (has(old @children, a, b) or (a == parent and made.has(b)))
  }

  arriving = @on(parent).filter(failure => not failure.suspect)
  reached = if arriving.is_empty() { Set<LotName>() } else { descendants(@children, made) }
  @children.get_or_insert(parent, Set()).extend(made)
  proof links.more_links_keep_descent(old @children, @children)
  proof links.link_joins_chains(@children, parent, made)
  mark(edit @marks, reached, arriving)
  reached
}

pub fn Holds.impose(edit self, failure: Failure) -> Set<LotName> {
  proved require not failure.suspect
  claim every lot: LotName { result.has(lot) or @agrees_on(old self, lot) }
  claim every other: Failure {
    @failed.has(other) == (other == failure or (old @failed).has(other))
  }

  claim identical(@children, old @children) and identical(@retests, old @retests)

  reached = descendants(@children, [failure.lot])
  @failed.add(failure)
  if not @retests.has(failure.retest()) { mark(edit @marks, reached, [failure]) }
  reached
}

pub fn Holds.retest(edit self, retest: Retest) -> Set<LotName> {
  spec named = Failure { lot: retest.lot, test: retest.test }

  // It lifts that hold from every lot, and no other hold from any.
  claim every other: Failure, lot: LotName {
    @marks.has(lot, other) == ((old @marks).has(lot, other) and other != named)
  }

  claim every lot: LotName { result.has(lot) or @agrees_on(old self, lot) }
  claim identical(@children, old @children) and identical(@failed, old @failed)

  @retests.add(retest)

  // A pass that vouches for a bulk lot's source mustn't cost a search of all the sacks.
  failure = retest.failure()
  if not @failed.has(failure) { return Set() }
  reached = descendants(@children, [failure.lot])
  unmark(edit @marks, reached, failure)
  reached
}

pub fn Holds.set_suspect(edit self, recall: Failure, lot: LotName, is_suspect: Bool) {
  claim every failure: Failure, other: LotName {
    @marks.has(other, failure)
      == if other == lot and failure == recall.as_suspect() {
        is_suspect
      } else {
        (old @marks).has(other, failure)
      }
  }

  claim every other: LotName { other == lot or @agrees_on(old self, other) }
  claim identical(self, Holds { ..old self, marks: @marks })

  if is_suspect {
    @marks.add(lot, recall.as_suspect())
  } else {
    @marks.remove(lot, recall.as_suspect())
  }
}

fn mark(edit marked: Marks, lots: Set<LotName>, failures: [Failure]) {
  claim every lot: LotName {
    lots.has(lot) or marked.edition(lot) == (old marked).edition(lot)
  }

  claim every lot: LotName, failure: Failure {
    marked.has(lot, failure)
      == ((old marked).has(lot, failure) or (lots.has(lot) and failures.has(failure)))
  }

  for next in lots {
    invariant every lot: LotName, failure: Failure {
      marked.has(lot, failure)
        == ((old marked).has(lot, failure)
          or (lots.has(lot) and not _rest.has(lot) and failures.has(failure)))
    }

    mark_lot(edit marked, next, failures)
  }
}

fn mark_lot(edit marked: Marks, lot: LotName, failures: [Failure]) {
  claim every other: LotName {
    other == lot or marked.edition(other) == (old marked).edition(other)
  }

  claim every other: LotName, failure: Failure {
    marked.has(other, failure)
      == ((old marked).has(other, failure) or (other == lot and failures.has(failure)))
  }

  for next in failures { marked.add(lot, next) }
}

fn unmark(edit marked: Marks, lots: Set<LotName>, lifted: Failure) {
  claim every lot: LotName {
    lots.has(lot) or marked.edition(lot) == (old marked).edition(lot)
  }

  claim every lot: LotName, failure: Failure {
    marked.has(lot, failure)
      == ((old marked).has(lot, failure) and not (lots.has(lot) and failure == lifted))
  }

  for next in lots {
    invariant every lot: LotName, failure: Failure {
      marked.has(lot, failure)
        == ((old marked).has(lot, failure)
          and not (lots.has(lot) and not _rest.has(lot) and failure == lifted))
    }

    marked.remove(next, lifted)
  }
}
