// Everyone's mailbag, and which warehouses have to hear about each lot.
import ./ledger { Ledger, Refusal }
import ./mailbag { Cleared, Mailbag, Message, Refused }
import ./meaning
import ./reports { Grams, LotName, Mixing, Party, PartyName }

pub type Post {
  pub readonly bags: Map<Party, Mailbag> = Map(),
  // The warehouses that may have some of each lot, and how many grams of it each has shipped and
  // not returned.
  keepers: Map<LotName, List<Keeper>> = Map(),
  // The lots that one report has put coffee into, and that a second has. The books only take one,
  // so a refilled lot may have coffee in it when they say that it's used up.
  pub readonly filled: Set<LotName> = Set(),
  pub readonly refilled: Set<LotName> = Set(),
}
  claim every _, keepers in @keepers {
    every keeper in keepers { keeper.shipped >= 0 }
  }

  // Only a lot's keepers are told of its holds.
  claim every party: Party, lot: LotName {
    if @told(party, lot) is not none { party.role is :warehouse and @is_keeper(party.name, lot) }
  }

  claim every method except [add_mixing, update_all, update_orders] {
    every party: Party, lot: LotName { @told(party, lot) == (old self).told(party, lot) }
  }
  claim every method except [add_keeper, add_mixing] {
    every warehouse: PartyName, lot: LotName {
      @is_keeper(warehouse, lot) == (old self).is_keeper(warehouse, lot)
    }
  }
  claim every method except [add_shipped, add_returned] {
    every warehouse: PartyName, lot: LotName {
      @shipped_by(warehouse, lot) == (old self).shipped_by(warehouse, lot)
    }
  }
  claim every method except [add_fillings, add_mixing] {
    identical(@filled, old @filled) and identical(@refilled, old @refilled)
  }
  claim every method except [answer] {
    every party: Party, number: Int, cleared: Cleared {
      if @clears(party, number, cleared) { (old self).clears(party, number, cleared) }
    }
  }

data Keeper { warehouse: PartyName, shipped: Int = 0 }

pub spec fn Post.is_keeper(self, warehouse: PartyName, lot: LotName) -> Bool {
  @keepers.has(lot) and any keeper in @keepers[lot] { keeper.warehouse == warehouse }
}

pub spec fn Post.shipped_by(self, warehouse: PartyName, lot: LotName) -> Int {
  keepers = @keepers.get(lot) else return 0
  at = keepers.find_where(keeper => keeper.warehouse == warehouse) else return 0
  keepers[at].shipped
}

pub spec fn Post.has_shipped(self, warehouse: PartyName, lot: LotName) -> Bool {
  @shipped_by(warehouse, lot) > 0
}

// A lot is refilled by the second report that fills it, and stays so.
pub spec fn Post.has_added_filling(self, earlier: Post, lot: LotName, is_filled: Bool) -> Bool {
  @filled.has(lot) == (earlier.filled.has(lot) or is_filled)
    and @refilled.has(lot) == (earlier.refilled.has(lot) or (earlier.filled.has(lot) and is_filled))
}

// The edition of the lot's failures that the party's latest order about it names, if that's a hold.
pub spec fn Post.told(self, party: Party, lot: LotName) -> Int? {
  if @bags.has(party) { @bags[party].told(lot) } else { none }
}

// This clearance has still to be sent to the party, under this number.
pub spec fn Post.clears(self, party: Party, number: Int, cleared: Cleared) -> Bool {
  @bags.has(party) and @bags[party].pending.get(number) == :cleared(cleared)
}

// The warehouse may still have some of the lot, or has shipped some.
pub spec fn Post.has_coffee(self, books: Ledger, warehouse: PartyName, lot: LotName) -> Bool {
  @is_keeper(warehouse, lot)
    and (not books.is_used_up(lot)
      or (books.ancestry.rules.heeds_refills and @refilled.has(lot))
      or @has_shipped(warehouse, lot))
}

// Each warehouse with some of the lot has been told of every failure that covers it, and nobody is
// left with a hold for one that doesn't.
pub spec fn Post.is_up_to_date(self, books: Ledger, lot: LotName) -> Bool {
  every party: Party {
    @told(party, lot) == books.holds.edition(lot)
      or (@told(party, lot) is none
        and not (party.role is :warehouse and @has_coffee(books, party.name, lot)))
  }
}

pub fn Post.new() -> Post { Post {} }

pub fn Post.answer(edit self, party: Party, take message: Message) {
  proved require not message.is_order()
  claim @bags.has(party) and @bags[party].pending.get(@bags[party].count) == message
  claim every other: Party, number: Int, cleared: Cleared {
    if @clears(other, number, cleared) {
      (old self).clears(other, number, cleared)
        or (other == party and number == @bags[party].count and message == :cleared(cleared))
    }
  }

  @bags.get_or_insert(party, Mailbag.new()).answer(message)
}

pub fn Post.refuse(edit self, reports: [ledger.RefusedReport]) {
  for report in reports {
    message = Refused { id: report.origin.id, why: explain_refusal(report.why) }
    @answer(Party.warehouse(report.origin.warehouse), :refused(message))
  }
}

fn explain_refusal(why: Refusal) -> Text {
  match why {
    :unbalanced => "the grams that went in aren't those that came out plus the loss"
    :lot_named_twice => "it names a lot twice"
    :name_taken(lot) => "there's already a lot {lot}"
    :too_little(lot) => "there isn't that much left of {lot}"
  }
}

// Returns false if there has been no such notice.
pub fn Post.acknowledge(edit self, party: Party, number: Int) -> Bool {
  @bags.get_or_insert(party, Mailbag.new()).acknowledge(number)
}

pub fn Post.mark_sent(edit self, party: Party, numbers: [Int]) {
  claim every number in numbers {
    every cleared: Cleared { not @clears(party, number, cleared) }
  }

  @bags.get_or_insert(party, Mailbag.new()).mark_sent(numbers)
}

pub fn Post.cancel_clearance(edit self, party: Party, number: Int) {
  claim every cleared: Cleared { not @clears(party, number, cleared) }

  @bags.get_or_insert(party, Mailbag.new()).cancel_clearance(number)
}

pub fn Post.add_keeper(edit self, lot: LotName, warehouse: PartyName) {
  claim every name: PartyName, other: LotName {
    @is_keeper(name, other)
      == ((old self).is_keeper(name, other) or (name == warehouse and other == lot))
  }

  edit keepers = @keepers.get_or_insert(lot, [])
  if not keepers.any(keeper => keeper.warehouse == warehouse) { keepers.push(Keeper { warehouse }) }
}

// Notes that a report has put coffee into these lots, whatever the books make of it.
pub fn Post.add_fillings(edit self, lots: [LotName]) {
  claim every lot: LotName { @has_added_filling(old self, lot, lots.has(lot)) }

  @refilled.extend(lots.filter(lot => @filled.has(lot)))
  @filled.extend(lots)
}

// Notes who has a split's or a blend's lots, and tells the keepers of those and of the touched
// lots.
pub fn Post.add_mixing(
  edit self,
  books: Ledger,
  sender: PartyName,
  mixing: Mixing,
  take touched: Set<LotName>,
) {
  proved require every lot: LotName { touched.has(lot) or @is_up_to_date(books, lot) }
  claim every lot: LotName { @is_up_to_date(books, lot) }
  claim every lot: LotName { @has_added_filling(old self, lot, mixing.makes(lot)) }
  claim every warehouse: PartyName, lot: LotName {
    @is_keeper(warehouse, lot)
      == ((old self).is_keeper(warehouse, lot)
        or meaning.mentions_place(mixing.from + mixing.into, sender, warehouse, lot))
  }

  parts = mixing.from + mixing.into
  for at, part in parts {
    invariant every warehouse: PartyName, lot: LotName {
      @is_keeper(warehouse, lot)
        == ((old self).is_keeper(warehouse, lot)
          or meaning.mentions_place(parts[..at], sender, warehouse, lot))
    }

    invariant every lot: LotName { touched.has(lot) or @is_up_to_date(books, lot) }
    invariant every done in parts[..at] { touched.has(done.lot) }

    @add_keeper(part.lot, sender)
    if part.to is some(destination) { @add_keeper(part.lot, destination) }
    touched.add(part.lot)
  }

  @add_fillings(mixing.into.map(part => part.lot))
  @update_all(books, touched)
}

pub fn Post.add_shipped(edit self, lot: LotName, warehouse: PartyName, grams: Grams) {
  proved require @is_keeper(warehouse, lot)
  claim every name: PartyName, other: LotName {
    @shipped_by(name, other)
      == (old self).shipped_by(name, other)
        + if name == warehouse and other == lot { grams } else { 0 }
  }

  edit keepers = @keepers[lot]
  at = keepers.find_where(keeper => keeper.warehouse == warehouse) else panic("it's a keeper")
  keepers[at].shipped += grams
}

pub fn Post.add_returned(edit self, lot: LotName, warehouse: PartyName, grams: Grams) {
  proved require @shipped_by(warehouse, lot) >= grams
  claim every name: PartyName, other: LotName {
    @shipped_by(name, other)
      == (old self).shipped_by(name, other)
        - if name == warehouse and other == lot { grams } else { 0 }
  }

  edit keepers = @keepers[lot]
  at = keepers.find_where(keeper => keeper.warehouse == warehouse) else panic("it's a keeper")
  keepers[at].shipped -= grams
}

pub fn Post.update_all(edit self, books: Ledger, touched: Set<LotName>) {
  proved require every lot: LotName { touched.has(lot) or @is_up_to_date(books, lot) }
  claim every lot: LotName { @is_up_to_date(books, lot) }

  for next in touched {
    invariant every lot: LotName { _rest.has(lot) or @is_up_to_date(books, lot) }

    @update_orders(books, next)
  }
}

// Brings what the lot's keepers have been told up to date with its holds.
pub fn Post.update_orders(edit self, books: Ledger, lot: LotName) {
  claim @is_up_to_date(books, lot)
  claim every party: Party, other: LotName {
    other == lot or @told(party, other) == (old self).told(party, other)
  }

  keepers = @keepers.get(lot) else return
  edition = books.holds.edition(lot)
  is_empty = books.is_used_up(lot) and not (books.rules().heeds_refills and @refilled.has(lot))
  for at, keeper in keepers {
    invariant every party: Party, other: LotName {
      if other == lot
          and party.role is :warehouse
          and keepers[..at].any(done => done.warehouse == party.name) {
        @told(party, lot) is none or @told(party, lot) == edition
      } else {
        @told(party, other) == (old self).told(party, other)
      }
    }

    invariant every done in keepers[..at] {
      if not is_empty or done.shipped > 0 { @told(Party.warehouse(done.warehouse), lot) == edition }
    }

    edit bag = @bags.get_or_insert(Party.warehouse(keeper.warehouse), Mailbag.new())
    if not is_empty or keeper.shipped > 0 or bag.is_holding(lot) {
      bag.order(lot, edition, keeper.shipped)
    }
  }
}
