// Everyone's mailbag, and which warehouses have to hear about each lot.
import ./ledger { Ledger }
import ./mailbag { Mailbag, Message }
import ./reports { Grams, LotName, Party, PartyName }

pub type Post {
  pub readonly bags: Map<Party, Mailbag> = Map(),
  // The warehouses that may have some of each lot, and how many grams of it each has shipped.
  keepers: Map<LotName, List<Keeper>> = Map(),
}

data Keeper { warehouse: PartyName, shipped: Int = 0 }

pub fn Post.new() -> Post { Post {} }

pub fn Post.answer(edit self, party: Party, take message: Message) {
  proved require not message.is_order()

  @bags.get_or_insert(party, Mailbag.new()).answer(message)
}

// Returns false if there has been no such notice.
pub fn Post.acknowledge(edit self, party: Party, number: Int) -> Bool {
  @bags.get_or_insert(party, Mailbag.new()).acknowledge(number)
}

pub fn Post.mark_sent(edit self, party: Party, numbers: [Int]) {
  @bags.get_or_insert(party, Mailbag.new()).mark_sent(numbers)
}

pub fn Post.add_keeper(edit self, lot: LotName, warehouse: PartyName) {
  edit keepers = @keepers.get_or_insert(lot, [])
  if not keepers.any(keeper => keeper.warehouse == warehouse) { keepers.push(Keeper { warehouse }) }
}

pub fn Post.add_shipped(edit self, lot: LotName, warehouse: PartyName, grams: Grams) {
  for edit keeper in @keepers[lot] {
    if keeper.warehouse == warehouse { keeper.shipped += grams }
  }
}

// Brings what the lot's keepers have been told up to date with its holds.
pub fn Post.update_orders(edit self, books: Ledger, lot: LotName) {
  keepers = @keepers.get(lot) else return
  failed = books.holds.on(lot)
  is_used_up = books.stock.grams.get(lot) == 0
  for keeper in keepers {
    edit bag = @bags.get_or_insert(Party.warehouse(keeper.warehouse), Mailbag.new())
    if not is_used_up or keeper.shipped > 0 or bag.is_holding(lot) {
      bag.order(lot, failed, keeper.shipped)
    }
  }
}
