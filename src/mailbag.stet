// The notices that one warehouse or laboratory still has to be sent.
import format
import json { Json }
import ./holds { Failure }
import ./reports { Grams, LotName }

// `shipped` is how many grams of the lot this warehouse had already been cleared to ship.
pub data Hold { lot: LotName, failed: List<Failure>, shipped: Int }
pub data Lift { lot: LotName }
pub data Cleared { id: Text, lot: LotName, grams: Grams }
pub data Denied { id: Text, lot: LotName, why: Text }
pub data Refused { id: Text? = none, line: Text? = none, why: Text }

// Holds and lifts are orders, which are repeated until they're acknowledged. The rest are answers.
pub type Message = hold(Hold) | lift(Lift) | cleared(Cleared) | denied(Denied) | refused(Refused)
pub data Notice { notice: Int, message: Message }

pub fn Message.is_order(self) -> Bool { self is :hold(_) | :lift(_) }

pub data Order { number: Int, failed: List<Failure> }

pub type Mailbag {
  // Notices are numbered from 1.
  pub readonly count: Int = 0,
  // Orders stay here until they're acknowledged or replaced, and answers until they're sent.
  pub readonly pending: Map<Int, Message> = Map(),
  // The latest order about each lot that has had one. A lift names no failures.
  pub readonly orders: Map<LotName, Order> = Map(),
}
  claim every number, _ in @pending { 1 <= number <= @count }
  claim @count >= 0

pub fn Mailbag.new() -> Mailbag { Mailbag {} }

pub fn Mailbag.is_holding(self, lot: LotName) -> Bool {
  @orders.get(lot) is some(order) and not order.failed.is_empty()
}

pub fn Mailbag.answer(edit self, take message: Message) {
  @count += 1
  @pending[@count] = message
}

// Tells the warehouse which failures hold a lot, unless that's what it was last told.
pub fn Mailbag.order(edit self, lot: LotName, failed: [Failure], shipped: Int) {
  claim @is_holding(lot) == not failed.is_empty()

  // A lift is only ever sent for a lot that no failure holds.
  claim every number, message in @pending {
    if number > old @count and message is :lift(lift) { lift.lot == lot and failed.is_empty() }
  }

  if @orders.get(lot) is some(last) {
    if last.failed == failed { return }
    @pending.swap_remove(last.number)
  } else if failed.is_empty() {
    return
  }

  @count += 1
  @orders[lot] = Order { number: @count, failed }
  @pending[@count] = if failed.is_empty() {
    :lift(Lift { lot })
  } else {
    :hold(Hold { lot, failed, shipped })
  }
}

// Returns false if there has been no such notice.
pub fn Mailbag.acknowledge(edit self, number: Int) -> Bool {
  claim every other: Int {
    other == number or @pending.get(other) == (old @pending).get(other)
  }

  if @pending.get(number) is some(message) and message.is_order() { @pending.swap_remove(number) }
  1 <= number <= @count
}

pub fn Mailbag.mark_sent(edit self, numbers: [Int]) {
  // Sending an order doesn't stop it from being repeated.
  claim every number, message in old @pending {
    if message.is_order() { @pending.get(number) == message }
  }

  for number in numbers {
    if @pending.get(number) is some(message) and not message.is_order() {
      @pending.swap_remove(number)
    }
  }
}

// Returns what to send now: the orders numbered above `since`, and after those the answers.
pub fn Mailbag.due(self, since: Int) -> List<Notice> {
  claim every number, message in @pending {
    if message.is_order() and number > since { result.has(Notice { notice: number, message }) }
  }

  // A clearance that a hold has overtaken waits until the hold is lifted.
  claim every due in result {
    if due.message is :cleared(cleared) { not @is_holding(cleared.lot) }
  }

  @pending
    .map((notice, message) => Notice { notice, message })
    .filter(each => match each.message {
      :hold(_) | :lift(_) => each.notice > since
      :cleared(cleared) => not @is_holding(cleared.lot)
      :denied(_) | :refused(_) => true
    })
    .sorted_by(each => (not each.message.is_order(), each.notice))
}

Message is Json { tag = :member("type") }
data Line is Json { notice: Int, message: format.Flat<Message> }

pub fn Notice.line(self) -> Text {
  json.encode(Line { notice: @notice, message: format.Flat { value: @message } }) + "\n"
}
