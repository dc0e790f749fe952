// The notices that one warehouse or laboratory still has to be sent.
import format
import json { Json }
import ./holds { Failure, Holds }
import ./reports { Grams, LotName }

// `shipped` is how many grams of the lot this warehouse had been cleared to ship, and hadn't
// returned. `failed` is empty while the hold waits in a mailbag (see `Message.with_failures`).
pub data Hold { lot: LotName, failed: List<Failure> = [], shipped: Int }
pub data Lift { lot: LotName }
pub data Cleared { id: Text, lot: LotName, grams: Grams }
pub data Denied { id: Text, lot: LotName, why: Text }
pub data Refused { id: Text? = none, line: Text? = none, why: Text }

// Holds and lifts are orders, which are repeated until they're acknowledged. The rest are answers.
pub type Message = hold(Hold) | lift(Lift) | cleared(Cleared) | denied(Denied) | refused(Refused)
pub data Notice { number: Int, message: Message }

pub fn Message.is_order(self) -> Bool { self is :hold(_) | :lift(_) }

// What's sent says just what this does, and a hold lists every failure that covers its lot.
pub spec fn Message.is_sent_as(self, sent: Message, held: Holds) -> Bool {
  :hold(waiting) = self else return sent == self
  sent is :hold(hold)
    and hold.lot == waiting.lot
    and hold.shipped == waiting.shipped
    and every failure: Failure { hold.failed.has(failure) == held.covers(failure, hold.lot) }
}

// Most holds are replaced before they're sent, so a hold's list of failures is only filled in then.
// That's the list that it was made for, or it would have been replaced.
pub fn Message.with_failures(self, held: Holds) -> Message {
  claim @is_sent_as(result, held)

  if self is :hold(hold) { :hold(Hold { ..hold, failed: held.on(hold.lot) }) } else { self }
}

// `edition` is that of the lot's list of failures. A lift has none.
pub data Order { number: Int, edition: Int? }

pub type Mailbag {
  // Notices are numbered from 1.
  pub readonly count: Int = 0,
  // Orders stay here until they're acknowledged or replaced, and answers until they're sent.
  pub readonly pending: Map<Int, Message> = Map(),
  // The latest order about each lot that has had one.
  pub readonly orders: Map<LotName, Order> = Map(),
  pub readonly acknowledged: ProofOnly<List<Int>> = proof_only([]),
}
  claim every number, _ in @pending { 1 <= number <= @count }
  claim @count >= 0

  // Only the latest order about a lot is ever pending, and it is until it's acknowledged.
  claim every number, message in @pending {
    match message {
      :hold(hold) => @is_latest(number, hold.lot) and @is_holding(hold.lot)
      :lift(lift) => @is_latest(number, lift.lot) and not @is_holding(lift.lot)
      :cleared(_) | :denied(_) | :refused(_) => true
    }
  }
  claim every lot, order in @orders {
    if @pending.get(order.number) is some(message) {
      (message is :hold(hold) and hold.lot == lot) or (message is :lift(lift) and lift.lot == lot)
    } else {
      @acknowledged.has(order.number)
    }
  }

  // No notice can be acknowledged ahead of time.
  claim every number in @acknowledged { number <= @count }
  claim every method except [acknowledge] { @acknowledged == old @acknowledged }

  // Only `order` changes what the party has been told, and an answer stays until it's sent or
  // canceled.
  claim every method except [order] { identical(@orders, old @orders) }
  claim every method except [mark_sent, cancel_clearance] {
    every number, message in old @pending { message.is_order() or @pending.get(number) == message }
  }

  // A number never gets another meaning.
  claim every method {
    @count >= old @count and every number, message in @pending {
      number > old @count or (old @pending).get(number) == message
    }
  }

spec fn Mailbag.is_latest(self, number: Int, lot: LotName) -> Bool {
  @orders.has(lot) and @orders[lot].number == number
}

pub fn Mailbag.new() -> Mailbag { Mailbag {} }

// The edition that the latest order about the lot names, if that's a hold.
pub fn Mailbag.told(self, lot: LotName) -> Int? { (try @orders.get(lot)).edition }

pub fn Mailbag.is_holding(self, lot: LotName) -> Bool { @told(lot) is not none }

pub fn Mailbag.answer(edit self, take message: Message) {
  proved require not message.is_order()
  claim @count == old @count + 1 and @pending.get(@count) == message

  @count += 1
  @pending[@count] = message
}

// Tells the warehouse which failures hold a lot, unless that's what it was last told.
pub fn Mailbag.order(edit self, lot: LotName, edition: Int?, shipped: Int) {
  claim @told(lot) == edition
  claim every other: LotName {
    other == lot or @orders.get(other) == (old @orders).get(other)
  }

  // News is a new notice, which needs its own acknowledgment. Anything else is no notice at all.
  claim if (old self).told(lot) == edition {
    identical(self, old self)
  } else {
    @count == old @count + 1
      and @pending.get(@count)
        == if edition is none { :lift(Lift { lot }) } else { :hold(Hold { lot, shipped }) }
  }

  // A lift is only ever sent for a lot that no failure holds.
  claim every number, message in @pending {
    if number > old @count and message is :lift(lift) { lift.lot == lot and edition is none }
  }

  if @orders.get(lot) is some(last) {
    if last.edition == edition { return }
    @pending.swap_remove(last.number)
  } else if edition is none {
    return
  }

  @count += 1
  @orders[lot] = Order { number: @count, edition }
  @pending[@count] = if edition is none {
    :lift(Lift { lot })
  } else {
    :hold(Hold { lot, shipped })
  }
}

// Returns false if there has been no such notice.
pub fn Mailbag.acknowledge(edit self, number: Int) -> Bool {
  claim result == (1 <= number <= @count) and @count == old @count
  claim @acknowledged == if result { old @acknowledged + [number] } else { old @acknowledged }
  claim if @pending.get(number) is some(message) { not message.is_order() }
  claim every other: Int {
    other == number or @pending.get(other) == (old @pending).get(other)
  }

  if number < 1 or number > @count { return false }
  if @pending.get(number) is some(message) and message.is_order() { @pending.swap_remove(number) }
  @acknowledged = proof_only(@acknowledged + [number])
  true
}

pub fn Mailbag.mark_sent(edit self, numbers: [Int]) {
  // Sending an order doesn't stop it from being repeated, and no unsent answer is lost.
  claim every number, message in old @pending {
    if message.is_order() or not numbers.has(number) { @pending.get(number) == message }
  }

  claim @count == old @count
  claim every number in numbers {
    if @pending.get(number) is some(message) { message.is_order() }
  }

  for number in numbers {
    if @pending.get(number) is some(message) and not message.is_order() {
      @pending.swap_remove(number)
    }
  }
}

// Drops the clearance with this number, if it hasn't been sent.
pub fn Mailbag.cancel_clearance(edit self, number: Int) {
  claim @pending.get(number) is not some(:cleared(_)) and @count == old @count
  claim every other, message in old @pending {
    (other == number and message is :cleared(_)) or @pending.get(other) == message
  }

  if @pending.get(number) is some(:cleared(_)) { @pending.swap_remove(number) }
}

// Returns the orders numbered above `since`, and after those the answers.
pub fn Mailbag.waiting(self, since: Int) -> List<Notice> {
  claim every number, message in @pending {
    if not message.is_order() or number > since { result.has(Notice { number, message }) }
  }

  claim every notice in result { @pending.get(notice.number) == notice.message }

  @pending
    .map((number, message) => Notice { number, message })
    .filter(notice => not notice.message.is_order() or notice.number > since)
    .sorted_by(notice => (not notice.message.is_order(), notice.number))
}

Message is Json { tag = :member("type") }
data FlatNotice is Json { notice: Int, message: format.Flat<Message> }

pub fn Notice.line(self) -> Text {
  json.encode(FlatNotice { notice: @number, message: format.Flat { value: @message } }) + "\n"
}
