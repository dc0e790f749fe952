// What warehouses and laboratories tell the worker, one JSON object to a line.
import json { Json }

pub type LotName = Text where not it.is_empty(), "can't be empty"
pub type Grams = Int where it >= 1
pub type Loss = Int where it >= 0

// A warehouse or a laboratory has a folder of its name.
pub type PartyName = Text where is_party_name(it), "isn't a name that a folder can have"

fn is_party_name(name: Str) -> Bool {
  1 <= name.size <= 255 and not name.starts_with(".") and name.bytes.all(b => b >= ' ' and b != '/')
}

pub type Role = warehouse | lab
pub data Party { role: Role, name: PartyName }

pub fn Party.warehouse(name: PartyName) -> Party { Party { role: :warehouse, name } }

// Some grams of a lot. `to` names another warehouse that they're sent to.
pub data Part { lot: LotName, grams: Grams, to: PartyName? = none }

// Which lots a split or a blend names, and where they're sent. Holds and requests need no more.
pub data Mixing { from: List<Mention>, into: List<Mention> }
pub data Mention { lot: LotName, to: PartyName? = none }

pub spec fn Mixing.draws_on(self, lot: LotName) -> Bool {
  any part in @from { part.lot == lot }
}

pub spec fn Mixing.makes(self, lot: LotName) -> Bool {
  any part in @into { part.lot == lot }
}

pub data Purchase { id: Text, lot: LotName, grams: Grams }
pub data Split { id: Text, from: Part, into: Parts, loss: Loss = 0 }
pub data Blend { id: Text, from: Parts, into: Part, loss: Loss = 0 }
pub data Request { id: Text, lot: LotName, grams: Grams }
pub data Ack { id: Text, notice: Int }

// Says that none of the coffee of the refused purchases with the id `purchase` is in their lots.
pub data Withdrawal { id: Text, purchase: Text }

// Says that some grams of the latest cleared request with the id `request` are back in stock.
pub data Return { id: Text, request: Text, grams: Grams }

pub type Parts = List<Part> where not it.is_empty(), "can't be empty"

pub type WarehouseReport =
  | purchase(Purchase)
  | split(Split)
  | blend(Blend)
  | ship(Request)
  | ack(Ack)
  | withdraw(Withdrawal)
  | take_back(Return)

// `retest_of` names the failed tests of the same lot that this one overturns, each as LAB/ID.
pub data Pass { id: Text, lot: LotName, retest_of: List<Text> = [] }
pub data Sample { id: Text, lot: LotName }

// A recall is a failed test that also makes suspects of its lot's relatives.
pub type LabReport = passed(Pass) | failed(Sample) | recall(Sample)

pub data Unreadable { line: Text, why: Text }

// A split or a blend in a line that can't be read.
pub data Mistyped { id: Text?, mixing: Mixing, line: Text }

// A failed test with no id. The fingerprint tells a repeat from another test of the same lot.
pub data Unnamed { lot: LotName, fingerprint: Text, is_recall: Bool = false }

// One line of a feed, or what was picked out of one, with its sender.
pub type Report =
  | warehouse(PartyName, WarehouseReport)
  | lab(PartyName, LabReport)
  | unreadable(Party, Unreadable)
  | mistyped(PartyName, Mistyped)
  | unnamed(PartyName, Unnamed)

pub WarehouseReport is Json {
  tag = :member("type")
  take_back as "return"
}

pub LabReport is Json { tag = :member("type") }
pub Sample is Json

// A line that isn't one sound report is unreadable.
pub fn from_line(sender: Party, line: [u8]) -> Report {
  decode(sender, line) catch e {
    :unreadable(sender, Unreadable { line: line.utf8_lossy(), why: "{e}" })
  }
}

pub fn is_sound(sender: Party, text: [u8]) -> Bool {
  _ = decode(sender, text) catch _ { return false }
  true
}

fn decode(sender: Party, line: [u8]) -> Report {
  match sender.role {
    :warehouse => :warehouse(sender.name, json.decode<WarehouseReport>(line))
    :lab => :lab(sender.name, json.decode<LabReport>(line))
  }
}
