// Which failed tests are recalls.
import ./holds { Failure }

pub type Recalls { pub readonly recalled: Set<Failure> = Set() }

pub fn Recalls.new() -> Recalls { Recalls {} }

pub fn Recalls.add(edit self, recall: Failure) { @recalled.add(recall) }
