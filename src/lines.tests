// Lines of the feeds, for tests.
import json

fn part(lot: Str, grams: Int) -> Text { "\{\"lot\":\"{lot}\",\"grams\":{grams}\}" }

pub fn purchase(lot: Str, grams: Int, id: Str? = none) -> Text {
  json.object()
    .put("type", "purchase")
    .put("id", id else lot)
    .put("lot", lot)
    .put("grams", grams)
    .finish()
}

// Unless it's given an id, that's the name of the lot that it makes.
pub fn blend(from: [(Str, Int)], into: Str, grams: Int, loss: Int = 0, id: Str? = none) -> Text {
  sources = from.map(((lot, taken)) => part(lot, taken)).join(",")
  "\{\"type\":\"blend\",\"id\":\"{id else into}\",\"from\":[{sources}],\"into\":{part(into, grams)},\"loss\":{loss}\}"
}

pub fn split(id: Str, from: Str, into: [(Str, Int)]) -> Text {
  source = part(from, into.sum(((_, grams)) => grams))
  made = into.map(((lot, grams)) => part(lot, grams)).join(",")
  "\{\"type\":\"split\",\"id\":\"{id}\",\"from\":{source},\"into\":[{made}]\}"
}

// A split into one part, which goes to another warehouse.
pub fn transfer(from: Str, into: Str, grams: Int, to: Str) -> Text {
  made = json.object().put("lot", into).put("grams", grams).put("to", to).finish()
  "\{\"type\":\"split\",\"id\":\"{into}\",\"from\":{part(from, grams)},\"into\":[{made}]\}"
}

pub fn ship(id: Str, lot: Str, grams: Int) -> Text {
  json.object().put("type", "ship").put("id", id).put("lot", lot).put("grams", grams).finish()
}

pub fn withdraw(id: Str, purchase_id: Str) -> Text {
  json.object().put("type", "withdraw").put("id", id).put("purchase", purchase_id).finish()
}

pub fn send_back(id: Str, request: Str, grams: Int) -> Text {
  json.object()
    .put("type", "return")
    .put("id", id)
    .put("request", request)
    .put("grams", grams)
    .finish()
}

pub fn ack(notice: Int) -> Text {
  json.object().put("type", "ack").put("id", "ack{notice}").put("notice", notice).finish()
}

pub fn failed(id: Str, lot: Str) -> Text {
  json.object().put("type", "failed").put("id", id).put("lot", lot).finish()
}

pub fn recall(id: Str, lot: Str) -> Text {
  json.object().put("type", "recall").put("id", id).put("lot", lot).finish()
}

pub fn passed(lot: Str, retest_of: [Text] = []) -> Text {
  json.object()
    .put("type", "passed")
    .put("id", lot)
    .put("lot", lot)
    .put("retest_of", retest_of)
    .finish()
}
