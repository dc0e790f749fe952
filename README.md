# Coffee lot holds

`lotholds` follows coffee through splits and blends, and races a late failed test to every sack that contains some of it. It follows all the warehouses' and laboratories' feeds at once, parks movements whose source hasn't been reported, answers requests to ship, and repeats each hold until it's acknowledged.

Build it with `stet build -o tmp/lotholds`.

| Command | What it does |
|-|-|
| `lotholds run FOLDER [--repeat 5m]` | Runs the worker. It's safe to kill at any time |
| `lotholds departed FOLDER` | Lists the affected lots that have already left |
| `lotholds status FOLDER` | Shows the books, failed tests, parked movements, refused purchases and unacknowledged notices |
| `lotholds trace FOLDER LOT` | Lists a lot's sources, what was made from it, and its other relatives |

## Try it

```sh
mkdir -p tmp/demo/warehouses/huila tmp/demo/labs/cenicafe
tmp/lotholds run tmp/demo &

cat >> tmp/demo/labs/cenicafe/reports.jsonl <<'END'
{"type":"passed","id":"t1","lot":"A"}
{"type":"passed","id":"t2","lot":"B"}
END
cat >> tmp/demo/warehouses/huila/reports.jsonl <<'END'
{"type":"blend","id":"3","from":[{"lot":"A","grams":70000},{"lot":"B","grams":30000}],"into":{"lot":"C","grams":99500},"loss":500}
{"type":"purchase","id":"1","lot":"A","grams":70000}
{"type":"purchase","id":"2","lot":"B","grams":30000}
{"type":"ship","id":"4","lot":"C","grams":70000}
END
sleep 2
echo '{"type":"failed","id":"t3","lot":"A"}' >> tmp/demo/labs/cenicafe/reports.jsonl
sleep 2
cat tmp/demo/warehouses/huila/notices.jsonl
tmp/lotholds departed tmp/demo
kill $!
```

```text
lot A failed test cenicafe/t3
{"type":"cleared","notice":1,"id":"4","lot":"C","grams":70000}
{"type":"hold","notice":2,"lot":"C","failed":[{"lot":"A","test":"cenicafe/t3"}],"shipped":70000}
C: 70000 g left huila on request 4, and is held by cenicafe/t3 on A
```

## Feeds

Each party has a folder, `warehouses/NAME` or `labs/NAME`. It appends one JSON object per line to `reports.jsonl`, and reads `notices.jsonl`. The worker keeps its state in `FOLDER/journal`.

In a warehouse's feed, a sound report at the start of a line counts whatever follows it, and the rest is read as the next line.

A feed that's replaced, cut short or overwritten is read again from its top. **A change that leaves the feed's last report in its place may go unnoticed until the worker restarts,** even if it's a failed test. So append a correction, and don't edit an earlier line.

Every report has a `type`, and an `id` that its sender chooses. A report that's repeated is ignored, even if it differs in fields that the program skips, so ask again under a new id. Lot names are shared by the whole federation. A *part* is `{"lot", "grams"}`, with `"to": NAME` if it goes to another warehouse.

| From | `type` | Fields |
|-|-|-|
| a warehouse | `purchase` | `lot`, `grams` |
| | `split` | `from` (a part), `into` (a list of parts), optional `loss` |
| | `blend` | `from` (a list of parts), `into` (a part), optional `loss` |
| | `ship` | `lot`, `grams` |
| | `return` | `request`, the id of a cleared request, and `grams` |
| | `ack` | `notice`, the number of a hold or a lift |
| | `withdraw` | `purchase`, the id of a refused purchase |
| a laboratory | `failed` | `lot` |
| | `recall` | `lot` |
| | `passed` | `lot`, optional `retest_of`, which lists the lot's failed tests that it lifts, and other lots' recalls in which it vouches for this one, as in `["cenicafe/t3"]` |

| Notice | Meaning |
|-|-|
| `hold` | Stop this `lot`. `failed` lists the tests, and `shipped` is the grams that this warehouse has to chase |
| `lift` | No hold is left on this `lot` |
| `cleared`, `denied` | The answer to the request `id`. A denial says `why` |
| `refused` | The report `id`, or the `line`, isn't on the books, and `why` |

Notices are numbered for each party, and may arrive twice. For each lot, the hold or lift with the highest number stands. Skip a line that isn't whole JSON, which a crash can leave.

## Returns

`{"type":"return","id":"8","request":"3","grams":20000}` puts grams of one of the warehouse's own cleared requests back in stock, under the lot's own name, even if that was used up. If several have that id, it means the latest. Several returns may name one request. The coffee keeps its lot's history and holds, and leaves again only by a new request.

Returned grams no longer count as shipped in `status`, `trace`, `departed` or a later hold. A request with none still out has no line in `departed`. A hold that's already out keeps its words.

A return needs no test. It waits only for the decision on an earlier-written request that it names. It gets no answer unless it's refused, because there's no such cleared request, or because fewer grams than that are still out. If it restocks a held lot that was used up, the lot's other warehouses get their holds.

If the request's clearance hadn't been sent yet, it never is. That's so for a return that's written together with its request, or before the retest that frees the clearance. A stopped clearance gets no notice, even after a partial return, and the rest still counts as shipped. So return the rest too, and ask again.

## Recalls

A plain `failed` leaves its lot's sources and sisters free. `{"type":"recall","id":"t9","lot":"S1"}` is a failed test in every way, flawed lines included, and `status` lists it as `recalled:`. If the same test of that lot is also reported as `failed`, before or after, they're one recall. It also makes *suspects* of:

1. every lot that some of the recalled lot came from, however far back;
2. everything made from those, however far down. Their other sources stay free.

It follows every movement that holds follow, whenever that's reported. The recalled lot, and all that's made from it, are held as by any failed test, and aren't suspects. A suspect is held like any other lot. Its hold's entry is `{"lot":"S1","test":"cenicafe/t9","suspect":true}`, or in words `cenicafe/t9 on S1 (suspect)`.

A pass of another lot, whose `retest_of` names the recall, *vouches* for that lot, whenever it arrives. The lot is no longer a suspect under 1, and the recall no longer travels, either way, between it and the lots that it was booked from. So one clean sample of the bulk lot frees the sister sacks and the purchases behind it, and one clean sack frees only itself and what's made from it. A refused or parked movement into it, from any other lot, still carries the recall both ways, and a lot that the recall reaches by another route stays a suspect.

Vouching never frees what was made from the recalled lot. A retest of the recalled lot itself lifts the whole recall.

## Tracing

`trace` shows what a recall of LOT would reach if nothing were vouched for. Like `status`, it changes nothing, and works while the worker runs.

```text
source A (purchase huila/1): 5000 g in stock, 0 g shipped
source U: not on the books
lot S1: 30000 g in stock, 0 g shipped, held by cenicafe/t9 on S1
related S3: 0 g in stock, 30000 g shipped
total: 35000 g in stock, 30000 g shipped
```

The groups are `source` (the lots under 1), `lot`, `made` (all that's made from LOT, even if it's also a source) and `related` (the other lots under 2), each sorted by the names' bytes. The bracket names the booked purchase that bought the lot. If no purchase, split or blend names LOT, it exits with 1.

## Refused splits and blends

The coffee may really have been mixed, so for a request, a refused split or blend counts as having put its sources into the lots that it names as made. Those lots, and all that's made from them earlier or later, are denied while any lot in that history isn't on the books, or is a purchase with no pass.

To correct a slip, the same warehouse reports a different split or blend under the same id. The refused one then no longer counts for requests, though holds still follow it.

A lot that a second report has bought or made may have coffee in it that the books don't show. So it goes on getting holds after they've used it up.

A warehouse's line that can't be read gets one refusal, and counts as a refused movement if it's one JSON object (NaN is forgiven), its `type` is `split` or `blend`, and its `from` and `into` each name a lot, in a part or a list of parts. Its grams and loss don't matter. A number for `id` or `lot` counts as its digits, and a valid `to` counts too. One with no id in text or as a number corrects nothing, and can't be corrected.

## Refused purchases

A purchase that's refused because its name is taken counts as an unreported source of that lot. The lot, and all that's made from it earlier or later, are denied to every warehouse, and no pass cures that. `status` lists each one, oldest first, as in `refused purchase: cauca/1 of S`.

If none of that coffee is in the lot, the buyer reports `{"type":"withdraw","id":"3","purchase":"1"}`. That withdraws all of its refused purchases with the id 1, and changes no grams and no holds. It gets no answer, unless there's no such purchase, when it's refused.

## Failures with no id

A `failed` or a `recall` that names its lot, but has no id in text or as a number, is refused and logged, and holds the lot all the same. Such tests are named `LAB/?1`, `LAB/?2` and so on, in the order that they're read from that laboratory, and a retest lifts one by that name. An exactly repeated line counts once, even after its retest.

## Limits

- Any other line that can't be read is only refused, and an unfinished last line waits. Neither stops requests. But in a laboratory's feed, each whole `failed` or `recall` in such a line counts, wherever it stands and whatever is inside it.
- A failure that's quoted inside a sound result doesn't count, unless the line was read before its last brace was written. Laboratories should write each result on its own line.
- Requests go ahead of a warehouse's feed that's broken, or stuck for 10 s. A top-up in that feed isn't heeded until it can be read.
- Sending a first report again doesn't take back its correction, since it's a repeat. Use a new id.
- Histories of tens of thousands of blends aren't expected. With one, denied requests can delay every warehouse's holds by seconds (see Size).

## Upgrading

In a folder from an earlier version, the answers that were given stand, notices keep their numbers, and booked returns stay where they went. Its refused purchases count from the first start. So do its mistyped movements, its failures with no id and any that it missed, if their lines are still in their feeds, and a correction that was already made still counts. That start sends the holds that the earlier version missed. Until then `status` and `departed` print as before, but for the refused purchases.

A `recall` that an earlier version refused counts from the first start too, if its line is still in its feed, and an old pass that names it vouches for its lot. A `withdraw` or a `return` that an earlier version refused stays refused, so send it again under a new id. So does a warehouse's line in which reports had run together, though a first report that was booked from it stays booked. Don't go back to an earlier version, which may call the journal damaged and stop, or take a recall with no id for a plain failure.

## What's proved

The proofs begin when the worker takes in a report, and end at the notices that are handed over to be written. So they don't cover a report that's still waiting in its feed, or one that's missed because its line can't be read, even if it's a failed test. They don't say that the worker never panics, or how soon anything happens.

**Shipping**
- A request is cleared only if every lot in its history is on the books, every purchase in that history has passed, and none of those lots has a failed test or a refused purchase that still stands. A denial always has a cause.
- That history includes the refused and mistyped movements that haven't been corrected, as well as the booked ones. This is so for every new request, even in a folder from an earlier version. Telling whether a mistyped one had already been corrected is only tested.
- A purchase under a name that's taken stands until its own warehouse withdraws that id. A withdrawal ends no other warehouse's or id's, and changes no grams, holds or passes.
- A lot can't ship while it's used up, and nor can a parked movement's new lots.

**The books**
- The grams bought equal those in stock, shipped and lost. Each lot has what was bought, moved into it or returned, less what was moved out or shipped, and never less than zero. Those are the reports' own grams and losses, and no lot is made twice.
- A split or a blend stays booked, parked or counted as refused until its warehouse reports another under the same id. None is refused without cause, and none stays parked once its sources are on the books.
- A return is booked if its own warehouse's latest cleared request of that id has that many grams still out, and not otherwise. They go back to that request's lot, which keeps its history, its passes and its failed tests. Nothing else brings shipped grams back.
- Once a return is booked, its request's clearance is no longer due to be sent. Nor is it sent while a return that names it has been read and not decided. If a hold overtook it, it waits for a read of its warehouse's feed that began after the lift. A return can still be written while a clearance is on its way out.

**Holds**
- A failed test that stands covers its lot and every lot that was reported to contain some of it, however far down, and whether the movement was booked, parked or refused. It covers no other lot, unless it's a recall.
- A recall that stands holds as suspects exactly the lots that the rules under Recalls give, from the movements, bookings and passes so far, whatever their order. No suspect is cleared. A lot is only free if every failed test and every route of every recall leaves it out, whatever was vouched for.
- A failure with no id, once it's picked out of its line, is a failed test of its lot, under a name that no earlier failure of that lot has.
- A retest lifts the failed tests of its own lot that it names, and no others. Nothing else ends a hold, except that a suspect is freed once its recall no longer reaches it.
- Each warehouse that has named a held lot, or been sent it, has a hold on it. That lists every failed test on the lot, and marks the recalls in which it's only a suspect. No other party gets one.
- If the lot is used up on the books, that's promised only to warehouses whose shipments of it are still out, unless a second report bought or made the lot.
- A hold is due to be sent at every repeat, until it's acknowledged or replaced. So is the lift, once no failed test is left. That nothing but the warehouse's own `ack` of that notice acknowledges it is only tested.
- Neither a lift nor a clearance is due while the lot is held, and a party is only sent what was just found to be due. A failure can still arrive while one is being written.
- `departed` has one line for each shipment that a hold covers and that isn't all back, and no other. Every clearance has a shipment, and the shipments, less their returns, are just what has left the stock.

**The order of things**
- The queue of reports that have been read loses and repeats nothing, and laboratories' results go to its front.
- A request waits until the worker has looked again for new parties, and has read each feed to its end again. A warehouse's feed can be passed over, but not a laboratory's. A return waits behind the latest waiting request that it names. Nothing else waits like this, so a movement can overtake both.
- A report takes effect only once it's safely in the journal, and a repeated one changes nothing.
- When the worker sends an answer, it marks it as sent only once it's safely in the party's notices.

## What's checked as it runs

Each line of the journal has a checksum. That a movement balances and has enough to draw on is checked again on every booking, though it's proved too.

## What's only tested

- Reading the feeds and noticing that one was overwritten, parsing reports and cutting up a line in which they've run together, picking failures and movements out of flawed lines and telling their repeats, the numbering of failures with no id, the words of notices, the order of a hold's tests, that no hold is replaced unless its list has changed, the words and figures of `departed` and `status`, and all of `trace`.
- That every purchase, request and acknowledgment reaches the rules above, and each answer its sender. Which reason a denial gives, that a corrected movement stops counting, that a clean lot in stock is cleared, that a withdrawal is refused only if it has nothing to withdraw, which returns get a refusal and why, and a hold's `shipped`. Most of those are compared with a slow model on shuffled reports.
- That those proved steps add up to a request waiting for every report that was already written, that a warehouse is only passed over while its feed is broken or stuck, that an unsent clearance waits for the results after a restart, and for its warehouse's returns after a restart or a failed write, and that it's sent in the end if there's none.
- When repeats happen, that one warehouse's flood or broken files don't hold up another's holds, and that a restart gives the same answers. These run on a simulated machine with crashes, power cuts and failing disks, and in the scripts in test/.
- That a damaged journal stops the worker, that an upgrade leaves old answers and refused returns alone, and that a restart finds where each new rule began.

## Size

Nothing is ever archived, and every command replays the journal. A million reports took about 1 GB of memory and 5 s to replay, and a failure then reached a chain of 250,000 blends in 100 warehouses in about a second. A request that's denied for a missing test or an unreported source searches all of its lot's history that no earlier search found to have passed, so many of those on one very long chain are slow. 1,000 of them on a chain of 25,000 blends took 10 s, in which no hold went out. Topping a lot up with unknown or untested coffee means that it, and all that was made from it, are searched again. 5,000 such top-ups at the head of a growing chain, each followed by a pass and a request at its end, took 3 s in all.

A recall's holds reached 20,000 sacks in under half a second. Later reports cost only as much as the part of it that they change, so 1,000 vouchings and 1,000 splits then delayed another hold by less than that. A recall at the end of a chain of 250,000 blends took 3 s and 700 MB more, and so does each replay. Each recall takes memory for every lot that it reaches.

500 failures among a blend's purchases, with 2,000 sacks below it, delayed another warehouse's hold by about a second. So did their retests, and so did the replay afterwards. The time grows with the failures times the lots that they reach, so with 20,000 sacks each took 4 to 8 s. Recalls of 800 of 2,000 sacks took 5 s, and their retests 7 s, which each replay takes again. Every hold lists all its tests, so 500 on 2,000 sacks are 35 MB of notices each time that they change or are repeated.

250,000 returns, each into a held sack that was used up, brought another warehouse its holds in about a second.

The end of each feed is checked four times a second, which for 2,000 idle warehouses took nearly two cores.

Requests wait for every feed, so a long upload from one warehouse delays everyone's answers until it has been read. Lines have no limit, and one that can't be read is kept whole in the journal and in its refusal. A feed with 190 MB of zeros in it made a journal of 1.1 GB. A mistyped movement with a list on both sides takes memory for each pair of lots, so 3,000 into 3,000 took 650 MB, from a line of 100 KB. A recall of one of those lots took 10 s, and as much memory again. No real report is that large, so there's no limit.
