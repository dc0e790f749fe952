# Coffee lot holds

A growers' federation buys coffee in lots, and its warehouses split, blend and ship them. Laboratory results come days later, when a lot that fails may already be in many sacks and many places.

`lotholds` is a worker that follows the reports of all the warehouses and laboratories. When a test fails, it tells each warehouse that has some of that coffee to hold it, and repeats that until the warehouse acknowledges. It clears a lot to ship only when all its sources are known and have passed, and it lists the affected coffee that has already left.

## Running it

The worker runs on one folder, in which each warehouse and laboratory has a folder of its own. Each appends its reports to `reports.jsonl` there, and reads the worker's notices in `notices.jsonl`.

In this example, the warehouse huila blends A and B into C, and is cleared to ship some of it. Then A fails a test. Run it from the top of the project.

```sh
stet build -o tmp/lotholds
rm -rf tmp/demo
mkdir -p tmp/demo/warehouses/huila tmp/demo/labs/cenicafe
tmp/lotholds run tmp/demo 2> tmp/demo.log &

cat >> tmp/demo/labs/cenicafe/reports.jsonl <<'END'
{"type":"passed","id":"t1","lot":"A"}
{"type":"passed","id":"t2","lot":"B"}
END
cat >> tmp/demo/warehouses/huila/reports.jsonl <<'END'
{"type":"purchase","id":"1","lot":"A","grams":70000}
{"type":"purchase","id":"2","lot":"B","grams":30000}
{"type":"blend","id":"3","from":[{"lot":"A","grams":70000},{"lot":"B","grams":30000}],"into":{"lot":"C","grams":99500},"loss":500}
{"type":"ship","id":"4","lot":"C","grams":70000}
END
sleep 2
echo '{"type":"failed","id":"t3","lot":"A"}' >> tmp/demo/labs/cenicafe/reports.jsonl
sleep 2

cat tmp/demo/warehouses/huila/notices.jsonl
tmp/lotholds departed tmp/demo
kill $!
```

After the build's messages, it prints huila's clearance, the hold that followed, and the coffee that has to be chased.

```text
{"type":"cleared","notice":1,"id":"4","lot":"C","grams":70000}
{"type":"hold","notice":2,"lot":"C","failed":[{"lot":"A","test":"cenicafe/t3"}],"shipped":70000}
C: 70000 g left huila on request 4, and is held by cenicafe/t3 on A
```

The worker keeps all that it knows in the folder's `journal`, so it's safe to kill at any time. Read the [limits](#limits) before you rely on it, since some of them can let doubtful coffee ship.

## What's proved, and what's only tested

The compiler proves these rules for any reports in any order. The proofs begin when the worker takes a report in, and end when a notice is handed over to be written. They don't cover a report that's still in its feed or can't be read, and they don't say how soon anything happens, or that the worker never panics.

- **Only clean coffee is cleared.** When a new request is cleared, every lot in its history is on the books, and every purchase among them has passed. None of them has a failed test or a refused purchase that still stands. That history includes the refused movements that haven't been corrected. A denial always has a cause.
- **Grams are conserved.** All that was bought is in stock, shipped or declared lost, and no lot goes below zero or is made twice. A movement is never refused without cause, and never stays parked once its sources are on the books.
- **A failed test holds just the right lots.** Those are its own and all that were reported to contain some of it, and for a recall, exactly the suspects that its rules give. A retest lifts only the tests that it names, so no lot is freed while another test or recall covers it.
- **Warehouses are told.** Each one that was reported to have a held lot, or has shipped some that's still out, has a hold that lists every failed test on the lot. If the lot is used up, only the shippers are sure to. The hold is due at every repeat until it's acknowledged or replaced, and so is its lift. Neither a lift nor a clearance is due while the lot is held. `departed` has one line for each held shipment that isn't all back.
- **Returns and withdrawals go no further than they should.** A return is booked just when its own warehouse's latest cleared request of that id has that many grams still out. The coffee keeps its history, and its old clearance is never due again. A withdrawal ends only its own warehouse's refused purchases of that id.
- **Reports take effect in a safe order.** None that has been read is lost from the queue, and results go to its front. A report counts only once it's safely in the journal, and a repeated one changes nothing. An answer counts as sent only once it's safely in the notices.

What follows is only tested, by examples, against a slow model, on a simulated machine with crashes and failing disks, and by running the built program on large inputs.

- Tests cover the reading of feeds, picking failures and movements out of flawed lines, and telling which of those are repeats or were already corrected.
- They cover that every request and acknowledgment reaches the rules above, that only a warehouse's own `ack` acknowledges its notice, that a clean lot in stock is cleared, and that a corrected movement stops counting.
- They cover the words and figures of notices, `status` and `departed`, and all of `trace`.
- They cover that a request waits for all that was written before it, that an unsent clearance waits after a restart or a failed write, when repeats happen, and that one warehouse's flood or broken files don't delay another's holds.
- They cover that a restart or an upgrade gives the same answers, and that a damaged journal stops the worker, which checks each line's checksum as it reads.

`stet prove --list-claims` prints the exact claims, and `stet test --scripts` runs the tests.

## Reference

### Commands

| Command | What it does |
|-|-|
| `lotholds run FOLDER [--repeat 5m]` | Runs the worker, which repeats unacknowledged holds and lifts at that interval. |
| `lotholds departed FOLDER` | Lists the held coffee that has already left. |
| `lotholds status FOLDER` | Shows the books, failed tests, parked movements, refused purchases and unacknowledged notices. |
| `lotholds trace FOLDER LOT` | Lists all that a recall of the lot would reach if nothing were vouched for. |

The last three change nothing, and work while the worker runs.

`trace` prints each lot's grams and holds, the purchase that bought it if there is one, and a total. It groups them as `source` (what the lot came from), `lot`, `made` (what was made from it, even if that's also a source) and `related` (the rest), each sorted by the names' bytes. It exits with 1 if no purchase, split or blend names the lot.

### Reports

A party's folder is `warehouses/NAME` or `labs/NAME`, and its `reports.jsonl` is its *feed*. **Write each report on its own line,** as one JSON object with a `type` and an `id` of your choosing. Fields that aren't listed here are skipped. A report that's repeated is ignored, even if it differs in those, so ask again under a new id.

Lot names are shared by the whole federation. A *part* is `{"lot", "grams"}`, with `"to": NAME` if it goes to another warehouse.

| From | `type` | Fields |
|-|-|-|
| a warehouse | `purchase` | `lot`, `grams` |
| | `split` | `from` (a part), `into` (a list of parts), optional `loss` |
| | `blend` | `from` (a list of parts), `into` (a part), optional `loss` |
| | `ship` | `lot`, `grams` |
| | `return` | `request` (the id of a cleared request), `grams` |
| | `ack` | `notice` (the number of a hold or a lift) |
| | `withdraw` | `purchase` (the id of a refused purchase) |
| a laboratory | `failed`, `recall` | `lot` |
| | `passed` | `lot`, optional `retest_of` (the tests that it answers, as in `["cenicafe/t3"]`) |

A split or a blend is a *movement*, and is *parked* until its sources have been reported. A request to ship waits until every feed has been read to its end. While a laboratory's can't be read, no request is answered, though holds still go out.

### Notices

| `type` | Meaning |
|-|-|
| `hold` | Stop this `lot`. `failed` lists the tests, and `shipped` is the grams that this warehouse has to chase. |
| `lift` | No hold is left on this `lot`. |
| `cleared`, `denied` | This answers the request `id`. A denial says `why`. |
| `refused` | The report `id`, or the `line`, isn't on the books. It says `why`. |

Notices are numbered for each party, and may arrive twice. For each lot, the hold or lift with the highest number stands. Skip a line that isn't whole JSON, which a crash can leave.

A hold goes to each warehouse that has named the lot or been sent it. If the lot is used up, a new hold goes only to those with a shipment still out. But a lot that a second report has bought or made never counts as used up, since it may have coffee that the books don't show.

### Recalls

A plain failure leaves its lot's sources and sisters free. A recall is a failed test that also holds, as *suspects*, every lot that the recalled one came from, however far back, and everything made from those. Their other sources stay free. It follows every movement that holds do, whenever that's reported.

The recalled lot, and all that's made from it, are held as by any failed test. A suspect's hold marks the recall with `"suspect":true`. If one test of a lot is reported both as `failed` and as `recall`, it's one recall. A retest of the recalled lot lifts all of it.

A pass of another lot, whose `retest_of` names the recall, *vouches* for that lot, whenever it arrives. The lot is no longer a suspect for being a source, and the recall no longer travels, either way, between it and the lots that it was booked from. So one clean sample of a bulk lot frees the sister sacks and the purchases behind it, and one clean sack frees only itself and what's made from it. A refused or parked movement into it, from any other lot, still carries the recall both ways.

### Returns

A return puts grams of one of the warehouse's own cleared requests back in stock, under the lot's own name, and they stop counting as shipped. If several requests have that id, it means the latest, and it waits for that one to be decided. Several returns may name one request. A return gets no answer unless it's refused. A hold that's already out keeps its words, and if the lot was used up, its other warehouses now get theirs.

If the request's clearance hasn't been sent yet, it never is, and no notice says so. After a partial return the rest still counts as shipped, so return that too, and ask again.

### Refused movements and purchases

The coffee may really have been mixed, so holds and requests treat a refused movement as having put its sources into the lots that it names as made. To correct it, the same warehouse reports a different split or blend under the same id. It then stops counting for requests.

A purchase that's refused because its name is taken counts as an unreported source of that lot. The lot, and all that's made from it earlier or later, are denied to every warehouse, and no pass cures that. If none of that coffee is in the lot, the buyer reports a `withdraw`, which ends all of its refused purchases with that id. That gets no answer unless there's none.

### Lines that can't be read

Such a line is refused once, and logged. In a warehouse's feed, a sound report at the start of a line counts, and the rest is read as the next line.

A warehouse's refused line counts as a refused movement if it's one JSON object (NaN is forgiven), its `type` is `split` or `blend`, and its `from` and `into` each name a lot. A number for `id` or `lot` counts as its digits, and a valid `to` counts too. One with no id corrects nothing, and can't be corrected.

In a laboratory's refused line, each whole `failed` or `recall` that names its lot counts. Those with no id are named `LAB/?1`, `LAB/?2` and so on, and a retest lifts one by that name.

### Limits

These can let doubtful coffee be cleared.

- A second purchase under a lot's name doesn't block the lot if its line is mistyped, as with `"grams":"50000"`. Like any other line that can't be read, it's only refused.
- A failure that isn't a whole JSON object, such as one with a raw tab in a note, is only refused. It holds nothing, and stops no request.
- Any split or blend under an old id counts as a correction, even one of other lots, and can replace a parked one with no notice. So number splits and blends together, and never reuse an id.
- A failure with the id and lot of an earlier one is dropped as a repeat, with no notice, even after the retest and even if its other fields differ. So is one with no id whose line is exactly repeated. Give each test its own id.
- A clearance that a hold kept back isn't judged again, so it's sent after the lift even if untested coffee has gone into the lot since.
- Lot names are compared byte for byte, so a failure misses its lot if it writes the name in another case or encoding, or with a combining accent. `status` lists it as not on the books.
- A failure that's quoted inside a sound result doesn't count, unless the line was read before its last brace was written. Laboratories should write each result on its own line.
- A feed that's replaced, cut short or overwritten is read again from its top, but a change that leaves its last report in place may go unnoticed until the worker restarts. So append a correction, and don't edit an earlier line.
- Requests go ahead of a warehouse's feed that's broken, or stuck for 10 s, so a top-up in it isn't heeded until it can be read.
- A failure or a return that arrives just as a clearance is going out can't stop it.

These can leave a warehouse untold, or the books wrong.

- A `to` outside a movement's parts is skipped with no notice, so that warehouse gets no hold.
- A parked movement reserves no grams, so they can be cleared to ship, and it's then refused when its sources arrive.
- A movement doesn't wait for a return, so it may be refused for drawing on grams whose return has been written and not yet taken in.
- Sending a first report again doesn't take back its correction, since it's a repeat.
- `departed` and `status` show only the journal. They don't say that the worker is stopped or behind, or that a feed can't be read.
- The worker can't tell that its journal has lost whole lines from its end. It may then answer old reports differently, and give old notice numbers new meanings.
- Feeds and lines have no limit, and a refused line is kept whole in the journal. A warehouse that copied its notices into its feed added 100 MB to that in about 6 s.
- The worker doesn't keep within its limit on open files. With a hard limit of 1,024, a failure that reached 500 warehouses has made it exit before all were told.

### Upgrading

In a folder from an earlier version, the answers that were given stand, and notices keep their numbers. From the first start, its refused purchases count, and so do the mistyped movements, failures and recalls that it missed, if their lines are still in their feeds. Corrections and vouchings that were already made count too, and the missed holds are sent.

A `withdraw`, a `return` or a line of run-together reports that an earlier version refused stays refused, so send it again under a new id, unless it's a line's first report and was already booked. It's known only by its exact line, so it counts after all if the feed is rewritten with other spacing. Don't go back to an earlier version, which may misread the journal.

### Size

Nothing is ever archived, and every command replays the journal. Requests wait for every feed, so one long upload delays everyone's answers. These figures were measured.

| Case | Cost |
|-|-|
| A million reports | They take 1 GB of memory, and 5 s to replay. |
| A failure at the head of a chain of 250,000 blends | Its holds take a second. A recall at the end takes 3 s and 700 MB, at each replay too. |
| 1,000 denied requests on a chain of 25,000 blends | They take 10 s, in which no hold goes out. Such histories aren't expected. |
| One recall that reaches 20,000 sacks | Its holds take under half a second. |
| 500 failures in one bulk lot, or their retests | They delay other holds by a second with 2,000 sacks, and by 4 to 8 s with 20,000. The holds on 2,000 sacks are 35 MB at each repeat. |
| Recalls of 800 of a lot's 2,000 sacks | They take 5 s and their retests 7 s, and each replay takes that again. |
| A mistyped movement of 3,000 lots into 3,000 | It takes 650 MB. A recall of one of them takes 10 s, and as much memory again. |
| 2,000 idle warehouses | Checking their feeds takes nearly two cores. |

### The code

Start with src/worker.stet, which sketches the tasks. A report goes from `feeds` through `inbox` and `journal` to `desk`, which joins the `ledger` and the `post`, and `dispatcher` decides what may be sent. What exists only for old folders is in `upgrades`. Tests of the whole worker are in src/scenes/, and NOTES.md has the rules that must always hold.
