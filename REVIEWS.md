# Reviews

## 2027-01-09, at 067915c

All of this was run on the built program.

**Tried, with no fault found:** 100 random stories of 45 steps (purchases, blends, requests with reused ids, returns, failures, recalls, vouching and kills), compared after every step with a model written for this review; returns with odd fields, odd text and the largest grams; a stranger's return; four warehouses asking at once for the same returned grams; a second worker; and stray files, a link and pipes among the feeds.

Unless it says otherwise, each case starts from this story, with the worker running. The laboratory `lab` has passed A. Huila has reported, with the ids 1 to 4, a purchase of 100000 g of A, a split of it into 60000 g of S1 and 40000 g of S2, and requests for all of S1 and for 10000 g of S2. Both were cleared.

### Bugs, worst first

**1. A failed test with an object inside it is lost if its line has a flaw, and the coffee ships.**
- Input: the laboratory writes this line, in which two results have run together. Huila then asks for 30000 g of S2.
  ```text
  {"type":"failed","id":"t9","lot":"A","result":{"ota":12}}{"type":"passed","id":"t2","lot":"B"}
  ```
- Right answer: holds on S1 and S2, and a denial. The failure is a whole, sound object, and NOTES.md says that each one that can be picked out of a line counts. The program does hold the lots if that object is alone on its line, if it has no `result`, or even if it has no `id`.
- What it did: it refused the line, sent no hold and cleared the request. `departed` printed nothing.
- The same happens if the failure comes second, follows half a line that a crash left, or just has a comma after it (tried with a `recall` too). It also happens with braces in a text, as in `"n":"{x}"`, in place of `result`.

**2. A return is booked, and then its warehouse is told that the line was refused.**
- Input: huila writes `{"type":"return","id":"8","request":"3","grams":20000}` with no line feed. A second later it appends `{"type":"return","id":"9","request":"3","grams":5000}` and a line feed. When the line is refused, it sends both again, properly, as 10 and 11.
- Right answer: 25000 g of S1 are back. README.md says that a refused line "isn't on the books", and rule 6 says that no report counts twice. So either return 8 doesn't count, or the refusal doesn't cover it.
- What it did: it booked return 8, and then sent a `refused` whose `line` has both returns. After they were sent again, 45000 g of S1 were in stock, and a request for all 45000 g was cleared. If the same bytes are written at once, neither return is booked, and the refusal is the same, so huila can't tell which happened.

**3. A clearance can be sent after its warehouse has returned all of it.**
- Input: lock huila's notices.jsonl with `flock`. Huila asks for 30000 g of S2 (id 5), and A then fails t9. Unlock the file, so that huila gets its holds, and the clearance waits. Stop the worker. Huila writes 5,000 purchases of other lots, and then a return of 30000 g of request 5. After that, the laboratory retests A. Start the worker.
- Right answer: lifts, and no clearance. README.md says that if the clearance hadn't been sent at the time of the return, "it never is". By rule 12, returned coffee leaves only by a new request.
- What it did, in 3 runs of 6: it sent the lifts, and then `{"type":"cleared","notice":3,"id":"5","lot":"S2","grams":30000}`. `trace` had those same 30000 g in stock, and not as shipped. So they could leave with no record, or be cleared a second time.
- It also happened in 1 run of 4 with no restart and no purchases, when the retest was written 20 ms after the return.

**4. Recalling many sacks of one bulk lot stops everyone's holds for minutes, and slows every later command.**
- Input, in a new folder: huila splits the passed lot K into 2,000 sacks, and cauca buys the unrelated Z. The laboratory writes a `recall` for each of 800 sacks, and then a `failed` for Z.
- Right answer: cauca's hold within seconds. The SPEC calls holds urgent, and rule 5 only accepts "a delay of seconds", for tens of thousands of blends. This folder has about 800 reports and no blend.
- What it did: cauca's hold took 101 s, and the worker 1.1 GB. `departed` then took 100 s too. With `failed` in place of `recall`, the hold took 0.1 s.
- 200 recalls took 8 s, and 400 took 21 s. Recalling all of 275 sacks took under 2 s.

### Known gaps that could hurt, for the owner to decide

1. **Should a return that an earlier version refused stay refused if its line is respelled?** NOTES.md says no, but TICKET.md and README.md make no exception. The previous build refused a return of 20000 g, and after the upgrade huila sent it again under a new id. Its feed was then replaced by the same reports with a space after each colon and comma. The other reports were known as repeats, but the old return was booked too, with no notice. A later hold and `departed` said that 20000 g of S1 were out, when 40000 g were.
2. **Should a mistyped second purchase block its lot?** Cauca buys other coffee as S2, with `"grams":"50000"` or `49999.5`. The line is only refused, as Limits says, and cauca is then cleared to ship 30000 g of S2 on A's pass. With sound grams the purchase would block S2, and rule 7 says "even if its grams or id were mistyped".
3. **Should a return wait for its warehouse's earlier request?** Huila writes a second request 3, for 30000 g of S2, and right after it a return of 30000 g of request 3. The grams went back to S1, from the first request 3, with no notice, and S2 counted as shipped.
4. **Should a warehouse be told that its clearance was dropped?** This is the open question in NOTES.md. After a return of 1000 g of an unsent clearance for 30000 g, the request never got an answer. `departed` listed 29000 g that huila had never been told to ship.
5. **Should a failure that isn't JSON stop requests?** A `failed` with a raw tab in a `note` is only refused, as Limits says, and its coffee was cleared.
6. **Should a feed have a limit on its lines?** When huila's notices were copied into its own feed, each refusal was refused in turn. The journal, which everyone shares, passed 100 MB in about 6 s, when the test was stopped.
7. **Should the worker notice a journal that has lost several lines from its end?** It logged only "dropping the journal's unfinished last line". It then refused a return that it had booked, denied a request that it had cleared, and gave notice numbers 1 to 3 new meanings.
