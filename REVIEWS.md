# Reviews

Bugs 1 to 6 and gap 3 have since been fixed, though the recalls of bug 4 still take some seconds (see Size in README.md). The owner settled gap 4 as built, and README.md now warns of gap 10.

## 2027-01-09, at 067915c

All of this was run on the built program.

**Tried, with no fault found:** 100 random stories of 45 steps (purchases, blends, requests with reused ids, returns, failures, recalls, vouching and kills), compared after every step with a model written for this review; returns with odd fields, odd text and the largest grams; a stranger's return; four warehouses asking at once for the same returned grams; a second worker; and stray files, a link and pipes among the feeds.

Unless it says otherwise, each case starts from this story, with the worker running. The laboratory `lab` has passed A. Huila has reported, with the ids 1 to 4, a purchase of 100000 g of A, a split of it into 60000 g of S1 and 40000 g of S2, and requests for all of S1 and for 10000 g of S2. Both were cleared.

### Bugs, worst first

**1. A failed test with an object inside it is lost if its line has a flaw, and the coffee ships.**
- Input: the laboratory writes this line, in which two results have run together. Huila then asks for 30000 g of S2.
  ```text
  {"type":"failed","id":"t9","lot":"A","result":{"ota":12}}{"type":"passed","id":"t2","lot":"B"}
  ```
- Right answer: holds on S1 and S2, and a denial. The failure is a whole, sound object, and NOTES.md says that each one that can be picked out of a line counts. The program does hold the lots if that object is alone on its line, if it has no `result`, or even if it has no `id`.
- What it did: it refused the line, sent no hold and cleared the request. `departed` printed nothing.
- The same happens if the failure comes second, follows half a line that a crash left, or just has a comma after it (tried with a `recall` too). It also happens with braces in a text, as in `"n":"{x}"`, in place of `result`.

**2. A return is booked, and then its warehouse is told that the line was refused.**
- Input: huila writes `{"type":"return","id":"8","request":"3","grams":20000}` with no line feed. A second later it appends `{"type":"return","id":"9","request":"3","grams":5000}` and a line feed. When the line is refused, it sends both again, properly, as 10 and 11.
- Right answer: 25000 g of S1 are back. README.md says that a refused line "isn't on the books", and rule 6 says that no report counts twice. So either return 8 doesn't count, or the refusal doesn't cover it.
- What it did: it booked return 8, and then sent a `refused` whose `line` has both returns. After they were sent again, 45000 g of S1 were in stock, and a request for all 45000 g was cleared. If the same bytes are written at once, neither return is booked, and the refusal is the same, so huila can't tell which happened.

**3. A clearance can be sent after its warehouse has returned all of it.**
- Input: lock huila's notices.jsonl with `flock`. Huila asks for 30000 g of S2 (id 5), and A then fails t9. Unlock the file, so that huila gets its holds, and the clearance waits. Stop the worker. Huila writes 5,000 purchases of other lots, and then a return of 30000 g of request 5. After that, the laboratory retests A. Start the worker.
- Right answer: lifts, and no clearance. README.md says that if the clearance hadn't been sent at the time of the return, "it never is". By rule 12, returned coffee leaves only by a new request.
- What it did, in 3 runs of 6: it sent the lifts, and then `{"type":"cleared","notice":3,"id":"5","lot":"S2","grams":30000}`. `trace` had those same 30000 g in stock, and not as shipped. So they could leave with no record, or be cleared a second time.
- It also happened in 1 run of 4 with no restart and no purchases, when the retest was written 20 ms after the return.

**4. Recalling many sacks of one bulk lot stops everyone's holds for minutes, and slows every later command.**
- Input, in a new folder: huila splits the passed lot K into 2,000 sacks, and cauca buys the unrelated Z. The laboratory writes a `recall` for each of 800 sacks, and then a `failed` for Z.
- Right answer: cauca's hold within seconds. The SPEC calls holds urgent, and rule 5 only accepts "a delay of seconds", for tens of thousands of blends. This folder has about 800 reports and no blend.
- What it did: cauca's hold took 101 s, and the worker 1.1 GB. `departed` then took 100 s too. With `failed` in place of `recall`, the hold took 0.1 s.
- 200 recalls took 8 s, and 400 took 21 s. Recalling all of 275 sacks took under 2 s.

### Known gaps that could hurt, for the owner to decide

1. **Should a return that an earlier version refused stay refused if its line is respelled?** NOTES.md says no, but TICKET.md and README.md make no exception. The previous build refused a return of 20000 g, and after the upgrade huila sent it again under a new id. Its feed was then replaced by the same reports with a space after each colon and comma. The other reports were known as repeats, but the old return was booked too, with no notice. A later hold and `departed` said that 20000 g of S1 were out, when 40000 g were.
2. **Should a mistyped second purchase block its lot?** Cauca buys other coffee as S2, with `"grams":"50000"` or `49999.5`. The line is only refused, as Limits says, and cauca is then cleared to ship 30000 g of S2 on A's pass. With sound grams the purchase would block S2, and rule 7 says "even if its grams or id were mistyped".
3. **Should a return wait for its warehouse's earlier request?** Huila writes a second request 3, for 30000 g of S2, and right after it a return of 30000 g of request 3. The grams went back to S1, from the first request 3, with no notice, and S2 counted as shipped.
4. **Should a warehouse be told that its clearance was dropped?** This is the open question in NOTES.md. After a return of 1000 g of an unsent clearance for 30000 g, the request never got an answer. `departed` listed 29000 g that huila had never been told to ship.
5. **Should a failure that isn't JSON stop requests?** A `failed` with a raw tab in a `note` is only refused, as Limits says, and its coffee was cleared.
6. **Should a feed have a limit on its lines?** When huila's notices were copied into its own feed, each refusal was refused in turn. The journal, which everyone shares, passed 100 MB in about 6 s, when the test was stopped.
7. **Should the worker notice a journal that has lost several lines from its end?** It logged only "dropping the journal's unfinished last line". It then refused a return that it had booked, denied a request that it had cleared, and gave notice numbers 1 to 3 new meanings.

## 2027-01-09, second review, at 8a10720

This looked where the review above didn't, and goes on with its numbers. The code hasn't changed since. All of it was run on the built program, and cases start from the same story unless they say otherwise.

**Tried, with no fault found:**
- 300 random stories that were upgraded through some of the five earlier builds, with kills at random moments. No notice number changed its meaning, no line was refused twice, and no upgrade changed the books' totals or `departed`.
- 40 kills during a backlog of 100,000 reports, a journal that ran out of room, and a journal that was swapped while in use (the worker stops).
- 16,000 runs of `status`, `departed` and `trace` beside a busy worker. None failed.
- 2,000 warehouses, folder names that aren't UTF-8, a laboratory's folder that's a link, and feeds that were renamed away or deleted.
- Mistyped top-ups with odd text and numbers, results with two `type`s, a line of 400 MB, vouching for 25,000 lots one by one, and a parked blend whose 10,000 sources came in reverse.

### Bugs, worst first

**5. A failed test is missed, and its coffee ships, if it overwrites a feed that ended in a blank line.**
- Input: a second laboratory puts a blank line after each result. Its feed has `{"type":"passed","id":"t2","lot":"B"}` and the blank line. Once that's been read, it uses `cp` to overwrite the feed with a file that has `{"type":"failed","id":"t9","lot":"A"}` and a blank line. Later it appends a pass of C, and huila asks for 30000 g of S2.
- Right answer: holds on S1 and S2, and a denial. NOTES.md says that "a feed that's replaced, or cut short, is read again from its top", and the program does so if the blank lines are left out. NOTES.md excuses an edit to earlier lines, but this feed was cut to nothing, and its only report is new.
- What it did, in 5 runs of 5: it sent no hold, and cleared the request. It refused and logged nothing, and `departed` printed nothing. In another run, a restart brought the holds, after the coffee had been cleared.
- The same happens if the feed is emptied and at once appended to. In each case the new result was as long as the old one, as is usual with ids and lot names of a fixed width.

**6. Many plain failures in one bulk blend stall everyone's holds, and every later start, even after they're all lifted.**
- Input, in a new folder: huila blends 1,000 passed purchases into K, and splits K into 2,000 sacks. Cauca buys the unrelated Z. The laboratory writes a `failed` for each of 500 of the purchases, and then one for Z. Later it retests them all. Stop the worker, fail Z again, and start it.
- Right answer: cauca's holds within seconds. The SPEC calls holds urgent, and rule 5 only accepts "a delay of seconds". This folder has one blend, one split and a journal of 345 KB. Unlike bug 4, it has no recall.
- What it did: cauca's first hold took 31 s, and its lift 37 s. After the restart, its new hold took 61 s, though none of huila's failures still stood. `departed` took 61 s to print nothing.
- 100 failures took 2 s, and 400 took 25 s. With 2,000 purchases and 20,000 sacks, 100 failures took 19 s and 1.2 GB.

### Known gaps that could hurt, for the owner to decide

8. **Should an unrelated movement under an old id count as a correction?** It would happen to a warehouse that numbers its splits and its blends separately. Huila's blend 5, of the unknown U into S2, was refused, and S2 was denied. After its split 5, of another lot altogether, S2 was cleared. A parked blend 5 was dropped in the same way, with no notice, and wasn't booked when its source came.
9. **Should a laboratory be told that a failure was taken for a repeat?** A failed t9 with `"for":"OTA"`, and was retested. It then failed t9 with `"for":"glyphosate"` and a `date`. That got no hold, no notice and no line in the log, and S2 was cleared. README.md only says that a report that's "exactly repeated" is ignored. A second `{"type":"failed","lot":"A"}`, after the retest of the first, was dropped as silently, as README.md says.
10. **Should a result that's corrected in place be noticed?** With another line after it, the laboratory changed A's `passed` to `failed`. No hold went out, and S2 was cleared. NOTES.md allows that, but README.md doesn't warn of it.
11. **Should a waiting clearance be judged again?** One for S2 was kept back by a hold. Huila then reported that the untested U had gone into S2. After the retest, the old clearance was sent, while a new request for 1 g was denied, "no passed test yet for U". Rules 7 and 8 pull against each other here.
12. **Should a `to` in the wrong place be refused?** Huila put `"to":"cauca"` at the top of a split, and on a purchase. Both were booked with no notice, and cauca got no hold when those lots failed.
13. **Should a failure whose lot is in another encoding hold it?** Huila bought `Nariño-1`, which passed. It then failed twice, once with the ñ in Latin-1, and once as an n with a combining tilde. The lot was cleared. The first line was refused, and `status` listed both as not on the books.
14. **Should a movement wait for another warehouse's return?** With the worker stopped, huila returned all of S1, and then cauca split it. In 4 starts of 10 the split was refused, "there isn't that much left of S1", and its new lot was denied.
15. **Should a parked movement reserve its grams?** Huila blended the last 30000 g of S2 with the unreported U, and was then cleared to ship those same 30000 g. The blend was refused when U was reported.
16. **Should `departed` and `status` say that they're behind?** With the worker stopped and a failure of A in the feed, `departed` printed nothing, and `status` had no failure. Nor does `status` mention a laboratory's feed that can't be read.
17. **Should the worker keep within its limit on open files?** With a hard limit of 1,024, a failure that reached 500 warehouses made it exit with 1 in 2 runs of 5, with 166 and 210 of them untold. So did 1,500 warehouses with a limit of 4,096, in 4 runs of 8, saying "too many files are open". A low soft limit did no harm.
