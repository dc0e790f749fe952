# Notes

## Rules that must always hold
README.md says more about the exceptions, under Limits, Upgrading and Size.

1. No coffee is cleared to ship unless no hold covers it, and all its sources are known and have passed. Its sources include all that a report which still stands says went into it, even a split or a blend whose grams or id were mistyped.
   Except: any other line that can't be read doesn't count, not even a mistyped second purchase. Nor does a report in a warehouse's feed that's broken or stuck, or a movement whose id has been used again. A clearance that waits to be sent is stopped only by a hold or a return, and one that's already going out by neither.
2. A failed test that a laboratory has written holds every lot that contains some of that coffee, in whatever order the reports arrive and whatever else is on its line.
   Except: a failure holds nothing if it isn't a whole JSON object, is quoted inside a sound result, or is taken for a repeat. It misses a lot whose name it spells in other bytes. One that's edited into an earlier line may go unnoticed until a restart.
3. While a recall stands, it holds exactly the lots that the rules under Recalls in README.md give, in whatever order the reports arrived.
4. Neither a retest nor vouching frees a lot that another test, another recall or another route still covers.
5. A warehouse with held coffee is told again and again until it acknowledges, and no other warehouse can delay that.
   Except: a delay of seconds is accepted where a history has tens of thousands of blends, or where one bulk lot has hundreds of failed tests or recalls. A warehouse isn't told of coffee whose `to` was in the wrong place. One feed can fill the disk, and hundreds of warehouses can use up a low limit on open files, and either can stop the worker.
6. Every gram that was bought is in stock, shipped or declared lost. None is made up, and none is used twice.
   Except: grams that only a parked movement has drawn on are still in stock on the books, and can be cleared.
7. A crash or a repeated report never loses a report, or counts one twice.
   Except: a report that differs from an earlier one only in fields that are skipped is dropped as a repeat. A return or a withdrawal that an earlier version refused counts if its line is written another way, even if it has since been sent under a new id.
8. A restart or an upgrade never changes an answer that was given.
   Except: the worker can't tell that the journal has lost whole lines from its end.
9. No refusal covers a warehouse's report that was booked.
   Except: an earlier version may have booked the first report in a line, and then refused the whole line.
10. A withdrawal frees only what that warehouse's own refused purchase blocked.
11. A warehouse can only return what it was itself cleared to ship. Returned coffee keeps its lot's history, and leaves again only by a new request, which is judged like any other. It never leaves on its old clearance.
    Except: a return that's written just as its clearance goes out can't stop it.

## Other rules

**Movements and purchases**
- A movement or a request may take part of a lot. The rest stays in stock under the same name.
- A lot's grams are counted for the whole federation, so any warehouse may draw on it or ship it.
- A movement is refused if it doesn't balance, names a lot twice, makes a lot whose name is taken, or draws more than is left. A parked one can be refused for that last reason when its sources arrive.
- A parked movement reserves its new lots' names. A purchase under such a name is refused, and stands until it's withdrawn, whatever becomes of the movement. A withdrawal doesn't cover a purchase that's refused after it.
- Reporting a movement under a parked one's id replaces it, unless the new one doesn't balance, names a lot twice or makes a lot whose name is taken.
- Of a warehouse's splits and blends under one id, a request heeds those that were booked and the one that was reported last. So a correction that's refused counts in place of what it corrects, even if that was parked and is only refused afterwards. Any other report under an old id is just a new report, so a purchase corrects nothing.

**Requests and returns**
- A purchase needs one pass of any kind. A pass of a blend doesn't stand in for the purchases in it.
- A denial gives the first reason that applies: held, not reported, no passed test, too little. A lot that isn't on the books counts as not reported, even if a parked or a refused movement names it.
- A request is answered once, and neither a denied request nor a refused return is kept for later. An answer counts as given once its request is in the journal, and a movement that's refused later doesn't take it back.
- Coffee counts as shipped from then until it's returned. So `departed` lists a clearance that a hold has overtaken, though that isn't sent until the lift.
- A clearance that a hold, a restart or a failed write has held up waits until its own warehouse's feed has been read to its end again, however long that's broken or stuck. Any clearance waits while a return that names its id has been read and not decided. Other notices go ahead of it.
- A return of more than is still out on its request is refused whole, and never draws on an earlier request with the same id.

**Holds and recalls**
- A pass that doesn't name a failed test lifts nothing, however late it comes. Any laboratory may retest, and a retest may arrive before the failure. A failed retest is a new hold.
- Holds go on following a movement that was corrected or replaced. Only a retest frees a lot that was linked by mistake, or vouching if it's a suspect.
- A warehouse gets a new hold, which it has to acknowledge, whenever its lot's list of failed tests changes. That list has a recall once, as a suspect or not, and an entry that changes goes to its end.
- Unacknowledged holds and lifts are also sent again whenever the worker starts. A lift isn't sent while its lot is held again. If no new hold replaced it, since the lot is used up, it comes again at the first repeat after the retest.
- Vouching is between lots, and not between reports. So a parked movement into a lot that's vouched for stops carrying the recall once it's booked, and one that was corrected or replaced goes on carrying it.
- If a laboratory gives one id to tests of several lots, a pass that names it lifts its own lot's, and vouches for that lot in the others' recalls.
- For `trace`, a refused, parked or mistyped movement names its lots, and a request or a test names none.

**Flawed lines**
- A laboratory's line that's refused counts as a plain failure if it's sound JSON with an `id` and a `lot` in text, whatever its type. Only the exact `type` `recall` makes suspects.
- A `failed` or a `recall` in a flawed line counts even with a number for its `id` or `lot`, a NaN or a repeated field.
- Recalls and failures with no id share their laboratory's numbers, which skip any name that the laboratory has itself given to a failure of that lot. A recall and a failure with no id are never one test.
- Where results have run together, one with no id is a repeat if both it and its line's first object are exactly the same. If it was read while its line had no line feed and no closed first object, a repeat is one with the same text and the same text before it.
- In a mistyped movement, Infinity is forgiven as NaN is, but a comment or a trailing comma isn't. Of a repeated field, the last counts. A part that names no lot is left out. It's a repeat only if its line is exactly the same.
- A warehouse's line that doesn't begin with a sound report is refused whole, even if there's one later in it. If its flawed first object was read before the rest was written, that has had a refusal of its own.
- A laboratory's line is never cut up, so a pass that was read before more was added to its line counts, though the line is refused.
- A last line with no line feed is read once its first brace has closed. Until then, each whole failure in it counts at once.

**Folders**
- Whoever can write in a party's folder speaks for that party, and a missing feed counts as empty.
- No link in a party's folder is followed. A folder whose name begins with a dot, or has a control character, isn't a party.
- The worker exits with 1 if another is running on its folder, if it can't list the parties or write its journal, or if any line of the journal but the last is damaged. A damaged last line is dropped, and its reports are read again from the feeds.
