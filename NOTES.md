# Notes

## Open questions
- Should a failure count if it's quoted in a field of a sound result, as in a pass with `"was":{"type":"failed",…}`? That line isn't flawed or refused, and fields that aren't ours are skipped, so it doesn't. It does if the line is read before its last brace is written, since a crash could have left just that.

## Rules that must always hold
1. No coffee is cleared to ship unless all its sources are known and have passed, and no hold covers it.
2. A failed test holds every lot that contains some of that coffee, in whatever order the reports arrive.
3. Lifting one hold never frees a lot that another still covers.
4. Every gram that was bought is in stock, shipped or declared lost. None is made up, and none is used twice.
5. A warehouse with held coffee is told again and again until it acknowledges, and no other warehouse can delay that. A delay of seconds is accepted where a history has tens of thousands of blends, which isn't expected, or where one bulk lot has hundreds of failed tests.
6. A crash or a repeated report never loses a report, or counts one twice.
7. No coffee is cleared while a report that still stands says that unknown, untested or failed coffee went into it, even if its grams or id were mistyped.
8. A restart or an upgrade never changes an answer that was given.
9. A withdrawal frees only what that warehouse's own refused purchase blocked.
10. While a recall stands, it holds exactly the lots that the rules under Recalls in README.md give, in whatever order the reports arrived, and none of them is cleared.
11. Vouching for a lot never frees one that another test, another recall or another route still covers.
12. Returned coffee keeps its lot's history, and leaves again only by a new request, which is judged like any other. It never leaves on its old clearance.
13. A warehouse can only return what it was itself cleared to ship.
14. A whole failed test that a laboratory has written holds its coffee, whatever else is on its line.
15. No refusal covers a warehouse's report that was booked.

## Other rules
- A failed test holds the tested lot and all that was made from it. Its sources and its sister lots stay free, unless it's a recall.
- Vouching is between lots, and not between reports. So a refused or parked movement into a lot that's vouched for carries nothing if it's from a lot that it was also booked from. A parked one stops carrying the recall once it's booked. One that was corrected or replaced goes on carrying it.
- If a laboratory gives one id to tests of several lots, a pass that names it lifts its own lot's, and vouches for that lot in the others' recalls.
- A hold lists a recall once, as a suspect or not. An entry that changes goes to the end of the list.
- Only the exact `type` `recall` makes suspects. A sound line with a misspelled type is a plain failure. Recalls and failures with no id share their laboratory's numbers, and two such lines are never one test.
- For `trace`, a refused, parked or mistyped movement names its lots, and a request or a test names none.
- A purchase needs one pass of any kind. A pass of a blend doesn't stand in for the purchases in it.
- Coffee counts as gone once it's cleared, until it's returned.
- A return of more than is still out on its request is refused whole, as in "only 40000 g of request 3 are still out". It never draws on an earlier request with the same id.
- A return waits only for the latest unanswered request that its warehouse wrote earlier under the id that it names. It may overtake other requests, and a movement may overtake both, even one that draws on the returned grams. A refused return isn't kept for later.
- A return that an earlier version refused is known by its exact line. If that's written another way, it's a new report.
- Whoever can write in a party's folder speaks for that party.
- A movement or a request may take part of a lot. The rest stays in stock under the same name.
- A lot's grams are counted for the whole federation, so any warehouse may draw on it or ship it.
- A hold goes to each warehouse that has named the lot in a report, or been sent it by `to`. If the lot is used up, a new hold goes only to those that shipped some and haven't returned it all. If a return puts a held lot back in stock, the others get their holds then. But a lot never counts as used up for holds once a second report has bought or made it, even one that was refused, corrected or replaced.
- A warehouse gets a new hold, which it has to acknowledge, whenever the list of failed tests on its lot changes, or one of them changes in whether the lot is only a suspect. Lifts are repeated until they're acknowledged too.
- Unacknowledged holds and lifts are all sent again at each `--repeat`, and whenever the worker starts. But a lift isn't sent while its lot is held again. If no new hold replaced it, since the lot is used up, it comes again at the first repeat after the retest.
- A pass that doesn't name a failed test lifts nothing, however late it comes. Any laboratory may retest, and a retest may arrive before the failure. A failed retest is a new hold.
- A movement is refused if it doesn't balance, names a lot twice, makes a lot whose name is taken, or draws more than is left. A parked one can be refused for that last reason when its sources arrive.
- A parked movement reserves its new lots' names, but no grams. Reporting a movement under the same id replaces it, unless the new one doesn't balance, names a lot twice or makes a lot whose name is taken. Apart from that and from correcting a refused movement, a different report under an old id is just a new report.
- Of a warehouse's splits and blends under one id, a request heeds those that were booked and the one that was reported last. So a correction that's refused counts in place of what it corrects, even if that was parked and is only refused afterwards. A purchase corrects nothing, not even a refused purchase.
- Holds follow a movement even if it was refused, corrected or replaced, since the coffee may really have been mixed. Only a retest frees a lot that was linked by mistake, or vouching if it's a suspect.
- A denial gives the first reason that applies: held, not reported, no passed test, too little. A lot that isn't on the books counts as not reported, even if a parked or a refused movement names it.
- A purchase is also refused, and counts as an unreported source, if a parked movement has reserved its name. It stands until it's withdrawn, whatever becomes of that movement. A withdrawal doesn't cover a purchase that's refused after it.
- An answer counts as given once its request is in the journal, since it may have been sent just before a crash. A movement that's refused later doesn't take it back.
- A request is answered once, and a denied one isn't kept for later. It waits until every feed has been read to its end. While a laboratory's can't be read, no request is answered, though holds still go out. A warehouse's is passed over while it can't be read, or once one read of it has been stuck for 10 s.
- If a hold overtakes a clearance that hasn't been sent, the clearance waits for the lift. Its grams still count as shipped, and `departed` lists them. Once any of them are returned, it's never sent.
- A clearance that a hold, a restart or a failed write has held up waits until its own warehouse's feed has been read to its end again, however long that's broken or stuck. Any clearance waits while a return that names its id has been read and not decided. Other notices go ahead of it.
- A line that can't be read is refused and logged. A laboratory's also counts as a failed test if it's sound JSON with an `id` and a `lot` in text, whatever its type. So does each whole `failed` or `recall` object in it, wherever it stands and whatever is inside it, even with a number for its `id` or `lot`, a NaN or a repeated field.
- A failure with no id has to have the `type` `failed` or `recall`. Its number skips any name that the laboratory has itself given to a failure of that lot. Where results have run together, one with no id is a repeat if both it and its line's first object are exactly the same. If it was read while its line had no line feed and no closed first object, a repeat is one with the same text and the same text before it.
- In a mistyped movement, Infinity is forgiven as NaN is, but a comment or a trailing comma isn't. Of a repeated field, the last counts. A part that names no lot is left out, and so is a `to` that isn't valid. It's a repeat only if its line is exactly the same.
- A warehouse's line that doesn't begin with a sound report is refused whole, even if there's one later in it. If its flawed first object was read before the rest was written, that has had a refusal of its own. A laboratory's line is never cut up, so a pass that was read before more was added to its line counts, though the line is refused.
- A last line with no line feed is read once its first brace has closed. Until then it holds up nothing, but each whole failure in it counts at once.
- Lot names are compared exactly, so `a` isn't `A`. `status` points out failed tests of lots that aren't on the books.
- A missing feed counts as empty.
- No link in a party's folder is followed. A folder whose name begins with a dot, or has a control character, isn't a party.
- The worker exits with 1 if another is running on its folder, if it can't list the parties or write its journal, or if any line of the journal but the last is damaged, even if the last is too. A damaged last line is dropped, and its reports are read again from the feeds.
