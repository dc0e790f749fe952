# Notes

## Open questions
- **Should a second purchase under a lot's name stop that lot from shipping?** Say that huila's S has passed, and cauca buys other coffee as S. That's refused, but cauca is then cleared to ship S, on huila's grams and pass. Denying it would be safer, but a purchase can't be corrected, so one that was sent twice under two ids would block the lot for good.
- **Should a line that can't be read count, if it looks like a split or a blend?** One with a part of 0 g is an example. Today it's refused as a line, and neither holds nor requests follow it, so a lot that it topped up with failed coffee is cleared.
- **Should a laboratory's line that yields no result stop requests?** A `failed` with no `id` is refused and logged, and its lot can still be cleared. A last line that's never finished isn't even logged. The alternative is to answer no request until someone has looked at it.
- **Should requests wait for a warehouse whose feed is broken or stuck?** Today they go ahead, so one warehouse can't stop all shipping, and a top-up that's in that feed isn't heeded until it can be read.
- **Should a correction be taken back by sending the first report again?** Today that's an exact repeat, and is ignored, so the correction stands. The warehouse has to use a new id.
- **Do histories grow to tens of thousands of blends?** If so, denied requests can delay every warehouse's holds, which falls short of rule 5. README.md has the figures under Size.

## Rules that must always hold
1. No coffee is cleared to ship unless all its sources are known and have passed, and no hold covers it.
2. A failed test holds every lot that contains some of that coffee, in whatever order the reports arrive.
3. Lifting one hold never frees a lot that another still covers.
4. Every gram that was bought is in stock, shipped or declared lost. None is made up, and none is used twice.
5. A warehouse with held coffee is told again and again until it acknowledges, and no other warehouse can delay that.
6. A crash or a repeated report never loses a report, or counts one twice.
7. No coffee is cleared while an uncorrected report says that unknown or untested coffee went into it.
8. A restart or an upgrade never changes an answer that was given.

## Other rules
- A failed test holds the tested lot and all that was made from it. Its sources and its sister lots stay free.
- A purchase needs one pass of any kind. A pass of a blend doesn't stand in for the purchases in it.
- Coffee counts as gone once it's cleared, and can't be brought back into stock.
- Whoever can write in a party's folder speaks for that party.
- A movement or a request may take part of a lot. The rest stays in stock under the same name.
- A lot's grams are counted for the whole federation, so any warehouse may draw on it or ship it.
- A hold goes to each warehouse that has named the lot in a report, or been sent it by `to`. If the lot is used up, a new hold goes only to those that shipped some. But a lot never counts as used up for holds once a second report has bought or made it, even one that was refused, corrected or replaced.
- A warehouse gets a new hold, which it has to acknowledge, whenever the list of failed tests on its lot changes. Lifts are repeated until they're acknowledged too.
- Unacknowledged holds and lifts are all sent again at each `--repeat`, and whenever the worker starts. But a lift isn't sent while its lot is held again. If no new hold replaced it, since the lot is used up, it comes again at the first repeat after the retest.
- A pass that doesn't name a failed test lifts nothing, however late it comes. Any laboratory may retest, and a retest may arrive before the failure. A failed retest is a new hold.
- A movement is refused if it doesn't balance, names a lot twice, makes a lot whose name is taken, or draws more than is left. A parked one can be refused for that last reason when its sources arrive.
- A parked movement reserves its new lots' names, but no grams. Reporting a movement under the same id replaces it, unless the new one doesn't balance, names a lot twice or makes a lot whose name is taken. Apart from that and from correcting a refused movement, a different report under an old id is just a new report.
- Of a warehouse's splits and blends under one id, a request heeds those that were booked and the one that was reported last. So a correction that's refused counts in place of what it corrects, even if that was parked and is only refused afterwards. A purchase corrects nothing.
- Holds follow a movement even if it was refused, corrected or replaced, since the coffee may really have been mixed. Only a retest frees a lot that was linked by mistake.
- A denial gives the first reason that applies: held, not reported, no passed test, too little. A lot that isn't on the books counts as not reported, even if a parked or a refused movement names it.
- An answer counts as given once its request is in the journal, since it may have been sent just before a crash. A movement that's refused later doesn't take it back.
- A request is answered once, and a denied one isn't kept for later. It waits until every feed has been read to its end. While a laboratory's can't be read, no request is answered, though holds still go out. A warehouse's is passed over while it can't be read, or once one read of it has been stuck for 10 s.
- If a hold overtakes a clearance that hasn't been sent, the clearance waits for the lift. Its grams still count as shipped, and `departed` lists them.
- A line that can't be read is refused and logged. A laboratory's also counts as a failed test if it's sound JSON with an `id` and a `lot` in text, whatever its type. So does each `failed` object that can be picked out of it, even with a number for its `id` or `lot`, a NaN or a repeated field.
- A last line with no line feed is read once its first brace has closed. Until then it holds up nothing.
- Lot names are compared exactly, so `a` isn't `A`. `status` points out failed tests of lots that aren't on the books.
- A feed that's replaced, or cut short, is read again from its top. An edit to its earlier lines may go unnoticed until a restart. A missing feed counts as empty.
- No link in a party's folder is followed. A folder whose name begins with a dot, or has a control character, isn't a party.
- The worker exits with 1 if another is running on its folder, if it can't list the parties or write its journal, or if any line of the journal but the last is damaged, even if the last is too. A damaged last line is dropped, and its reports are read again from the feeds.
