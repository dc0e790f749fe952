# Notes

## Open questions
- **Should a failed test on a blend or a part reach back to its sources?** Today it holds the tested lot and all that was made from it, which is every sack that contains some of it. The lot's sources and its sister lots stay free. A laboratory that suspects those has to fail the source.
- **Which tests does a purchase need?** Today one pass of any kind. A pass of a blend doesn't stand in for the purchases in it.
- **When has coffee left?** Nobody reports a departure, so it counts as gone once it's cleared. It can't be brought back into stock.
- **How do the feeds arrive?** The spec doesn't say. Today they're files of JSON lines, and whoever can write in a party's folder speaks for that party.

## Rules that must always hold
1. No coffee is cleared to ship unless all its sources are known and have passed, and no hold covers it.
2. A failed test holds every lot that contains some of that coffee, in whatever order the reports arrive.
3. Lifting one hold never frees a lot that another still covers.
4. Every gram that was bought is in stock, shipped or declared lost. None is made up, and none is used twice.
5. A warehouse with held coffee is told again and again until it acknowledges, and no other warehouse can delay that.
6. A crash or a repeated report never loses a report, or counts one twice.
