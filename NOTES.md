# Notes

## Open questions
- **Should a closure that's lifted before it was sent still go out?** If the team closes a night,
  changes its price and reopens it before a partner collects, the closure is an overwritten night,
  so it's cut away. That partner never closes the night, and sells at the old price until it takes
  the new one.
- **What about a reopening that has already gone out when the price changes?** It can't be called
  back. It's held like any other if it has to be sent again. So the team should send the price first.
- **Should nights that have passed be dropped?** The spec says "every room and night", so they're
  kept, and sent after everything else, even if they're closures.

## Rules that must always hold
1. Once my backlog is empty, I have the latest value for every room and night.
2. A range that's sent to me again never overwrites a newer value.
3. I'm never told to reopen a night before I've confirmed its pending price change.
4. I get closures first and then the nearest stays, and never more than I asked for.
5. An update that got OK reaches every partner, even if the server crashes.
6. Only the team changes rates, and no partner can see, clear or hold up another's backlog.
