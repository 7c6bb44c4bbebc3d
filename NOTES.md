# Notes

## Open questions
- **How many companies are enough, and what share is allowed?** SPEC.md gives no numbers, so the operator sets both for each round. Fewer than five companies are never enough, since a member could then solve a benchmark for the others' prices.
- **What is a benchmark's volume?** It's taken to be pieces bought, and not money spent.
- **Who says that two companies are separate?** The operator, who invites each one. If anyone could sign up, one buyer could pose as several.

## Rules that must always hold
1. Nobody else sees or changes my purchases, not even the operator.
2. A benchmark appears only when enough separate companies contributed to it, and none supplied more than the allowed share of its volume.
3. I see benchmarks only for families that I contributed to.
4. Splitting one order across many lines never increases its influence.
5. The terms that I uploaded under never change, and once a round closes, neither do its benchmarks.
6. The same purchase counts the same, whatever its spelling, reel size or currency.
7. One company's wild price doesn't drag the benchmark with it.
