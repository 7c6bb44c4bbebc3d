# Notes

## Rules that must always hold
1. Nobody else sees or changes my purchases, not even the operator.
2. A benchmark appears only when enough separate companies contributed to it, and none supplied more than the allowed share of its pieces.
3. I see benchmarks only for families that I contributed to.
4. Splitting one order across many lines or files never increases its influence.
5. The terms that I uploaded under never change. Once a round closes, neither do its benchmarks, its references or my report.
6. No upload puts my purchases in a second round for the same year.
7. Once an operator is replaced, nothing that it held lets anyone in.
8. The same purchase counts the same, whatever its spelling, reel size or currency. A reel is never counted at the size that's listed for a differently named reel.
9. What I write on a line for something outside the catalog never changes how my other lines count.
10. Of each part, in pieces and in money, I have exactly what's in the files that got a 200 and that I haven't replaced or withdrawn. A refused file changes nothing.
11. One company's wild price doesn't drag the benchmark with it, whatever the size of its order. Rule 12 comes first, even for a company that's wild or whose largest order is tiny.
12. Where no price in a benchmark is over twice another, its curve is at most 1.25 times the highest and at least 0.8 times the lowest, at the size of each company's largest order, rounding aside. Bringing a curve within that gives away nobody's exact price.
13. A curve doesn't depend on the companies' names, or on who joined or uploaded first. Nor does it change when a company repeats all of its orders equally often, so long as the thresholds are still met.
14. Like for like, a part never looks overpriced just for being a dearer part. Multiplying its reference and every price paid for it by the same number changes no such curve, and no premium against one, rounding aside.

## Other rules

### Accounts
- Nobody can reset a company's password, since they could then read its purchases. The operator removes the company and invites it again.
- An invitation works once, for two weeks, and a new one for the same company replaces it. Company names ignore case.
- The operator can leave, and its invitations still work until a start adds another. A replaced operator's account is removed, so its login gets a 401 like any unknown name's, and a company may then take the name.
- The purchases of a company that leaves or is removed are deleted, but can stay in the data folder's files for a day.

### Files
- A file with no catalog part is refused. So is one with a return or a free sample of a catalog part, or a line for one of over a trillion pieces or a trillion in cost, or whose price is over a trillion in its own currency.
- A quantity is a whole number, so half a reel has to be written in pieces. A unit is in lower case.
- An upload gets `closed` or `year_taken` even if its file is wrong too, or it's a retry of one that was saved.
- A retry of an added file gets its first reply, so its `orders` and `spend` leave out later files, and a line that was unmatched stays so. A retried `DELETE` of purchases gets a 404, even under the same key.
- Only matched lines are kept, with a hash in place of each order number. So a member sends a line again to count a part that was added to the catalog later.

### Spellings
- A part number's separators are a space, a tab and `- _ / # , +`, even between digits, since exports often drop those. So `BAV99,215` finds `BAV99215`, and `R-1,5K` finds `R-15K`. A point, or a dash outside ASCII, is part of the number. A spelling of over 1,000 bytes matches no part.
- `L7805-TR` means `L7805` if the catalog has that, and otherwise `L7805TR`. But `L7805TR` doesn't find `L7805` unless it or `L7805-TR` is an alias, since a wrong match would go unseen.
- A reel's ending counts with or without separators, and before other endings, so `AD8605REEL` and `AD8605-REEL-13-ND` both name a reel. If a line names several, each has to be in the catalog's number.

### References
- `matched` counts a request's entries, so a part that's sent twice at one price counts twice. `null` and a price for one part are two different prices.
- A wrong price gets the whole request a 400 even on an unmatched entry, since it's a sign that the operator's list is broken.
- A reference belongs to the part, whichever spelling set it, so an alias that's added later has it too. An unmatched entry isn't kept for a part that's added later.

### Benchmarks and reports
- Buying a part opens the benchmarks of its family and of each broader one, including those of other parts that are listed directly in them. It doesn't open a sibling family's.
- A curve is flat, with `is_size_adjusted` false, unless some order is at least twice another whichever company is left out. A wild company's orders don't count toward that.
- If leaving out one company or another supports two slopes equally well, the curve is held to the flatter.
- If a company paid several prices at its smallest or its largest size, its price break uses the lowest.
- Prices are shown to four significant digits, and amounts to two places. A reference is shown with all of its digits.
