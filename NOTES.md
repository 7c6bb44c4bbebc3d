# Notes

## Rules that must always hold
1. Nobody else sees or changes my purchases, not even the operator.
2. A benchmark appears only when enough separate companies contributed to it, and none supplied more than the allowed share of its volume.
3. I see benchmarks only for families that I contributed to.
4. Splitting one order across many lines or files never increases its influence.
5. The terms that I uploaded under never change, and once a round closes, neither do its benchmarks.
6. The same purchase counts the same, whatever its spelling, reel size or currency.
7. One company's wild price doesn't drag the benchmark with it, whatever the size of its order. Rule 16 comes first, even for a company that's wild or whose largest order is tiny.
8. What I write on a line for something outside the catalog never changes how my other lines count.
9. No upload puts my purchases in a second round for the same year.
10. A reel is never counted at the size that's listed for a differently named reel.
11. Once an operator is replaced, nothing that it held lets anyone in.
12. Like for like, a part never looks overpriced just for being a dearer part. Multiplying its reference and every price paid for it by the same number changes no such curve, and no premium against one, rounding aside.
13. Once a round closes, its references and my report never change.
14. After I add a file, I have bought, of each part, exactly what I had before and what the file holds, in pieces and in money.
15. A refused file changes nothing.
16. Where no price in a benchmark is over twice another, its curve is at most 1.25 times the highest and at least 0.8 times the lowest, at the size of each company's largest order, rounding aside. Bringing a curve within that gives away nobody's exact price.
17. A curve doesn't depend on the companies' names, or on who joined or uploaded first. Nor does it change when a company repeats all of its orders equally often, so long as the thresholds are still met.
18. When a file of mine gets a 200, it counts, until I replace or withdraw it.

## Other rules
- The operator sets each round's thresholds: how many companies are enough, and what share is allowed. Fewer than five are never enough, since a member could then solve a benchmark for the others' prices.
- A benchmark's volume is pieces bought, and not money spent.
- The operator says which companies are separate, by inviting each one. If anyone could sign up, one buyer could pose as several.
- A company that's over the allowed share withholds the benchmark, and isn't left out of it.
- Lines with different numbers and different dates are separate orders. They weigh no more in all, but each is placed on the curve at its own size. Passing one order off as many is a false upload.
- One piece is enough to have contributed to a family, so a token purchase opens its benchmarks.
- A family's benchmarks leave out its well-reported parts, since comparing them with theirs would expose the thin ones. So some thin parts get no benchmark.
- A like-for-like benchmark takes its parts even if the family's other thin parts are then too few for an ordinary one.
- `matched` counts a request's entries, so a part that's sent twice at one price counts twice. `null` and a price for one part are two different prices.
- A wrong price on an unmatched reference gets the whole request a 400, since it's a sign that the operator's list is broken.
- A reference belongs to the part, whichever spelling set it, so an alias that's added later has it too. An unmatched entry isn't kept for a part that's added later.
- A company has one account. Nobody can reset its password, since they could then read its purchases, so the operator removes the company and invites it again.
- An invitation works once, for two weeks, and a new one for the same company replaces it. Company names ignore case.
- The operator can leave. Its invitations still work until a start adds another.
- A replaced operator's account is removed, so its login gets a 401 like any unknown name's, and a company may then take the name.
- A company that leaves or is removed has its purchases deleted, though they can stay in the data folder's files for a day. Published benchmarks stay as they are.
- A round's year must have ended. Purchases can't be added to, replaced or withdrawn once it closes.
- An upload that's retried after closing gets `closed`, even if the first try was saved.
- An upload that the year rules out gets `year_taken` even if its file is wrong too.
- Purchases that an earlier version saved in two rounds for one year stay in both. Their company can't replace or add to either until it withdraws the other.
- A member's files are merged as if they were one. So an added line joins an earlier order for its part that has its number or its date, and can move that order to an earlier day.
- A file may be added to purchases that an earlier version saved without order numbers. Its lines join those orders only by date.
- A retry of an added file gets its first reply, so its `orders` and `spend` leave out later files, and a line that was unmatched stays so.
- A `DELETE` of purchases that's retried gets a 404, even under the same key.
- Only matched lines are kept, with a hash in place of each order number. So a member sends a line again to count a part that was added to the catalog later.
- A member's files in a round may have 50,000 matched lines in all, however few orders they make. A file that's wrong too gets its 400, and not the 413.
- An order that an earlier version saved counts toward that limit as the fewest lines that it could have come from. That's one, unless it's over a trillion in pieces or cost.
- A file with no catalog part is refused. So is one with a return or a free sample of a catalog part, or a line for one of over a trillion pieces or a trillion in cost, or whose price is over a trillion in its own currency.
- A quantity is a whole number, so half a reel has to be written in pieces. A unit is in lower case.
- A part number's separators are a space, a tab and `- _ / # , +`. A point or a dash outside ASCII is part of the number. A spelling of over 1,000 bytes matches no part.
- A separator between digits doesn't matter, since exports often drop them. So `BAV99,215` finds `BAV99215`, and `R-1,5K` finds `R-15K`.
- `L7805-TR` means `L7805` if the catalog has that, and otherwise `L7805TR`.
- `L7805TR` doesn't find `L7805`, unless it or `L7805-TR` is an alias. An unmatched line is listed, while a wrong match would go unseen.
- A reel's ending counts with or without separators, and before other endings, so `AD8605REEL` and `AD8605-REEL-13-ND` both name a reel. If a line names several, each has to be in the catalog's number.
- Each line is converted at its own month's rate, and an order is dated by its first line.
- Buying a part opens the benchmarks of its family and of each broader one, including those of other parts that are listed directly in them. It doesn't open a sibling family's.
- A curve is flat, with `is_size_adjusted` false, unless some order is at least twice another whichever company is left out. A wild company's orders don't count toward that.
- If leaving out one company or another supports two slopes equally well, the curve is held to the flatter.
- If a company paid several prices at its smallest or its largest size, its price break uses the lowest.
- A price is `high` or `low` if it's further from the curve than the spread, and than 1%.
- A part's savings are what was spent less what the curve gives for the same orders, so a cheap order offsets a dear one. Savings against a part's own benchmark, a like-for-like one and a family's ordinary one are totaled apart, since each is less sure than the one before.
- Prices are shown to four significant digits, and amounts to two places. A reference is shown with all of its digits.
