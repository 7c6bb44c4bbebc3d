# Reviews

## 2027-01-08, at 23d69c0
Everything here was seen through the built server. "1,000 at 1.00" is an order of 1,000 pieces at 1.00 USD each, and rounds ask for five companies. *The five* are companies that buy one part: 1,000 at 1.00, 4,000 at 1.10, 5,000 at 1.00, 5,000 at 0.95 and 8,000 at 0.80. Alone, they get a `price_at_1000` of 1.05.

### One bug: a wild price doubles the benchmark, if its buyer also has an ordinary order
- **Input:** the five, with a share of 50%. The one that bought 5,000 at 1.00 also buys 100 at 10.00, in another order on another day, as in a shortage.
- **Right answer:** about 1.05 at 1,000 pieces, by rule 7 in NOTES.md: "One company's wild price doesn't drag the benchmark with it, whatever the size of its order." That's the answer if the buyer of 4,000 or of 8,000 places the same order.
- **What it did:** `price_at_1000` is **2.103**, with an exponent of -0.477. The company that paid 1.00 for 1,000 is `low`, at -52.4%, and the one that paid 10.00 is `typical`. If a sixth company places both orders instead, it's 2.131.
- **How often:** in 2,000 drawn markets of five companies within 10% of a curve, such an order (10 to 100 pieces, at 3, 5 or 10 times the fair price) moved the curve by over 25% in 33. As a sixth company's only order, it did in 6. Both are under the one in twenty that the ticket for rule 7 allowed, but this is that ticket's first market, and none of README.md's three limits on the rule describes the case.

### For the owner to decide
README.md or NOTES.md allows each of these, but they could hurt a member.

**Wrong curves**
1. **An ordinary company can be set aside in place of the wild one.** Five buy 1,700 at 0.70, 4,600 at 0.89, 7,400 at 0.58, 8,800 at 0.54 and 9,300 at 0.65, and get 0.7742 at 1,000. A sixth's 700 at 7.00 makes that **4.67**. The sixth is `typical`, and the first is 74.5% under.
2. **A premium of under double can move a curve by more than itself.** The five and a sixth's 2,500 at 1.50 get **2.379** at 1,000, though nobody paid over 1.50. If the sixth pays 2.20, they get 1.06.
3. README.md's "one in a hundred" holds only where the others agree closely. With their prices within 25% of a curve, a sixth's wild order moved it by over 25% in 72 markets of 2,000.
4. One company's sample doesn't check the slope. In the worst of 1,000 drawn markets, the curve gave 82 a piece for an order of 4 that cost 1.77 each.
5. A reference of 2 in place of 20 makes a fair 1,000 at 16.00 show as 899.5% over, with savings of 14,399.20, and it can't be mended after closing.
6. A curve's rounding shows as savings. If all five companies buy 1,000,000 at 10.004, each has a premium of 0 and savings of 4,000.00.

**Purchases that are miscounted, with a 200**

7. **Starting again doesn't free a file's `Idempotency-Key`.** `PUT` a file for 2,000.00, and add one for 2,000.00 with a key. Start again with the `PUT`, and add the second file with its key again. The reply has `spend` 4,000.00, but `GET` shows 2,000.00. README.md advises both the key and the `PUT`.
8. A column named `ReelSize` or `reel-size` is ignored, while `Reel Size` is read. So a reel of 10,000 counted as the catalog's 2,500.
9. With `AD8605-REEL7` listed at 3,000, a reel of its alias `AD8605-RL` or `AD8605-REEL13CT-ND` counts as 3,000 too.
10. A placeholder such as `N/A` is an order number, so twelve monthly orders of 100 became one of 1,200.
11. If two exports are pasted together, and the second has `price` and `quantity` the other way round, 500 at 2.00 counts as 2 at 500.00. The only sign is its header in `unmatched_lines`.
12. A line for `L7805-TR` counts as `L7805TR` before the operator lists `L7805`, and as `L7805` after. So one order's lines ended up under two parts.
13. NOTES.md's open question: a later delivery that's added to an order that the earlier version saved makes two orders, where a `PUT` of both lines makes one.

**Privacy and abuse**

14. Five companies that were invited again sent the same purchases to a second round, with a sixth. The benchmarks of 1.003 and 1.014 give 1.071 for the sixth, which paid 1.07.
15. The only buyer of 20,000 pieces paid 0.613, and the curve gives 0.619 at that size.
16. One piece at 0.01 opens all of a family's benchmarks. One line for a billion pieces at 0.000001 takes the five's benchmark away.
17. Replacing the operator with a password of under 8 characters leaves the old token working. Only the log warns of it.

Two gaps that the owner has already accepted are still there. Two wild companies (100 at 10.00 and 120 at 9.00) take the five to 2.555. A sixth's 5,000 at 1.90 takes them to 1.063, but passed off as 25 orders it takes them to 1.308.

### Tried, and found right
- **Adding files:** 1,500 drawn adds, uploads, withdrawals and wrong files matched an exact model, across kills. 3,000 adds with keys, 30 at a time, counted once each after a kill and retries. Adds that raced with closing, or with another round for the year, were counted or refused. The earlier version's published round answered as before.
- **Odd files:** byte order marks, line endings, repeated headers, footers, stray quotes, other encodings, and odd numbers, dates and spellings.
- **Access:** strangers, the operator, a replaced operator, a removed company, and one invitation used twice at once.
- **Closing:** a deadline that passed while the server was down, a kill while closing, and 30,000 markets with sizes and prices at the limits. Nothing panicked.
- **Size:** ten companies with 50,000 lines each, and 200,000 parts with references and the longest names. Closing took at most 11 s, and a report under 1 s. 600 one-line files on top of 45,000 lines took 55 ms each, and the data folder stayed under 100 MB.

### What README.md called proved
Rules 4 and 14 said more than their claims. Each added file is merged with the member's saved lines, but no claim says that those lines are saved as they were read. In a scratch copy that didn't save lines of five pieces or fewer, and so would lose them at the next add, the claims of `save`, `save_added` and `with_file` were still proved. The program does save them, as the model above shows.

## 2027-01-08, at 7353d58
A second review, of what the first didn't try. Everything was seen through the built server, in rounds that ask for five companies.

### Three bugs, worst first
**1. A third order at the same size and price moves a benchmark from 1.732 to 1.016.**
- **Input:** six companies each buy 1,000 of one part, with a share of 50%. Three pay 1.00, and three pay 3.00. One that pays 3.00 places that same order three times, on different days.
- **Right answer:** a `price_at_1000` of 1.732, as it is if that company orders once, twice or four times. README.md says "Every company has the same weight", and no company's size or price has changed.
- **What it did:** **1.016**, with a spread of 14% in place of 73%. Another company that paid 3.00 has savings of 1,984.00 in place of 1,268.00. If one that pays 1.00 orders three times instead, it's **2.953**, and those that paid 3.00 are `typical`, with savings of 47.00.
- **How often:** I drew 2,000 markets of six companies, and compared one company's ordering twice with its ordering three times. The curve moved by over 25% in 874 where half pay double, and in 379 where prices range from 1 to 20, as in a family of unlike parts. It did in 1 where prices are within 25% of a curve, and in none within 10%.

**2. The order in which companies joined can nearly triple a benchmark.**
- **Input:** A buys 100 at 1.00, B 2,500 at 1.10, C and D 5,000 at 1.20 each, and E 10,000 at 0.80, with a share of 50%. They join in the order A to E. On a fresh server, E joins first, and the files are the same.
- **Right answer:** the same curve both times, since README.md makes a benchmark from the orders alone. Nobody paid over 1.20, so the flat one is the believable one.
- **What it did:** the first gives **2.989** at 1,000, with an exponent of -0.585. The second gives **1.083**, with an exponent of 0. In the first, A is 91.3% under a fair price of 11.50, and E, which paid the least, has savings of 228.12. C's savings are 170.94 in the first, and 585.00 in the second.
- **How often:** 70 of this market's 120 orderings give 2.989. In drawn markets of five or six companies with round sizes and prices, reversing the companies moved the curve by over 25% in 25 of 20,000 with prices from 0.80 to 1.20, and in 184 with prices from 0.90 to 3.50.

**3. An alias that has a packaging ending isn't found without its separators.**
- **Input:** README.md's own catalog, where `RC0603FR-0710KL` has the alias `311-10.0KHRTR-ND`. A file has a line for `31110.0KHRTRND`, which is that alias with its dashes dropped.
- **Right answer:** it counts as that part. README.md says that `part` is "a number or an alias", and that separators don't matter, and so does rule 6. It's found if `311-10.0KHRTR-ND` is listed as a part's number.
- **What it did:** the line is left out, and listed in `unmatched_lines`. A file of only such lines gets a 400, and a reference with that spelling is `unmatched`. The aliases `LTC99#TRPBF` and `ADP1-REEL7` likewise miss `LTC99TRPBF` and `ADP1REEL7`.

### For the owner to decide
1. **Nothing that an operator reads says which way a rate goes.** It's what one unit is worth in the round's currency. With the usual quote of `"JPY": [150]` in a round in USD, 1,000 at 150 JPY counts as 22,500,000.00, with a 200. Terms can't be changed.
2. A flat curve still gives a position and savings. Five companies each buy 10,000 at 0.50, and one also buys 10 at 4.00, 100 at 2.00 and 1,000 at 1.00, all on one ordinary curve. That one is `high`, with 680.56 in `part_savings`. Only its row's `is_size_adjusted` warns of it.
3. Within ten minutes of a login, `DELETE /me` removes a company and its purchases with just its token. README.md says that the route takes `password`.
4. README.md says that case doesn't matter in a part number, but that's only so for A to Z: `кр1533ла3` doesn't find `КР1533ЛА3`. The common ending `-T/R` isn't taken as packaging either. Both lines are left out as unmatched.
5. README.md's 4 GB for the largest round is the server at rest. With 40 members fetching their reports at once, it peaked at 8 GB.

### Tried, and found right
- **Pools and reports:** 60 drawn rounds with references and nested families matched a separate model, in which benchmarks appear, who sees them, and 4,185 rows' scopes, premiums and savings, with their totals.
- **Ordinary markets:** in 12,000 with prices within 10% or 20% of a falling curve, no size-adjusted curve was off by double from a price that was paid. In 30,000 more, of five companies and mostly flatter and noisier, 3 curves gave over double one.
- **Size:** 100 companies with 50,000 lines each, and 200,000 parts with references and the longest names. An upload took at most 2.4 s, ten at a time, a restart after a kill 13 s, and closing 9 s. With nearly all five million orders in one pool, closing took 24 s.
- **The data folder:** a journal that's cut short, changed or missing stops the start, and so does a second server on it. A linked folder works. Files that couldn't be written got a 507, and just the accepted ones were there after a kill.
- **Requests:** uploads that broke off midway changed nothing. An `Idempotency-Key` held across a new login, a new password and the largest reply, was refused for another file, and didn't cross between members. A new password ended the old tokens.
- **The operator's input:** deadlines in 9999 or with an offset, repeated and tiny rates, and paging through a catalog of odd part numbers.
