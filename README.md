# Confidential Parts Price Benchmark
A sourcing team can't tell whether it overpays for electronic parts, because other buyers won't show their invoices. This HTTP service lets companies upload last year's purchases in secret, and tells each one how its prices compare, adjusted for order size and currency.

An *operator* runs the service, and invites each company to be a *member*. The operator opens a *round* for a year that has ended, and lists its parts in a *catalog*. Each member uploads its purchases as CSV files. When the round closes, the service fits a *benchmark* for each part, which is a curve of price against order size. Parts with too few buyers are pooled by *family*. Each member then gets a *report* of where it could save most.

## Run a round
Build the server, and start it:

```sh
stet build
OPERATOR_NAME=operator OPERATOR_PASSWORD='a long password' tmp/main
```

Then run this in another shell, which needs curl and Python. The operator opens a round with one part, five companies join and upload one order each, and the round closes.

```sh
api=http://127.0.0.1:8080
field() { python3 -c "import json, sys; print(json.load(sys.stdin)['$1'])"; }
call() { bearer=$1 route=$2; shift 2; curl -s -w '\n' -H "Authorization: Bearer $bearer" "$api$route" "$@"; }
operator=$(curl -s $api/login --json '{"name": "operator", "password": "a long password"}' | field token)

open_round() {
  round=/rounds/$(call $operator /rounds --json '{
    "year": '$1', "closes_at": "2099-01-01T00:00:00Z", "currency": "USD", "rates": {"EUR": [1.25]},
    "thresholds": {"min_companies": 5, "max_share_percent": 40}}' | field id)
  call $operator $round/parts --json '{"parts": [{"number": "RC0603FR-0710KL",
    "family": "passives/resistors", "reel_size": 5000, "aliases": ["311-10.0KHRTR-ND"]}]}'
}

open_round 2026
for purchase in ann,4,reel,40,EUR bo,2,reel,58,USD cy,40,thousand,8.7,USD di,6,reel,46,USD ed,20000,piece,0.02,USD; do
  name=${purchase%%,*}
  code=$(call $operator /invitations --json "{\"company\": \"$name Ltd\"}" | field code)
  member=$(curl -s $api/join --json "{\"name\": \"$name\", \"password\": \"a long password\", \"invitation\": \"$code\"}" | field token)
  printf 'order,date,part,quantity,unit,price,currency\nPO1,2026-05-04,rc0603fr-0710kl/tr,%s\n' "${purchase#*,}" |
    call $member $round/purchases -X PUT -H 'Content-Type: text/csv' --data-binary @-
done

call $operator $round/close -X POST
while [ "$(call $member $round | field status)" = closing ]; do sleep 1; done
call $member $round/report
```

The last line is the last member's report. It paid about twice what the others would have paid for an order of that size:

```json
{"currency":"USD","totals":{"spend":400.00,"part_savings":197.16,"reference_savings":0.00,"family_savings":0.00},
 "parts":[{"part":"RC0603FR-0710KL","pieces":20000,"spend":400.00,"price":0.02,
   "benchmark":{"scope":{"family":"passives/resistors","part":"RC0603FR-0710KL"},"price":0.01014,
     "is_size_adjusted":true,"premium_percent":97.2,"position":"high","savings":197.16}}]}
```

## What's proved, and what's only tested
The proofs are about who can read or change what, the privacy thresholds, and the arithmetic of units and orders. **How good a curve is, and most of what a report says, are only tested.** To check both kinds, run `stet prove --thorough` and `stet test --thorough --scripts`.

The numbers below are those of the rules in NOTES.md. These gaps apply to all of them:
- The proofs trust the library's sign-in, storage and job queue. They say nothing of a call that panics, or of how long a reply takes.
- The proofs about purchases start from a file's lines, once they're read. Reading the file, finding each line's part, and passing those lines on to be saved are only tested.
- A company means one account. Only the operator can tell whether two accounts are separate companies.

**1. Nobody else sees or changes my purchases.**
- It's proved that only my own requests and the closing job can read them, and that only I can change them, unless the operator removes my company. What others uploaded makes no difference to how my file is read or added. When I ask for my purchases, benchmarks or report, it shows only through the benchmarks that I may see.
- It's only tested that nothing else, such as another route, the check of my file's key or a refusal to save it, shows who has uploaded, and that a price never decides which benchmarks appear.

**2. A benchmark needs enough companies, and none over the allowed share.**
- It's proved that every curve is fitted to orders that meet both of its round's thresholds. Those orders were saved for that round, and for that part or family. A company counts once, even if its price is wild. No order counts twice, though the proof can't tell apart a company's orders that have the same pieces and cost.
- It's only tested that every part or family that qualifies gets a benchmark, that each order goes into the right one, and that just those benchmarks are published. The tests compare random rounds with a plain model.

**3. I see benchmarks only for families that I contributed to.**
- It's proved that I get exactly the round's benchmarks for the families that my saved orders fall under, and that my report depends on no others. No route can read the rest, unless a new way to read them is added to src/state.stet.
- It's only tested that a curve is shown with the right fields.

**4. Splitting an order never increases its influence.**
- It's proved that merging gives one order for each part and day, with exactly its lines' pieces and cost, dated by its earliest line. Shuffling the lines changes no order. Nor does cutting a line in two, if the new line has the same order number and no earlier date, or has the order's date and a new number or none. Even if the halves aren't merged, the formula for weights gives them no more in all than the whole.
- It's only tested that an order that's split between files is merged in the same way, that the fit uses those weights, and that a split file gives the same curves and reports.
- Halves that aren't merged can still move a curve more, since each is placed at its own size.

**5. A round's terms never change, and nor do its results once it closes.**
- It's proved that no route or job changes a round's terms, a listed part or published benchmarks, or reopens a round. After closing, no purchases are saved, and they're deleted only with their company. No reference price is added, changed or removed once the round has closed, or its deadline has passed.
- It's only tested that my report then stays the same, and that closing finishes after a crash or a failed disk.

**6. My purchases go to only one round for a year.**
- It's proved that no route or job saves them in a round while I have any in another for that year.
- It's only tested that such an upload gets `year_taken`, and that the year is free for other companies, and for me after I withdraw.

**7. Nothing that a replaced operator held lets anyone in.** This is only tested, including with a crash or a failed disk during the start that replaces it.

**8. A purchase counts the same, whatever its spelling, reel size or currency.**
- It's proved that a line's pieces are exact for its unit or reel, and that its cost is exact for its month's rate. Two lines for a part that come to the same date, pieces and cost count alike, or are both refused. If a line's reel is found to be named differently from the catalog's, the line is refused unless it has its own size.
- It's only tested that a part's spellings and aliases all find it, and that reels' names are told apart.

**9. A line for something outside the catalog changes no other line.** This is only tested.

**10. I have just what my accepted files hold, and a refused file changes nothing.**
- It's proved that adding a file leaves me with exactly what I had plus what it holds, in each part's pieces and cost, provided that my saved lines still add up to my saved orders. Each upload or added file works out lines and orders that do. The steps that add a file and save it change nothing if they fail.
- Every call checks that the purchases that are added to and those that are saved belong to the same member.
- It's only tested that those lines are saved whole for the next file, that a good file is taken up to the limit on lines, that the reply and `GET` show it, and that a refused request as a whole changes nothing.
- It's also only tested that a retry adds nothing, that a file counts until I replace or withdraw it, that files sent at once all count, and that a crash or a failed disk leaves none half added.

**11. One company's wild price doesn't drag the benchmark.** This is only tested, on random markets, and **it doesn't always hold.** [A wild price](#a-wild-price) says when one can more than double a benchmark.

**12. Where no price is over twice another, the curve keeps to [a limit](#the-limit-on-a-curve).** This is checked on every fit, and tested on random markets. It's only tested, on a few markets, that a curve that's brought within the limit gives away no price.

**13. A curve doesn't depend on who joined first, or change when a company repeats all of its orders.** This is only tested, on random markets.

**14. [Like for like](#reference-prices), a part never looks overpriced just for being dearer.** This is only tested, on random markets.

It's also proved that the formula for savings never gives less than nothing, or more than was spent. The rest of a report, including the amounts that go into that formula, is only tested. The store's rules, in src/state.stet, are checked at every change as well as proved.

## What it doesn't protect against
Members that pool what they know, or an operator that invents companies, can narrow down the remaining members' prices. So can one member that compares two rounds for the same year, if some companies are in both because they were invited again. The thresholds count a whole benchmark's companies, so its slope may rest on two, and at a size that only one bought, it may be close to that one's price.

Nothing checks that an upload is true. A member can pass one order off as many, see a family's benchmarks by claiming a single piece, or suppress a benchmark by claiming a huge volume. Nor are reference prices checked, so an operator can skew a like-for-like benchmark, or steer thin parts from one pool to another.

Whoever runs the machine can read the data folder, which isn't encrypted, and the log shows who uploaded.

## Routes
| Route | Who | What it does |
|-|-|-|
| `POST /invitations` | operator | Makes a code with which one company can join |
| `GET /companies`, `DELETE /companies/:id` | operator | Lists members, or removes one |
| `POST /rounds` | operator | Opens a round |
| `POST /rounds/:id/parts` | operator | Adds parts or aliases to an open round's catalog |
| `POST /rounds/:id/references` | operator | Sets or removes parts' reference prices in an open round |
| `POST /rounds/:id/close` | operator | Closes a round now. Otherwise it closes at `closes_at` |
| `GET /rounds`, `GET /rounds/:id` | signed in | Shows the terms, and whether a round is `open`, `closing` or `published` |
| `GET /rounds/:id/parts?limit=&from=` | signed in | Shows a page of the catalog, with any `reference_price`. Pass its `next` as `from` |
| `PUT`, `GET`, `DELETE /rounds/:id/purchases` | member | Replaces, shows or withdraws all of its own purchases |
| `POST /rounds/:id/purchases` | member | Adds a file to them |
| `GET /rounds/:id/benchmarks` | member | Shows the curves for the families that it contributed to |
| `GET /rounds/:id/report` | member | Compares its own prices with those |
| `POST /join`, `POST /login`, `GET /healthz` | anyone | Joins by an invitation, logs in, or checks that the server is up |
| `POST /logout`, `PUT /me/password` | signed in | Logs out, or changes `password` to `new_password` |
| `DELETE /me` | signed in | Deletes the account and its purchases. It takes `password`, but **needs none within ten minutes of a login** |

A refusal looks like `{"error": "closed", "message": "the round has closed"}`.

## For members

### The purchase file
| Column | Holds |
|-|-|
| `order` | The purchase order's number, or nothing |
| `date` | A day in the round's year, such as 2026-05-04 |
| `part` | A number or an alias from the catalog |
| `quantity`, `unit` | How many were bought, by the `piece`, `hundred`, `thousand` or `reel` |
| `price`, `currency` | The price of one such unit, to six places at most |
| `reel_size` | The pieces on a reel, in place of the catalog's. The column is optional |

Other columns are ignored. A line whose `part` isn't in the catalog, such as freight, tooling or a rebate, is left out whatever its other cells hold, and listed in the reply's `unmatched_lines`. It still counts toward the limit on a file's lines. Broken CSV, a missing or repeated column from this table, or a wrong line for a catalog part refuses the whole file.

**These mistakes miscount purchases, and the file isn't refused:**
- A column named `Reel Size` is read, but one named `ReelSize` or `reel-size` is ignored, so its reels take the catalog's size.
- A placeholder such as `N/A` is an order number, so all of a part's lines that have it become one order. Leave the cell empty instead.
- Only the first header is read, so exports that are pasted together need their columns in the same order.

In a number or an alias, case, separators and packaging endings such as `/TR` and `#PBF` don't matter, so `31110.0KHRTRND` finds `311-10.0KHRTR-ND`. But case is ignored only for A to Z, and `-T/R` isn't a packaging ending.

A `reel` needs its own `reel_size` if the catalog has none, or if its `part` has the ending `REEL`, `REEL7` or `REEL13` and the catalog's number doesn't have the same one. Aliases don't count for that. The exception is a plain `REEL` where the number has none of the three. **Every other spelling takes the catalog's size.** So with `AD8605-REEL7` listed, `AD8605` and `AD8605/TR` take its size, while `AD8605-REEL13` and `AD8605-REEL` need their own.

### Adding a file
To send one quarter at a time, or invoices that turn up later, `POST` a file where you would `PUT` it. This goes on from the first example, and adds two files to a new round:

```sh
open_round 2025
for order in PO1,2025-02-03 PO2,2025-10-05; do
  printf 'order,date,part,quantity,unit,price,currency\n%s,RC0603FR-0710KL,1,reel,50,USD\n' $order |
    call $member $round/purchases -H 'Content-Type: text/csv' --data-binary @-
done
```

The last reply is `{"matched_lines":1,"orders":2,"spend":100.00,"unmatched_lines":[]}`. The lines are those of the file just sent, while `orders` and `spend` cover all that the member now has in the round.
- The files count as if they were one, so an order that's delivered over two quarters is still one order.
- A file or a caller that `PUT` would refuse gets the same refusal. Otherwise, a file that would take the member past 50,000 matched lines in the round gets a 413 `too_large`, however few orders they make.

**A line that's sent twice counts twice,** since the service can't tell a repeat from a second purchase. **To start again, `PUT` a file,** which replaces everything.

To retry safely when a reply may be lost, give each added file its own `Idempotency-Key` header.
- While the file counts, a repeat with its key adds nothing. For a day, the key gets a 409 `key_reused` with a different file or round.
- `PUT` and `DELETE` take effect whatever their key, so a late retry of either throws out the files that were added in between.
- A file that's thrown out frees its key, and counts again if it's added again.

### One round a year
Comparing two rounds that share most of their purchases would give away the rest. So while a company has purchases in one round for a year, whatever that round's status, its upload to another gets a 409 `year_taken` that names the first. A round that has closed answers `closed` instead.

Withdrawing from an open round frees the year. So if a round's terms have a mistake, the operator opens another, and members withdraw and upload again before the first closes. The rule has limits:
- A closed round can't be run again, since its companies can no longer withdraw.
- A company that's invited again starts afresh, so it can send the same purchases to a second round.

### Reading a report
A report has a row for each part that the member bought. Parts with their own or a like-for-like benchmark come first, and each group has its biggest savings first.
- A price is `high` or `low` if it's further from the curve than the curve's spread, and than 1%. Otherwise it's `typical`.
- A part's savings are what was spent less what the curve gives for the same orders, so a cheap order offsets a dear one.
- Savings against a part's own benchmark are totaled in `part_savings`, those against a like-for-like one in `reference_savings`, and those against a family's raw prices in `family_savings`. Each is less sure than the one before.

**Some savings aren't real:**
- A curve's rounding can show as savings. If five companies each buy a million pieces at 10.004, the curve gives 10, so each has a premium of 0 and savings of 4,000.00.
- A flat curve still gives a position and savings. So where `is_size_adjusted` is false, a member can be `high` just for having placed small orders.

## For the operator

### Settings and terms
`HOST` and `PORT` say where the server listens, which is 127.0.0.1:8080 by default. `HOSTS` lists its public names, and `DATA` names its folder, which is `data` by default.

A round's terms can't be changed once it's open.
- **A rate is what one unit of that currency is worth in the round's.** So a round in USD might have `"JPY": [0.0065]`, and not 150. Each currency has one rate for the year, or twelve monthly ones.
- The *thresholds* say how many companies a benchmark needs, and what share of its pieces one company may have bought. A round has to ask for at least five, since with fewer a member could solve a benchmark for the others' prices.

For a day, an operator's request that's repeated under its `Idempotency-Key` changes nothing, even if later requests have undone it. So setting a reference back to an earlier price takes a new key.

### Reference prices
Most parts have too few buyers for a benchmark of their own, and against its family's raw prices a dear part looks overpriced. So the operator can give a part a *reference price*, which is a public list price for one piece in an order of 1,000, in the round's currency. Such parts are compared *like for like*, by the share of their reference that was paid. This goes on from the first example too:

```sh
open_round 2024
call $operator $round/references --json '{"references": [
  {"part": "rc0603fr-0710kl/tr", "price": 0.02}, {"part": "NOPE", "price": 7}]}'
```

The reply is `{"matched":1,"unmatched":["NOPE"]}`.
- `part` is matched as in a purchase file, and an unmatched entry is skipped.
- `price` is over 0 and at most 1,000,000, to six places at most. `null` removes the reference, and a later request replaces an earlier price.
- A wrong or missing price, or two different prices for one part, gets a 400, and over 10,000 entries get a 413. A refused request changes nothing.
- References may change until the round closes, and apply to purchases that are already uploaded. After that the route gets a 409 `closed`.

If five companies each buy a different microcontroller at 80% of its reference, they get this benchmark:

```json
{"scope":{"family":"ics/mcu","basis":"reference"},"companies":5,
 "curve":{"ratio_at_1000":0.8,"exponent":0,"spread_percent":0,"is_size_adjusted":false}}
```

In a report, the fair price is that curve's ratio at each order's size, times the row's `reference_price`. So 16.00 for a part that lists at 20 is `typical`.

**A wrong reference gives a wrong comparison.** Nothing checks one. If it's a tenth of the real list price, a fair price shows as about 900% over, and it can skew the curve for the pool's other parts too. It can't be mended after closing, so members should look through the catalog before then.

### Replacing the operator
If the operator's account is lost or stolen, restart with a new name and password:

    OPERATOR_NAME=operator2 OPERATOR_PASSWORD='another long password' tmp/main

That account becomes the only operator. Every earlier operator's tokens and logins are refused, and every invitation that was still unused gets `bad_invitation`. Companies, their tokens and purchases, and rounds stay as they are, so look through `GET /companies` and remove any that a thief invented.

**Check that the new account gets a 200 from `GET /companies`.** A start changes nothing if it has no name, a name that any operator has had, a member's name, or a password of under 8 characters. The server then runs with the operator that it had, so a new password alone replaces nobody.

### Size
A file may have 50,000 lines, 200 columns and 16 MiB, and a member's files in a round may have 50,000 matched lines in all. Adding a file merges and saves all of them again, which keeps other writes waiting for up to about 0.3 s. A catalog holds 200,000 numbers and aliases, sent up to 10,000 at a time. References are sent up to 10,000 and 16 MiB at a time.

The data is held in memory. At rest, 100 companies with 50,000 orders each took 2 GB, or 4 GB with the longest part numbers and families. **With 40 reports at once, that peaked at 8 GB.** With a full catalog and references, they closed in under 20 seconds, or in about 35 with every order in one pool.

## How a benchmark is made
1. A member's lines for a part, from all of its files, are merged into one order if they have the same order number, and then if they have the same date. An order is dated by its earliest line, and each line is converted at its own month's rate.
2. A part gets its own benchmark, with or without a reference, unless it has too few companies or one that's over the allowed share.
3. The remaining parts that have references are pooled by family, like for like. If a pool fails the thresholds too, it moves up to the broader family.
4. All that's left, with or without a reference, is pooled by raw price in the same way, starting again from each part's own family. So a family may have a benchmark of each kind, and some thin parts get none. Each order counts in one benchmark at most, so benchmarks can't be subtracted from each other.
5. Every company has the same weight, which is shared among its orders by their pieces.
6. The curve is `price_at_1000 * (pieces / 1000) ^ exponent`, with an exponent from -1 to 0. Prices far from it are faded out, and its slope is held to what the rest of the companies support without any one. `spread_percent` is how far prices typically are from it. A like-for-like curve is fitted to each price divided by its part's reference, and has `ratio_at_1000` in place of `price_at_1000`.

### The limit on a curve
**Where a benchmark's highest price is at most twice its lowest, the curve is at most 1.25 times the highest, and at least 0.8 times the lowest, at the size of each company's largest order,** rounding aside. That includes a company that's called wild below. Like for like, the prices are the ratios.

A curve that's outside the limit loses a quarter of its slope at a time, and has its level fitted again, until it's inside. It isn't set on the limit, which would give away the highest or the lowest price. The limit says nothing of a company's smaller orders. A single price that's over twice another lifts it, unless that's a wild company's, and then it still holds among the others.

**The limit wins even for a company whose largest order is tiny, and that can flatten a real discount.** Say that two companies buy 1,000 pieces at 2.00, one buys 1,600 at 1.581139, and three buy 4,000 at 1.00. Their curve gives 2 at 1,000, with an exponent of -0.5. If a seventh buys only one piece, at 1.00, the curve gives 1.248, with an exponent of -0.089 and a spread of 24%.

### Samples
An order of a few pieces weighs next to nothing beside its company's production orders, and those may be too alike in size to give a slope. So each company's *price break*, from its smallest order to its largest, is a check on the fit: **the slope that the breaks agree on is used instead, if it suits at least two more of them, and barely moves the curve at the sizes that carry the weight.**

If only one company bought samples, or the production orders do settle the slope, the curve can still be far from the samples' prices, and their buyer's report is then off for that part.

### A wild price
One company's price at a size of its own can't be told from a real premium or discount for that size, so the others' prices prevail: **a company whose prices are over twice, or under half, what the other companies' trend gives for its order sizes has no say in the slope.** Its prices fade from the curve's level like any outlier's. It still counts in `companies` and toward the thresholds, so the curve may rest on fewer companies than they ask for.

The rule has limits:
- **A wild price can move a curve if its buyer also has an ordinary order.** In one market with prices near 1.00, a buyer's extra 100 pieces at 10.00 doubled the benchmark.
- **An ordinary company can be set aside in place of the wild one.** The curve then follows the wild price, which in one market raised it sixfold.
- A real premium or discount that large is called `high` or `low`, until a second company's prices confirm it. A smaller one can still tilt the curve.
- The limit on a curve comes first, so a wild company's order can flatten the curve if no price is over twice another.
- The others have to agree: the company must be over five times as far from their trend as they are. So two wild companies can shield each other. If the others' sizes are too alike for a slope, it must be off by double from their flat price too.
- It sets aside one company at most. If several qualify, that's the one without which the rest agree best. If they agree within about 10% either way, the flatter curve wins.

In random markets of five companies whose prices are within 10% of a curve, a sixth's order of 10 to 100 pieces, at 3 to 10 times the fair price, moves the curve by over 25% in about one in a hundred. Where they're within 25%, it's about three in a hundred, or five if the sixth has an ordinary order too.

## Data from an earlier version
This section matters only if an earlier version of the service wrote the data folder.
- An earlier version didn't save an alias's packaging ending. **The operator has to send such an alias again** before it's found without the separator. Sending the whole catalog again is safe.
- Purchases that were saved before files could be added have no order numbers, so an added line joins them only by date. `PUT` them again before you add a later delivery. Toward the 50,000 lines, each such order counts as the fewest lines that it could have come from. That's one, unless it's over a trillion in pieces or cost.
- An earlier version didn't record which files it had thrown out. So a key that it took lasts a day, or until the next `PUT` or `DELETE`, and a repeat under it is added unless the member still has all of that file's lines.
- Purchases that were saved in two rounds for one year stay in both, so comparing those rounds can give away other members' prices. Their company can't replace or add to either until it withdraws the other.
- If there were several operators, they all stay until a start has a new name.
