# Confidential Parts Price Benchmark
An HTTP service where electronics buyers upload last year's purchases in secret, and learn how their prices compare, adjusted for order size and currency.

An *operator* invites companies and opens a *round*, with its exchange rates, privacy thresholds and catalog of parts. Each member uploads one or more CSV files. When the round closes, the service fits a curve of price against order size for each part, and each member gets a report of where it could save most.

## Try it
    stet build
    OPERATOR_NAME=operator OPERATOR_PASSWORD='a long password' tmp/main

`HOST` and `PORT` say where it listens (127.0.0.1:8080), `HOSTS` lists its public names, and `DATA` is its folder (data). In another shell:

```sh
api=http://127.0.0.1:8080
field() { python3 -c "import json, sys; print(json.load(sys.stdin)['$1'])"; }
call() { bearer=$1 route=$2; shift 2; curl -s -H "Authorization: Bearer $bearer" "$api$route" "$@"; }

operator=$(curl -s $api/login --json '{"name": "operator", "password": "a long password"}' | field token)
round=/rounds/$(call $operator /rounds --json '{
  "year": 2026, "closes_at": "2099-01-01T00:00:00Z", "currency": "USD", "rates": {"EUR": [1.25]},
  "thresholds": {"min_companies": 5, "max_share_percent": 40}}' | field id)
call $operator $round/parts --json '{"parts": [{"number": "RC0603FR-0710KL",
  "family": "passives/resistors", "reel_size": 5000, "aliases": ["311-10.0KHRTR-ND"]}]}'

for purchase in ann,4,reel,40,EUR bo,2,reel,58,USD cy,40,thousand,8.7,USD di,6,reel,46,USD ed,20000,piece,0.02,USD; do
  name=${purchase%%,*}
  code=$(call $operator /invitations --json "{\"company\": \"$name Ltd\"}" | field code)
  member=$(curl -s $api/join --json "{\"name\": \"$name\", \"password\": \"a long password\", \"invitation\": \"$code\"}" | field token)
  printf 'order,date,part,quantity,unit,price,currency\nPO1,2026-05-04,rc0603fr-0710kl/tr,%s\n' "${purchase#*,}" |
    call $member $round/purchases -X PUT -H 'Content-Type: text/csv' --data-binary @-
done

call $operator $round/close -X POST
sleep 1
call $member $round/report
```

The last member paid about twice what the others would have for an order of that size:

```json
{"currency":"USD","totals":{"spend":400.00,"part_savings":197.16,"reference_savings":0.00,"family_savings":0.00},
 "parts":[{"part":"RC0603FR-0710KL","pieces":20000,"spend":400.00,"price":0.02,
   "benchmark":{"scope":{"family":"passives/resistors","part":"RC0603FR-0710KL"},"price":0.01014,
     "is_size_adjusted":true,"premium_percent":97.2,"position":"high","savings":197.16}}]}
```

## Routes
| Route | Who | What it does |
|-|-|-|
| `POST /invitations` | operator | Makes a code with which one company can join |
| `GET /companies`, `DELETE /companies/:id` | operator | Lists members, or removes one |
| `POST /rounds` | operator | Opens a round. Each currency has one rate for the year, or twelve monthly ones |
| `POST /rounds/:id/parts` | operator | Adds parts or aliases to an open round's catalog |
| `POST /rounds/:id/references` | operator | Sets or removes parts' reference prices in an open round |
| `POST /rounds/:id/close` | operator | Closes a round now. Otherwise it closes at `closes_at` |
| `GET /rounds`, `GET /rounds/:id` | signed in | Terms and status: `open`, `closing` or `published` |
| `GET /rounds/:id/parts?limit=&from=` | signed in | A page of the catalog, with any `reference_price`. Pass its `next` as `from` |
| `PUT`, `GET`, `DELETE /rounds/:id/purchases` | member | Replaces, shows or withdraws all of its own purchases |
| `POST /rounds/:id/purchases` | member | Adds a file to them |
| `GET /rounds/:id/benchmarks` | member | The curves for the families that it contributed to |
| `GET /rounds/:id/report` | member | Its own prices against those. Parts with their own or a like-for-like benchmark come first, and each group has its biggest savings first |
| `POST /join`, `POST /login`, `GET /healthz` | anyone | |
| `POST /logout`, `PUT /me/password`, `DELETE /me` | signed in | The second takes `password` and `new_password`, and the third `password` |

A refusal looks like `{"error": "closed", "message": "the round has closed"}`.

## Replacing the operator
If the operator's account is lost or stolen, restart with a new name and password:

    OPERATOR_NAME=operator2 OPERATOR_PASSWORD='another long password' tmp/main

That account becomes the only operator. Every earlier operator's tokens and logins are refused, and every invitation that was still unused gets `bad_invitation`. Companies, their tokens and purchases, and rounds stay as they are, so look through `GET /companies` and remove any that a thief invented.

**Check that the new account gets a 200 from `GET /companies`.** A start changes nothing if it has no name, a name that any operator has had, a member's name, or a password of under 8 characters. The server then runs with the operator that it had. So a new password alone replaces nobody, and if an earlier version left several operators, they all stay until a start has another new name.

## One round a year
Comparing two rounds that share most of their purchases would give away the rest. So while a company has purchases in one round for a year, whatever that round's status, its upload to another gets a 409 `year_taken` that names the first. A round that has closed answers `closed` instead.

Withdrawing from an open round frees the year. So if a round's terms have a mistake, the operator opens another, and members withdraw and upload again before the first closes. The rule has limits:
- A closed round can't be run again, since its companies can no longer withdraw.
- A company that's invited again starts afresh, so it can send the same purchases to a second round.

## The purchase file
| Column | Holds |
|-|-|
| `order` | The purchase order's number, or nothing |
| `date` | A day in the round's year, such as 2026-05-04 |
| `part` | A number or an alias from the catalog. Case, separators and packaging endings such as `/TR` and `#PBF` don't matter |
| `quantity`, `unit` | How many were bought, by the `piece`, `hundred`, `thousand` or `reel` |
| `price`, `currency` | The price of one such unit, to six places at most |
| `reel_size` | The pieces on a reel, in place of the catalog's. The column is optional |

An alias is found by the same spellings as a number, so `31110.0KHRTRND` finds `311-10.0KHRTR-ND`. **An earlier version didn't save an alias's packaging ending, so the operator has to send such an alias again** before it's found without the separator. Sending the whole catalog again is safe.

A `reel` needs its own `reel_size` if the catalog has none, or if its `part` has the ending `REEL`, `REEL7` or `REEL13` and the catalog's number doesn't have the same one. Aliases don't count for that. The exception is a plain `REEL` where the number has none of the three. **Every other spelling takes the catalog's size.** So with `AD8605-REEL7` listed, `AD8605` and `AD8605/TR` take its size, while `AD8605-REEL13` and `AD8605-REEL` need their own.

Other columns are ignored. A line whose `part` isn't in the catalog, such as freight, tooling or a rebate, is left out whatever its other cells hold, and listed in the reply's `unmatched_lines`. It still counts toward the limit on lines. Broken CSV, a missing or repeated column from this table, or a wrong line for a catalog part refuses the whole file.

## Adding a file
To send one quarter at a time, or invoices that turn up later, `POST` a file where you would `PUT` it. Before closing the round above:

```sh
printf 'order,date,part,quantity,unit,price,currency\nPO2,2026-10-05,RC0603FR-0710KL,1,reel,50,USD\n' |
  call $member $round/purchases -H 'Content-Type: text/csv' --data-binary @-
```

The reply is `{"matched_lines":1,"orders":2,"spend":450.00,"unmatched_lines":[]}`. The lines are those of the file just sent, while `orders` and `spend` cover all that the member now has in the round.
- The files count as if they were pasted into one, so an order that's delivered over two quarters is still one order. But purchases that were saved before this route existed have no order numbers, so `PUT` them again before you add a later delivery.
- A file or a caller that `PUT` would refuse gets the same refusal. A file that would take the member past 50,000 matched lines in the round gets a 413 `too_large`. A refused file changes nothing.

**A line that's sent twice counts twice,** since the service can't tell a repeat from a second purchase. **To start again, `PUT` a file,** which replaces everything.

To retry safely when a reply may be lost, give each added file its own `Idempotency-Key` header.
- While the file counts, a repeat with its key adds nothing. For a day, the key gets a 409 `key_reused` with a different file or round.
- `PUT` and `DELETE` take effect whatever their key, so a late retry of either throws out the files that were added in between.
- A file that's thrown out frees its key, and counts again if it's added again.

An earlier version didn't record which files it had thrown out. So a key that it took lasts a day, or until the next `PUT` or `DELETE`, and a repeat under it is added unless the member still has all of that file's lines.

## Reference prices
Most parts have too few buyers for a benchmark of their own, and against its family's raw prices a dear part looks overpriced. So the operator can give a part a *reference price*, which is a public list price for one piece in an order of 1,000, in the round's currency. Such parts are compared *like for like*, by the share of their reference that was paid. Before closing the round above:

```sh
call $operator $round/references --json '{"references": [
  {"part": "rc0603fr-0710kl/tr", "price": 0.02}, {"part": "NOPE", "price": 7}]}'
```

The reply is `{"matched":1,"unmatched":["NOPE"]}`.
- `part` is matched as in a purchase file, and an unmatched entry is skipped.
- `price` is over 0 and at most 1,000,000, to six places at most. `null` removes the reference, and a later request replaces an earlier price.
- A wrong or missing price, or two different prices for one part, gets a 400, and over 10,000 entries get a 413. A refused request changes nothing.
- References may change until the round closes, and apply to purchases that are already uploaded. After that the route gets a 409 `closed`.

If five companies each buy a different microcontroller at 80% of its reference, they get this benchmark:

```json
{"scope":{"family":"ics/mcu","basis":"reference"},"companies":5,
 "curve":{"ratio_at_1000":0.8,"exponent":0,"spread_percent":0,"is_size_adjusted":false}}
```

In a report, the fair price is that curve's ratio at each order's size, times the row's `reference_price`. So 16.00 for a part that lists at 20 is `typical`. Savings against such a benchmark are totaled in `reference_savings`, those against a part's own in `part_savings`, and those against a family's raw prices in `family_savings`.

**A wrong reference gives a wrong comparison.** Nothing checks one. If it's a tenth of the real list price, a fair price shows as about 900% over, and it can skew the curve for the pool's other parts too. It can't be mended after closing, so members should look through the catalog before then.

## How a benchmark is made
1. A member's lines for a part, from all of its files, are merged into one order if they have the same order number, and then if they have the same date.
2. A part gets its own benchmark, with or without a reference, unless it has too few companies or one that's over the allowed share.
3. The remaining parts that have references are pooled by family, like for like. If a pool fails the thresholds too, it moves up to the broader family.
4. All that's left, with or without a reference, is pooled by raw price in the same way, starting again from each part's own family. So a family may have a benchmark of each kind. Each order counts in one benchmark at most, so benchmarks can't be subtracted from each other.
5. Every company has the same weight, which is shared among its orders by their pieces.
6. The curve is `price_at_1000 * (pieces / 1000) ^ exponent`, with an exponent from -1 to 0. Prices far from it are faded out, and its slope is held to what the rest of the companies support without any one. `spread_percent` is how far prices typically are from it. A like-for-like curve is fitted to each price divided by its part's reference, and has `ratio_at_1000` in place of `price_at_1000`.

### The limit on a curve
**Where a benchmark's highest price is at most twice its lowest, the curve is at most 1.25 times the highest, and at least 0.8 times the lowest, at the size of each company's largest order,** rounding aside. That includes a company that's called wild below. Like for like, the prices are the ratios.

A curve that's outside the limit loses a quarter of its slope at a time, and has its level fitted again, until it's inside. It isn't set on the limit, which would give away the highest or the lowest price. The limit says nothing of a company's smaller orders. A single price that's over twice another lifts it, unless that's a wild company's, and then it still holds among the others.

**The limit wins even for a company whose largest order is tiny, and that can flatten a real discount.** Say that two companies buy 1,000 pieces at 2.00, one buys 1,600 at 1.581139, and three buy 4,000 at 1.00. Their curve gives 2 at 1,000, with an exponent of -0.5. If a seventh buys only one piece, at 1.00, the curve gives 1.248, with an exponent of -0.089 and a spread of 24%.

### Samples
An order of a few pieces weighs next to nothing beside its company's production orders, and those may be too alike in size to give a slope. So each company's *price break*, from its smallest order to its largest, is a check on the fit: **the slope that the breaks agree on is used instead, if it suits at least two more of them, and barely moves the curve at the sizes that carry the weight.**

If only one company bought samples, or the production orders do settle the slope, the curve can still be far from the samples' prices, and their buyer's report is then off for that part.

### A wild price
One company's price at a size of its own can't be told from a real premium or discount for that size, so the others' prices prevail: **a company whose prices are over twice, or under half, what the other companies' trend gives for its order sizes has no say in the slope.** Its prices fade from the curve's level like any outlier's. It still counts in `companies` and toward the thresholds, so the curve may rest on fewer companies than they ask for.

The rule has limits:
- A real premium or discount that large is called `high` or `low`, until a second company's prices confirm it. A smaller one can still tilt the curve.
- The limit on a curve comes first, so a wild company's order can flatten the curve if no price is over twice another.
- The others have to agree: the company must be over five times as far from their trend as they are. So two wild companies can shield each other. If the others' sizes are too alike for a slope, it must be off by double from their flat price too.
- It sets aside one company at most. If several qualify, that's the one without which the rest agree best. If they agree within about 10% either way, the flatter curve wins.

In drawn markets of five companies, a sixth's order of 10 to 100 pieces, at 3 to 10 times the fair price, moves the curve by over 25% in about one in a hundred.

## What's proved, and what's only tested
The numbers are those of the rules in NOTES.md. These gaps apply to all of them:
- The proofs trust the library's sign-in, storage and job queue. They say nothing of a call that panics, or of how long a reply takes.
- The proofs about purchases start from a file's lines, once they're read. Reading the file, finding each line's part, and passing those lines on to be saved are only tested.
- A company means one account. Only the operator can tell whether two accounts are separate companies.

**1. Nobody else sees or changes my purchases.**
- Proved: Only my own requests and the closing job can read them. Only I can change them, unless the operator removes my company. What others uploaded makes no difference to how my file is read or added. When I ask for my purchases, benchmarks or report, it shows only through the benchmarks that I may see.
- Only tested: That nothing else, such as another route, the check of my file's key or a refusal to save it, shows who has uploaded. That a price never decides which benchmarks appear.

**2. A benchmark needs enough companies, and none over the allowed share.**
- Proved: Every curve, like for like or not, is fitted to orders that meet both of its round's thresholds. Those orders were saved for that round, and for that part or family. A company counts once, even if its price is wild. No order counts twice, though the proof can't tell apart a company's orders that have the same pieces and cost.
- Only tested: That every part or family that qualifies gets a benchmark, that each order goes into the right one, and that just those benchmarks are published. Drawn rounds are compared with a plain model.

**3. I see benchmarks only for families that I contributed to.**
- Proved: I get exactly the round's benchmarks for the families that my saved orders fall under, and my report depends on no others. No route can read the rest, unless a new way to read them is added to src/state.stet.
- Only tested: That a curve is shown with the right fields.

**4. Splitting an order never increases its influence.**
- Proved: Merging gives one order for each part and day, with exactly its lines' pieces and cost, dated by its earliest line. Shuffling the lines changes no order. Nor does cutting a line in two, if the new line has the same order number and no earlier date, or has the order's date and a new number or none. Even if the halves aren't merged, the formula for weights gives them no more in all than the whole.
- Only tested: That an order that's split between files is merged in the same way. That the fit uses those weights, and that a split file gives the same curves and reports.
- Halves that aren't merged can still move a curve more, since each is placed at its own size.

**5. A round's terms never change, and nor do its benchmarks once it closes.**
- Proved: No route or job changes a round's terms, a listed part or published benchmarks, or reopens a round. After closing, no purchases are saved, and they're deleted only with their company.
- Only tested: That closing finishes after a crash or a failed disk.

**6. A purchase counts the same, whatever its spelling, reel size or currency.**
- Proved: A line's pieces are exact for its unit or reel, and its cost is exact for its month's rate. Two lines for a part that come to the same date, pieces and cost count alike, or are both refused.
- Only tested: That a part's spellings and aliases all find it.

**7. One company's wild price doesn't drag the benchmark.** Only tested, like the rest of the fit, on drawn markets. **It doesn't always hold:** REVIEWS.md has markets where one price more than doubles the benchmark.

**8. A line for something outside the catalog changes no other line.** Only tested.

**9. My purchases go to only one round for a year.**
- Proved: No route or job saves them in a round while I have any in another for that year. Any that an earlier version saved in two rounds can stay.
- Only tested: The `year_taken` reply, and that the year is free for other companies, and for me after I withdraw.

**10. A reel isn't counted at the size of a differently named reel.**
- Proved: If a line's reel is found to be named differently from the catalog's, the line is refused unless it has its own size.
- Only tested: Telling whether the names differ.

**11. Nothing that a replaced operator held lets anyone in.** Only tested, including a crash or a failed disk during the start that replaces it.

**12. Like for like, a part never looks overpriced just for being dearer.** Only tested, on drawn markets.

**13. Once a round closes, its references and my report never change.**
- Proved: No route or job adds, changes or removes a reference once the round has closed, or its deadline has passed.
- Only tested: That the report then stays the same.

**14. Adding a file leaves me with what I had, plus what it holds.**
- Proved: That holds exactly, for each part's pieces and cost, provided that my saved lines still add up to my saved orders. Each upload or added file works out lines and orders that do.
- Only tested: That those lines are saved whole for the next file. Telling a new file from a retry, which adds nothing. That a good file is taken, the limit on lines, and what the reply and `GET` show. That files sent at once all count, and that a crash or a failed disk leaves none half added.
- That the purchases that are added to and those that are saved belong to the same member is checked on every call.

**15. A refused file changes nothing.**
- Proved: The steps that add a file and save it change nothing if they fail.
- Only tested: That the request as a whole changes nothing when it's refused.

**16. Where no price is over twice another, the curve keeps to the limit.** It's checked on every fit, and tested on drawn markets. That a curve that's brought within it gives away no price is only tested, on a few markets.

**17. A curve doesn't depend on who joined first, or change when a company repeats all of its orders.** Only tested, on drawn markets.

**18. A file that gets a 200 counts, until I replace or withdraw it.** Only tested, on drawn histories of keys, restarts and two rounds, and with retries that race or follow a crash.

It's also proved that the formula for savings never gives less than nothing, or more than was spent. The rest of a report, including the amounts that go into that formula, is only tested. The store's rules, in src/state.stet, are checked at every change as well as proved.

## What it doesn't protect against
Members that pool what they know, or an operator that invents companies, can narrow down the remaining members' prices. So can one member that compares two rounds for the same year, if some companies are in both, because they were invited again or uploaded before there was a rule against it. The thresholds count a whole benchmark's companies, so its slope may rest on two, and at a size that only one bought, it may be close to that one's price.

Nothing checks that an upload is true. A member can pass one order off as many, or suppress a benchmark by claiming a huge volume. Nor are references checked, so an operator can skew a like-for-like benchmark, or steer thin parts from one pool to another.

Whoever runs the machine can read the data folder, which isn't encrypted, and the log shows who uploaded.

## Size
A file may have 50,000 lines, 200 columns and 16 MiB, and a member's files in a round may have 50,000 matched lines in all. Adding a file merges and saves all of them again, which keeps other writes waiting for up to about 0.3 s. A catalog holds 200,000 numbers and aliases, sent up to 10,000 at a time. References are sent up to 10,000 and 16 MiB at a time. The data is held in memory: 100 companies with 50,000 orders each took 2 GB, or 4 GB with the longest part numbers and families. With a full catalog and references, they closed in under 20 seconds.
