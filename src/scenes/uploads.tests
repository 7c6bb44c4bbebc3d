// Uploading a file, and how its lines are counted.
import server/scenarios
import ../main { with_server }
import ../samples { csv_of, terms_json }
import ./clients {
  Listing, list_part, log_in, new_member, one_reel, open_round, round_with, row, upload,
}

with scenarios

test "an upload is unified, replaced by the next, and can be withdrawn" {
  with_server(() => {
    operator = log_in("operator")
    (round, ann) = (open_round(operator), new_member(operator, "ann"))
    rows = [row("R-10K", "0.02"), row("GLUE", "9"), "PO1,2026-06-01,311-10K-ND,2,reel,40,EUR,"]
    expect upload(ann, round, rows).body
      == `{"matched_lines":2,"orders":1,"spend":120.00,"unmatched_lines":[3]}`
    expect ann.get("{round}/purchases").body
      == `{"orders":[{"part":"R-10K","date":"2026-05-01","pieces":11000,"spend":120.00}]}`

    expect upload(ann, round, [row("MCU-32", "2")]).status() == 200
    expect ann.get("{round}/purchases").body
      == `{"orders":[{"part":"MCU-32","date":"2026-05-01","pieces":1000,"spend":2000.00}]}`

    expect ann.delete("{round}/purchases").status() == 204
    expect ann.get("{round}/purchases").status() == 404
  })
}

test "a refused upload leaves the earlier one alone" {
  with_server(() => {
    operator = log_in("operator")
    (round, ann) = (open_round(operator), new_member(operator, "ann"))
    expect upload(ann, round, [row("MCU-32", "2")]).status() == 200
    expect upload(ann, round, [row("R-10K", "1"), row("R-22K", "-1")]).status() == 400
    expect upload(ann, round, [row("GLUE", "1")]).status() == 400
    expect upload(operator, round, [row("R-10K", "1")]).status() == 403
    expect ann.get("{round}/purchases").text_at("orders.0.part") == "MCU-32"
  })
}

test "freight, rebates and tooling are left out, but a wrong line for a part refuses the file" {
  with_server(() => {
    operator = log_in("operator")
    (round, ann) = (open_round(operator), new_member(operator, "ann"))
    list_part(operator, round, "LM358DR")
    file = """
      order,date,part,quantity,unit,price,currency
      PO1,2026-05-04,LM358DR,1000,piece,0.10,USD
      PO1,2026-05-04,FREIGHT,1,lot,0,USD
      CN7,2026-06-01,REBATE,-1,piece,50,USD
      PO2,,TOOLING,,,n/a,
      """
    taken = ann.put("{round}/purchases", file, :text)
    expect taken.status() == 200
    expect taken.body == `{"matched_lines":1,"orders":1,"spend":100.00,"unmatched_lines":[3,4,5]}`

    refused = ann.put("{round}/purchases", "{file}\nPO3,2026-07-01,LM358DR,1,lot,5,USD", :text)
    expect refused.status() == 400
    expect refused.text_at("message") == "unit: must be one of the allowed values, on line 6"
    expect ann.get("{round}/purchases").body
      == `{"orders":[{"part":"LM358DR","date":"2026-05-04","pieces":1000,"spend":100.00}]}`
  })
}

test "a rate is what one unit of its currency is worth in the round's" {
  with_server(() => {
    operator = log_in("operator")
    round = open_round(operator, terms_json.replace(`"EUR":[1.25]`, `"JPY":[0.0065]`))
    reply =
      upload(new_member(operator, "ann"), round, ["PO1,2026-05-01,MCU-32,1000,piece,150,JPY,"])
    expect reply.json_at("spend") == "975.00"
  })
}

test "a placeholder is an order number, and an empty cell isn't" {
  monthly = List.filled_by(12, i => ",2026-{(i + 1).zero_pad(2)}-03,MCU-32,100,piece,2.00,USD,")
  with_server(() => {
    operator = log_in("operator")
    (round, ann) = (open_round(operator), new_member(operator, "ann"))
    expect upload(ann, round, monthly).int_at("orders") == 12
    expect upload(ann, round, monthly.map(rest => "N/A{rest}")).status() == 200
    expect ann.get("{round}/purchases").body
      == `{"orders":[{"part":"MCU-32","date":"2026-01-03","pieces":1200,"spend":2400.00}]}`
  })
}

// ## Reels

const reeled_parts: List<Listing> = [
  Listing { number: "LM358DR", reel_size: 2500 },
  Listing { number: "AD8605-REEL7", reel_size: 3000 },
]

test "a reel that's named differently from the listed one needs its own size" {
  part = each("AD8605-REEL13", "ad8605/reel13-nd", "AD8605-REEL", "AD8605REEL", "LM358DR-REEL7")
  with_server(() => {
    operator = log_in("operator")
    (round, ann) = (round_with(operator, reeled_parts), new_member(operator, "ann"))
    reply = upload(ann, round, [one_reel(part)])
    expect reply.status() == 400
    message = reply.text_at("message")
    expect message.starts_with("reel_size: ") and message.ends_with("line 2")
    expect ann.get("{round}/purchases").status() == 404
  })
}

test "every other spelling takes the catalog's size" {
  with_server(() => {
    operator = log_in("operator")
    (round, ann) = (round_with(operator, reeled_parts), new_member(operator, "ann"))
    for (part, pieces) in [
      ("AD8605-REEL7", 3000),
      ("ad8605reel7", 3000),
      ("AD8605", 3000),
      ("AD8605/TR", 3000),
      ("LM358DR-REEL", 2500),
    ] {
      expect upload(ann, round, [one_reel(part)]).status() == 200
      expect ann.get("{round}/purchases").int_at("orders.0.pieces") == pieces
    }
  })
}

test "another reel of a listed part counts with its own size, or by the piece" {
  with_server(() => {
    operator = log_in("operator")
    (round, ann) = (round_with(operator, reeled_parts), new_member(operator, "ann"))
    rows: List<Text> = [
      "PO1,2026-05-01,AD8605-REEL13,1,reel,5000,USD,10000",
      "PO2,2026-06-01,AD8605-REEL13,400,piece,0.60,USD,",
    ]

    expect upload(ann, round, rows).body
      == `{"matched_lines":2,"orders":2,"spend":5240.00,"unmatched_lines":[]}`
    expect ann.get("{round}/purchases").body
      == `{"orders":[{"part":"AD8605-REEL7","date":"2026-05-01","pieces":10000,"spend":5000.00},`
        + `{"part":"AD8605-REEL7","date":"2026-06-01","pieces":400,"spend":240.00}]}`
  })
}

test "the column for a reel's size is read only if a space or an underscore parts its words" {
  (column, pieces) = each(("Reel Size", 10_000), ("ReelSize", 2500), ("reel-size", 2500))
  file = csv_of(["PO1,2026-05-01,LM358DR,1,reel,5000,USD,10000"]).replace("reel_size", column)
  with_server(() => {
    operator = log_in("operator")
    (round, ann) = (round_with(operator, reeled_parts), new_member(operator, "ann"))
    expect ann.put("{round}/purchases", file, :text).status() == 200
    expect ann.get("{round}/purchases").int_at("orders.0.pieces") == pieces
  })
}
