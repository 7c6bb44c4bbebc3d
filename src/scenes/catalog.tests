// Listing parts, and the spellings that find them.
import sim
import server/scenarios { TestClient, kill, start }
import ../drawn
import ../main { with_server }
import ./clients {
  Listing, list_part, log_in, new_member, one_reel, open_round, round_with, row, set_references,
  try_listing, upload,
}
import ./replies { references_shown, unmatched_in }

with scenarios

// ## Numbers

test "the operator and a member may each spell a part, or its alias, in any way" (_seed: sim.Seed) {
  number = drawn.plain_number()
  (listed, alias) = (drawn.respelled(number), drawn.respelled("X{number}"))
  rows = [number, "X{number}"].map(it => row("\"{drawn.respelled(it)}\"", "2"))
  with_server(() => {
    operator = log_in("operator")
    (round, ann) = (open_round(operator), new_member(operator, "ann"))
    list_part(operator, round, listed, [alias])
    expect upload(ann, round, rows).body
      == `{"matched_lines":2,"orders":1,"spend":4000.00,"unmatched_lines":[]}`
    expect ann.get("{round}/purchases").text_at("orders.0.part") == listed
  })
}

test "a separator before a packaging ending doesn't hide a listed part" {
  (listed, written) = each(("IRF540NPBF", "IRF540N-PBF"), ("LT1763CS8#PBF", "LT1763CS8PBF"))
  with_server(() => {
    operator = log_in("operator")
    (round, ann) = (open_round(operator), new_member(operator, "ann"))
    list_part(operator, round, listed)
    expect upload(ann, round, [row(listed, "2"), row(written, "2")]).body
      == `{"matched_lines":2,"orders":1,"spend":4000.00,"unmatched_lines":[]}`
  })
}

test "a line with a listed number's letters finds it, wherever either has separators" (
  _seed: sim.Seed,
) {
  pairs = List.filled_by(20, index => drawn.same_letters("{index}{drawn.plain_number()}"))
  listings = pairs.map(it => Listing { number: it[0] })
  with_server(() => {
    operator = log_in("operator")
    (round, ann) = (round_with(operator, listings), new_member(operator, "ann"))
    expect upload(ann, round, pairs.flat_map(pair => pair.map(it => row("\"{it}\"", "1")))).body
      == `{"matched_lines":40,"orders":20,"spend":40000.00,"unmatched_lines":[]}`
  })
}

test "case is ignored only for A to Z, and T/R isn't a packaging ending" {
  with_server(() => {
    operator = log_in("operator")
    round = round_with(operator, ["P", "КР1533"].map(number => Listing { number }))
    rows = ["p-t&r", "P-T/R", "КР-1533", "кр1533"].map(it => row(it, "1"))
    expect unmatched_in(upload(new_member(operator, "ann"), round, rows)) == [3, 5]
  })
}

// ## Aliases

test "a catalog can gain aliases, but a contradiction saves nothing" {
  with_server(() => {
    operator = log_in("operator")
    round = open_round(operator)
    list_part(operator, round, "MCU-32", ["497-32"])

    stolen = ["A1", "r10k/tr"].map(number => Listing { number, family: "a" })
    expect try_listing(operator, round, stolen).text_at("message")
      == "parts[1] contradicts a listed part"
    path = "{round}/parts"
    expect operator.get(path).int_at("parts.size") == 7

    first = operator.get("{path}?limit=1")
    expect first.text_at("parts.0.number") == "R-10K"
    expect operator.get("{path}?from={first.text_at("next")}").text_at("parts.0.number") == "MCU-32"
  })
}

// The aliases have packaging endings.
const aliased_parts: List<Listing> = [
  Listing { number: "L7805" },
  Listing { number: "RC0603FR-0710KL", family: "passives", aliases: ["311-10.0KHRTR-ND"] },
  Listing { number: "Q", reel_size: 2500, aliases: ["LTC99#TRPBF", "ADP1-REEL7"] },
]

// The part that a line with this spelling counts as.
fn counted_as(member: TestClient, round: Str, spelling: Str) -> Text? {
  reply = upload(member, round, [row(spelling, "1")])
  if reply.contains("no line has a part") { return none }
  expect reply.status() == 200
  member.get("{round}/purchases").text_at("orders.0.part")
}

test "an alias with a packaging ending is found without its separators" {
  with_server(() => {
    operator = log_in("operator")
    (round, ann) = (round_with(operator, aliased_parts), new_member(operator, "ann"))
    kill()
    start([])
    expect counted_as(ann, round, "31110.0KHRTRND") == "RC0603FR-0710KL"
    expect set_references(operator, round, [("31110.0KHRTRND", "2")]).int_at("matched") == 1
    expect references_shown(ann, round) == "31110.0KHRTR=2 RC0603FR0710KL=2"
    for spelling in ["LTC99TRPBF", "ADP1REEL7"] { expect counted_as(ann, round, spelling) == "Q" }
    for spelling in ["ADP1REEL7", "ADP1-REEL7"] {
      refused = upload(ann, round, [one_reel(spelling)])
      expect refused.status() == 400 and refused.text_at("message").starts_with("reel_size: ")
    }
  })
}

test "an alias lends its ending to no other spelling, part or round" {
  with_server(() => {
    operator = log_in("operator")
    (round, ann) = (round_with(operator, aliased_parts), new_member(operator, "ann"))
    list_part(operator, open_round(operator), "L7805", ["L7805-TR"])
    for spelling in ["LTC99TUBE", "L7805TR"] { expect counted_as(ann, round, spelling) is none }

    list_part(operator, round, "LTC99TRPBF")
    expect counted_as(ann, round, "LTC99TRPBF") == "LTC99TRPBF"
    expect counted_as(ann, round, "LTC99#TRPBF") == "Q"
  })
}

test "an alias may differ from its part's number only by an ending" {
  with_server(() => {
    operator = log_in("operator")
    (round, ann) = (round_with(operator, aliased_parts), new_member(operator, "ann"))
    for _ in 0..2 { list_part(operator, round, "L7805", ["L7805-TR"]) }
    expect counted_as(ann, round, "L7805TR") == "L7805"
  })
}

test "aliases are found by just the spellings that would find them as numbers" (_seed: sim.Seed) {
  stems = List.filled_by(20, index => "{index}{drawn.plain_number()}")

  // Each part has two aliases, which often differ only in their endings.
  aliases = List.filled_by(2, _ => stems.map(it => drawn.same_letters(it)))
  others = stems.map(it => drawn.ending_in(it, drawn.some_endings(2)))
  spellings = others + aliases.flat_map(pairs => pairs.flat_map(pair => pair))
  rows = spellings.map(it => row("\"{it}\"", "1"))
  with_server(() => {
    operator = log_in("operator")
    (by_alias, ann) = (open_round(operator), new_member(operator, "ann"))
    var unmatched = List.filled_by(rows.size, index => index + 2)
    for pairs in aliases {
      by_number = open_round(operator)
      for index, pair in pairs {
        list_part(operator, by_number, pair[0])
        list_part(operator, by_alias, "Z{index}", [pair[0]])
      }

      missed = unmatched_in(upload(ann, by_number, rows))
      unmatched.retain(it => missed.has(it))
      expect ann.delete("{by_number}/purchases").status() == 204
    }

    expect unmatched_in(upload(ann, by_alias, rows)) == unmatched
  })
}
