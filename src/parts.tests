import sim
import ./drawn

test "case, separators and packaging codes don't change a part" {
  spelling = each("LM358DR", " lm358-dr ", "LM358 DR/TR", "LM358DR#TRPBF", "LM358DR-TR-ND")
  expect spelling_key(spelling) == "LM358DR"
}

test "any spelling of a number has that number as its key" (_seed: sim.Seed) {
  number = drawn.plain_number()
  expect spelling_key(drawn.respelled(number)) == number
}

test "a packaging code is dropped only at the end, and after a separator" {
  expect spelling_key("L7805-TR") == "L7805"
  expect spelling_key("L7805TR") == "L7805TR"
  expect spelling_key("L-TR-7805") == "LTR7805"
}

test "different parts keep different keys" {
  expect spelling_key("R-1.5K") != spelling_key("R-15K")
  expect spelling_key("C-1µF") != spelling_key("C-1F")
  expect spelling_key("MBR20100-CT") != spelling_key("MBR20100")
  expect spelling_key("ADTR") != spelling_key("AD")
  expect spelling_key("TR") == "TR"
}

// The number of the part that `spelling` finds, in a catalog of these spellings and their numbers.
fn found_in(catalog: [(Str, PartNumber)], spelling: Str) -> Text? {
  by_key = Map.of(catalog, ((listed, number)) => {
    (spelling_key(listed), Part { number, family: "chips", reel_size: none })
  })

  aliases = catalog.filter(((listed, number)) => listed != number).map(it => Spelling(it.0))
  find(spelling, key => by_key.get(key), start => first_from(start, aliases))?.number
}

fn first_from(start: Spelling, aliases: [Spelling]) -> Spelling? {
  aliases
    .filter(it => (it.key, it.letters) >= (start.key, start.letters))
    .min_by(it => (it.key, it.letters))
}

test "letters that only look like packaging don't lead to another part" {
  expect found_in([("AD", "AD")], "ADTR") is none
  expect found_in([("AD-ND", "AD-ND")], "ADTR") is none
  expect found_in([("AD", "ADTR100")], "ADTR") is none
}

test "a number that's listed with and without an ending stays two parts" {
  (spelling, number) = each(("AD", "AD"), ("AD-TR", "AD"), ("ADTR", "ADTR"), ("ADTR-ND", "ADTR"))
  expect found_in([("AD", "AD"), ("ADTR", "ADTR")], spelling) == number
}

test "a spelling may have 1,000 bytes, apart from the blanks around it" {
  expect found_in([("AD", "AD")], " A{"-".repeat(998)}D ") == "AD"
  expect found_in([("AD", "AD")], "A{"-".repeat(999)}D") is none
}

expect is_family(each("passives", "passives/resistors/0603", "ldo/3.3-volt"))
expect not is_family(each("", "/", "passives/", "a//b", "Passives"))
expect lineage("ab/c/d").sorted() == ["ab", "ab/c", "ab/c/d"]
