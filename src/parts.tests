import sim
import ./drawn

test "case, separators and packaging codes don't change a part" {
  spelling = each("LM358DR", " lm358-dr ", "LM358 DR/TR", "LM358DR#TRPBF", "LM358DR-TR-ND")
  expect spelling_key(spelling) == "LM358DR"
}

test "any spelling of a number has that number as its key" (_seed: sim.Seed) {
  number = drawn.plain_number()
  expect spelling_key(drawn.respelled(number)) == number
}

test "a packaging code is dropped only at the end, and after a separator" {
  expect spelling_key("L7805-TR") == "L7805"
  expect spelling_key("L7805TR") == "L7805TR"
  expect spelling_key("L-TR-7805") == "LTR7805"
}

test "different parts keep different keys" {
  expect spelling_key("R-1.5K") != spelling_key("R-15K")
  expect spelling_key("C-1µF") != spelling_key("C-1F")
  expect spelling_key("MBR20100-CT") != spelling_key("MBR20100")
  expect spelling_key("ADTR") != spelling_key("AD")
  expect spelling_key("TR") == "TR"
}

expect is_family(each("passives", "passives/resistors/0603", "ldo/3.3-volt"))
expect not is_family(each("", "/", "passives/", "a//b", "Passives"))
expect lineage("ab/c/d").sorted() == ["ab", "ab/c", "ab/c/d"]
