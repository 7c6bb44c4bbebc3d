// Parts, their families, and which spellings of a part number mean the same part.
import unicode

// A path from the broadest family to the narrowest, such as "passives/resistors/0603".
pub type Family = Text
  where is_family(it), "must be a lower-case path such as passives/resistors, of up to 100 bytes"

fn is_family(path: Str) -> Bool {
  path.size <= 100
    and path.bytes.all(byte => byte is 'a'..='z' | '0'..='9' | '-' | '.' | '/')
    and path.split('/').all(name => not name.is_empty())
}

// Returns none for a family at the top.
pub fn parent(family: Family) -> Family? {
  end = try family.find_last('/')
  Family(family[..end])
}

// Whether `family` is `broader`, or is somewhere under it.
pub spec fn is_within(family: Str, broader: Str) -> Bool {
  family == broader or (family.starts_with(broader) and family.get(broader.size) == '/')
}

// The family, and each broader one that it's in.
pub fn lineage(family: Str) -> List<Text> {
  claim every broader: Text { result.has(broader) == is_within(family, broader) }

  var families: List<Text> = [family]
  for end, byte in family.bytes {
    if byte == '/' { families.push(family[..end]) }
  }

  families
}

pub type PartNumber = Text
  where it.size <= 100 and it.bytes.any(byte => byte.is_letter() or byte.is_digit()),
    "must have a letter or a digit, and be up to 100 bytes"

pub type ReelSize = Int where 1 <= it <= 1_000_000

pub data Part { number: PartNumber, family: Family, reel_size: ReelSize? }

// A part's public list price for one piece in an order of 1,000, in the round's currency.
pub type Reference = Decimal(6) where 0 < it <= 1_000_000

// Replies show prices as floats, and a float has room for all of a reference's digits.
pub fn price_of(reference: Reference) -> F64 { F64(reference.units) / 1e6 }

// A point isn't a separator, since 1.5K and 15K are different parts.
const separators = ascii_set(" \t-_/#,+")

// Endings that only say how a part is packed, plated or sold. CT isn't among them, since it can
// mean a center tap as well as cut tape.
const packaging_codes: List<Text> = [
  "TR", "T&R", "REEL", "REEL7", "REEL13", "TUBE", "TRAY", "BULK", "PBF", "TRPBF", "NOPB", "ND",
]

fn words_of(spelling: Str) -> List<Text> {
  upper = unicode.trim(spelling).upper_ascii()
  upper.split_in(separators).filter(word => not word.is_empty()).map(word => copy word)
}

// The spelling in upper case, with its packaging codes but no separators.
fn letters_of(spelling: Str) -> Text { words_of(spelling).join("") }

// Spellings have the same key if they differ only in case, separators, or packaging codes that come
// after a separator.
pub fn spelling_key(spelling: Str) -> Text { key_of(words_of(spelling)) }

fn key_of(words: [Text]) -> Text {
  var kept = words.size
  while kept > 1 and packaging_codes.has(words[kept - 1]) { kept -= 1 }
  words[..kept].join("")
}

// A listed number or alias, by its `spelling_key` and its `letters_of`. AD-TR has the key AD, and
// the letters ADTR.
pub data Spelling { key: Text, letters: Text }

pub fn Spelling.new(listed: Str) -> Spelling {
  words = words_of(listed)
  Spelling { key: key_of(words), letters: words.join("") }
}

pub fn Spelling.has_ending(self) -> Bool { @letters != @key }

// Whether `listed` has the same key, and an ending that starts with this one's.
fn Spelling.is_start_of(self, listed: Spelling?) -> Bool {
  listed is some(it) and it.key == @key and it.letters.starts_with(@letters)
}

// These bound the memory and the lookups that one cell can cost. No real spelling is near either.
const max_spelling_size = 1000
const max_endings_tried = 8

// Returns the part that a member's spelling means. `look_up` finds one by its `spelling_key`, and
// `first_alias_from` returns the first alias that's sorted at or after a Spelling. It needs only
// those that have an ending.
pub fn find(
  spelling: Str,
  look_up: fn(Str) -> Part?,
  first_alias_from: fn(Spelling) -> Spelling?,
) -> Part? {
  if unicode.trim(spelling).size > max_spelling_size { return none }
  words = words_of(spelling)
  key = key_of(words)
  if look_up(key) is some(part) { return part }

  // The catalog may have the same letters under another key, if just one of the two spellings has a
  // separator before a packaging code.
  letters = words.join("")
  var stem = letters[..]
  for _ in 0..=max_endings_tried {
    if look_up(stem) is some(part) {
      if stem.size > key.size { return part }

      // ADTR isn't AD, unless a number or an alias shows that its TR is packaging, as AD-TR does.
      packaged = Spelling { key: stem, letters: key }
      if packaged.is_start_of(Spelling(part.number))
          or packaged.is_start_of(first_alias_from(packaged)) {
        return part
      }
    }

    code = try packaging_codes.first_where(it => stem.ends_with(it))
    stem = stem.trim_suffix(code)
  }

  none
}

// Whether a reel that's spelled this way is the one whose size the catalog lists. A plain REEL is,
// if the part's number names no reel.
pub fn Part.is_listed_reel(self, spelling: Str) -> Bool {
  listed = reels_named(@number)
  reels_named(spelling).all(reel => listed.has(reel) or (reel == "REEL" and listed.is_empty()))
}

// The reels among the packaging codes that a spelling ends in. Separators don't matter here, since
// `find` and an alias can both match a code that has none before it.
fn reels_named(spelling: Str) -> List<Text> {
  letters = letters_of(spelling)
  var stem = letters[..], reels = List<Text>()
  while packaging_codes.first_where(it => stem.ends_with(it)) is some(code) {
    if code.starts_with("REEL") { reels.push_unique(code) }
    stem = stem.trim_suffix(code)
  }

  reels
}
