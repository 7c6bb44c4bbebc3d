// A slow, plain version of which benchmarks a round publishes, and who sees each. It's written from
// README.md, and shares no code with the service.
import ./drawn { Listed }

pub const companies = 8

// The numbers are small, so that a pool often lands right on a threshold.
pub type Enough = Int where 5 <= it <= 8
pub type Tenths = Int where 2 <= it <= 6
pub type Few = Int where 1 <= it <= 4

// Each upload has the pieces that a company bought of each part, in the order of `Listed`.
pub data Round { min_companies: Enough, max_share: Tenths, uploads: [[Few?; 5]; companies] }

// `name` is the part's number, or else the family.
pub data Published { name: Text, family: Text, companies: Int }

// Narrower families come first.
const families: List<Text> = ["passives/resistors", "passives/capacitors", "passives", "chips"]

fn Round.published(self) -> List<Published> {
  var waiting = copy Listed.all[..], published = List<Published>()
  scopes: List<(Text, Text)> = Listed.all.map(part => (part.number, part.family))
  for (name, family) in scopes + families.map(it => (it, it)) {
    pooled = waiting.filter(part => part.number == name or part.family.starts_with(name))
    volumes = @uploads.map(own => pooled.sum(part => own[Int(part)] else 0))
    buyers = volumes.count(volume => volume > 0)
    if buyers >= @min_companies and volumes.all(it => it * 10 <= volumes.sum() * @max_share) {
      published.push(Published { name, family, companies: buyers })
      waiting.retain(part => not pooled.has(part))
    }
  }

  published
}

pub fn Round.seen_by(self, company: Int) -> List<Published> {
  bought = Listed.all.filter(part => @uploads[company][Int(part)] is not none)
  @published()
    .filter(it => bought.any(part => part.family.starts_with(it.family)))
    .sorted_by(it => it.name[..])
}
