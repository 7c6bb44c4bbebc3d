// A slow, plain version of which benchmarks a round publishes, and who sees each. It's written from
// README.md, and shares no code with the service.
import ./drawn { Listed }

pub const companies = 8

// The numbers are small, so that a pool often lands right on a threshold.
pub type Enough = Int where 5 <= it <= 8
pub type Tenths = Int where 2 <= it <= 6
pub type Few = Int where 1 <= it <= 4

// Each upload has the pieces that a company bought of each part, in the order of `Listed`.
pub data Round {
  min_companies: Enough,
  max_share: Tenths,
  has_reference: [Bool; 5],
  uploads: [[Few?; 5]; companies],
}

// `name` is the part's number, or else the family, with a star if it's like for like.
pub data Published { name: Text, family: Text, companies: Int }

// Narrower families come first.
const families: List<Text> = ["passives/resistors", "passives/capacitors", "passives", "chips"]

// Each benchmark comes with the parts that went into it.
fn Round.published(self) -> List<(Published, List<Listed>)> {
  var waiting = copy Listed.all[..], published = List<(Published, List<Listed>)>()
  own: List<(Text, Text)> = Listed.all.map(part => (part.number, part.family))
  for (name, family) in own + families.map(it => ("{it}*", it)) + families.map(it => (it, it)) {
    pooled = waiting.filter(part => {
      part.number == name
        or (name == "{family}*" and part.family.starts_with(family) and @has_reference[Int(part)])
        or (name == family and part.family.starts_with(family))
    })

    volumes = @uploads.map(upload => pooled.sum(part => upload[Int(part)] else 0))
    buyers = volumes.count(volume => volume > 0)
    if buyers >= @min_companies and volumes.all(it => it * 10 <= volumes.sum() * @max_share) {
      published.push((Published { name, family, companies: buyers }, pooled))
      waiting.retain(part => not pooled.has(part))
    }
  }

  published
}

fn Round.bought_by(self, company: Int) -> List<Listed> {
  Listed.all.filter(part => @uploads[company][Int(part)] is not none)
}

pub fn Round.seen_by(self, company: Int) -> List<Published> {
  bought = @bought_by(company)
  @published()
    .map(it => it.0)
    .filter(it => bought.any(part => part.family.starts_with(it.family)))
    .sorted_by(it => it.name[..])
}

// Each part that the company bought, with the name of the benchmark that it went into.
pub fn Round.compared_for(self, company: Int) -> Map<Text, Text?> {
  published = @published()
  Map.of(@bought_by(company), part => {
    (Text(part.number), published.first_where(it => it.1.has(part)).map(it => it.0.name))
  })
}
