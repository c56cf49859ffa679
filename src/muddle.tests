// Drawn input for tests. Each choice has a few values on either side of a rule's limit, so that
// sightings often cross, repeat, share a post or just fail to.
import random
import ./burns { Burn, Radius }
import ./district { km, listed, looks, noon }
import ./earth { Degrees }
import ./lists { Lists }
import ./lookouts { Lookout }
import ./sighting { Accuracy, Entry, Sighting }

// The first two plumes are close, and the truck drives through the first.
const smokes = [(10.0, 15.0), (10.3, 15.1), (14.0, 25.0)]
const truck: List<(F64, F64)> = [(10.0, 14.9)]
const towers = truck + district.three_towers.map(tower => (tower.km_east, tower.km_north))
const minutes = [0, 1, 2, 20, 30, 31, 50, 61]

pub type OfThree = Int where 0 <= it < 3
pub type OfFour = Int where 0 <= it < 4
type OfEight = Int where 0 <= it < 8
pub type Slip = Int where -2 <= it <= 2

// The lookout aims from their tower, but may stand one or two steps of 150 m north of it.
pub data Look {
  tower: OfFour,
  steps: OfThree,
  smoke: OfThree,
  care: OfFour,
  slip: Slip,  // In halves of the accuracy.
  when: OfEight,
}

pub data Permit { smoke: OfThree, shift: OfThree, size: OfThree, starts: OfEight, lasts: OfEight }

pub data Muddle { looks: List<Look>, permits: List<Permit> }

pub fn Look.sighting(self) -> Sighting {
  accuracies: List<Accuracy> = [0.2, 1, 5, 30]
  accuracy = accuracies[@care]
  (east, north) = towers[@tower]
  aim = km(east, north).place().bearing_to(km(smokes[@smoke].0, smokes[@smoke].1).place())
  bearing = earth.bearing_of(aim + Degrees.units(accuracy.units * @slip / 2))
  post = km(east, north + 0.15 * F64(@steps))
  looks("tower-{@tower}", post, bearing, accuracy, noon + 1m * minutes[@when])
}

pub fn Permit.burn(self, number: Int) -> Burn {
  radii: List<Radius> = [100, 500, 20_000]
  (east, north) = smokes[@smoke]
  starts = noon + 1m * minutes[@starts]
  Burn {
    name: "block-{number}",
    centre: km(east + 0.25 * F64(@shift), north),
    radius: radii[@size],
    starts,
    ends: starts + 1m * max(minutes[@lasts], 1),
  }
}

pub fn Muddle.entries(self) -> List<Entry> { listed(@looks.map(look => look.sighting())) }

pub fn Muddle.register(self) -> List<Burn> {
  List.filled_by(@permits.size, at => @permits[at].burn(at))
}

pub fn roster() -> List<Lookout> {
  [Lookout { name: "spare", position: km(20.0, 30.0), accuracy: 1, as_of: noon }]
}

// Each tower is on duty where its last look in the list was taken, and the spare on some days.
pub fn Muddle.roster(self) -> List<Lookout> {
  on_duty = Map.of(@looks, look => (look.tower, look.sighting())).values().map(it => {
    Lookout { name: it.lookout, position: it.position, accuracy: it.accuracy, as_of: it.seen }
  })

  if @looks.size % 2 == 0 { roster() + on_duty } else { on_duty }
}

pub fn Muddle.lists(self) -> Lists {
  Lists { entries: @entries(), roster: @roster(), register: @register() }
}

// Drawn lists are mostly short, so this makes a fuller one. It often keeps to the first few values
// of a choice, as on a day with one smoke or one sweep.
pub fn busy(seed: Int) -> Muddle {
  var rng = random.new(seed)
  (smoke_count, care_count, time_count) = (1 + rng.below(3), 1 + rng.below(4), 1 + rng.below(8))
  Muddle {
    looks: List.filled_by(3 + rng.below(14), _ => Look {
      tower: rng.below(4),
      steps: rng.below(3),
      smoke: rng.below(smoke_count),
      care: rng.below(care_count),
      slip: rng.below(5) - 2,
      when: rng.below(time_count),
    }),
    permits: List.filled_by(rng.below(6), _ => Permit {
      smoke: rng.below(smoke_count),
      shift: rng.below(3),
      size: rng.below(3),
      starts: rng.below(2),
      lasts: rng.below(8),
    }),
  }
}
