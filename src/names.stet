// Makes up a Latin name for each species. The genus comes from its velocity and the epithet from
// its portrait, so a creature keeps its name from one hunt to the next.
import random
import ./species { Species }

const genus_starts: List<Text> = [
  "Astro", "Brachy", "Crypto", "Dendro", "Echino", "Glypto", "Helio", "Lepto", "Litho", "Micro",
  "Nycto", "Ophio", "Plano", "Pyro", "Rhombo", "Seleno", "Tachy", "Thalasso", "Xeno",
]

const genus_ends: List<Text> = [
  "poda", "ptera", "nympha", "cephala", "morpha", "medusa", "mya", "saura", "phora", "chaeta",
  "nauta", "campa", "cera",
]

const epithet_starts: List<Text> = [
  "acuti", "albi", "angusti", "auri", "brevi", "crassi", "curvi", "denti", "flavi", "fusci",
  "gracili", "hirti", "lati", "longi", "magni", "nigri", "nudi", "parvi", "picti", "recti", "rufi",
  "spini", "tenui",
]

const epithet_ends: List<Text> = [
  "cauda", "ceps", "collis", "cornis", "costa", "dens", "dorsa", "frons", "gena", "labris",
  "mana", "palpis", "pennis", "pes", "rostris", "tarsis", "ventris",
]

// Returns a different name for each species. If two would share one, the later gets a number.
pub fn for_all(all_species: [Species]) -> List<Text> {
  var bearers = Map<Text, Int>(), names = List<Text>()
  for species in all_species {
    name = latin_name(species)
    edit count = bearers.get_or_insert(name, 0)
    count += 1
    names.push(if count == 1 { name } else { "{name} var. {count}" })
  }

  names
}

fn latin_name(species: Species) -> Text {
  velocity = species.gait.velocity()
  genus = word([velocity.generations, velocity.x, velocity.y], genus_starts, genus_ends)
  outline = species.portrait.cells.flat_map(cell => [cell.x, cell.y])
  "{genus} {word(outline, epithet_starts, epithet_ends)}"
}

// Chooses the two halves of a word, with a hash of the numbers as the seed.
fn word(numbers: [Int], starts: [Text], ends: [Text]) -> Text {
  var hash: u64 = 0xcbf2_9ce4_8422_2325
  for n in numbers { hash = (hash ^ u64.wrap(n)) *% 0x100_0000_01b3 }
  var rng = random.new(hash)
  starts[rng.below(starts.size)] + ends[rng.below(ends.size)]
}
