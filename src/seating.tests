import random

// A section's size, and the parts that it can take.
data Offer { singers: Singers, parts: List<Size> }

fn offer(singers: Singers, parts: [Size]) -> Offer { Offer { singers, parts: copy parts } }

fn seat_offers(offers: [Offer], needs: [Singers]) -> List<Size> {
  var candidates = List<Candidate>(), choices = List<Choice>()
  for section, offer in offers {
    first = choices.size
    for part in offer.parts { choices.push(Choice { part, strain: 0 }) }
    candidates.push(Candidate { section, singers: offer.singers, first, end: choices.size })
  }

  seat(candidates, choices, needs).parts
}

test "sections that have a choice even out the parts" {
  offers = [offer(5, [0, 1]), offer(20, [0, 1]), offer(10, [0]), offer(6, [0, 1])]
  expect seat_offers(offers, [1, 1]) == [0, 1, 0, 0]
}

test "between equally thin parts, a section takes the easier" {
  choices = [Choice { part: 0, strain: 9 }, Choice { part: 1, strain: 8 }]
  expect seat([Candidate { section: 0, singers: 4, first: 0, end: 2 }], choices, [5, 5]).parts
    == [1]
}

test "a chain of moves fills a part that was left empty" {
  expect seat_offers([offer(9, [0, 2]), offer(8, [1, 0]), offer(7, [0, 1])], [1, 1, 1]) == [2, 0, 1]
}

test "a part keeps a section that it can't do without" {
  expect seat_offers([offer(9, [0, 1]), offer(2, [0])], [8, 3]) == [0, 0]
}

// Tries every way to give each of the parts below `parts` a section of its own.
fn can_cover(offers: [Offer], parts: Int, used: [Int]) -> Bool {
  if parts == 0 { return true }
  for at, offer in offers {
    if used.has(at) or not offer.parts.has(parts - 1) { continue }
    if can_cover(offers, parts - 1, used + [at]) { return true }
  }

  false
}

test "every part gets a section if there's any way, and sections keep to their choices" (
  seed: u64,
) {
  var rng = random.new(seed), offers = List<Offer>()
  parts: List<Size> = [0, 1, 2, 3, 4]
  for _ in 0..rng.between(4, 7) {
    offers.push(offer(rng.between(1, 9), rng.sample(parts, rng.between(1, 3))))
  }

  part_of = seat_offers(offers, [1, 1, 1, 1, 1])
  expect parts.all(part => part_of.has(part)) == can_cover(offers, 5, [])

  needs = parts.map(part => Singers(1 + 2 * part))
  for at, part in seat_offers(offers, needs) { expect offers[at].parts.has(part) }
}

fn meets_needs(offers: [Offer], part_of: [Size], needs: [Singers]) -> Bool {
  var voices = List.filled(needs.size, 0)
  for at, part in part_of { voices[part] += offers[at].singers }
  every part, least in needs { voices[part] >= least }
}

fn finds_a_way(offers: [Offer], needs: [Singers]) -> Bool {
  meets_needs(offers, seat_offers(offers, needs), needs)
}

// Tries every way to seat the sections that come after those in `part_of`.
fn has_a_way(offers: [Offer], needs: [Singers], part_of: [Size]) -> Bool {
  next = offers.get(part_of.size) else return meets_needs(offers, part_of, needs)
  next.parts.any(part => has_a_way(offers, needs, part_of + [part]))
}

test "with sections of one size, any needs are met if there's a way" (seed: u64) {
  var rng = random.new(seed), offers = List<Offer>(), needs = List<Singers>()
  (parts, singers) = (List.filled_by(rng.between(2, 4), part => Size(part)), rng.between(1, 5))
  for _ in 0..rng.between(4, 8) {
    offers.push(offer(singers, rng.sample(parts, rng.between(1, 2))))
  }

  for _ in parts { needs.push(rng.between(1, 3 * singers)) }
  expect finds_a_way(offers, needs) == has_a_way(offers, needs, [])
}

test "several small sections can make up for a large one that's needed elsewhere" {
  // The two large sections start on the second part, and nobody as large can replace them there.
  offers = List.filled(2, offer(10, [0, 1]))
    + List.filled(40, offer(2, [1, 2]))
    + List.filled(300, offer(1, [2, 3]))
  expect finds_a_way(offers, [1, 30, 200, 1])
}

test "with sections of any sizes, needs are met if some way leaves a section to spare" (seed: u64) {
  var rng = random.new(seed), offers = List<Offer>()
  parts = List.filled_by(rng.between(2, 5), part => Size(part))
  var voices = List.filled(parts.size, 0)

  // Sections come in groups along a chain of parts, the large at one end and the small at the
  // other, since that's what the first seating does worst on. The way to seat them is drawn with
  // them.
  for part in parts {
    singers = if rng.chance(0.8) { max(12 >> (2 * part), 1) } else { rng.between(1, 12) }
    for _ in 0..(24 + rng.below(40 * part + 1)) / singers {
      other = if rng.chance(0.98) { min(part + 1, parts.size - 1) } else { rng.below(parts.size) }
      offers.push(offer(singers, if other == part { [part] } else { [part, other] }))
      voices[part] += singers
    }
  }

  largest = offers.map(one => Int(one.singers)).max() else 0
  needs = voices.map(total => Singers(total - largest + 1))
  expect finds_a_way(offers, needs)
  expect finds_a_way(offers, needs.map(most => if most % 3 == 0 { Singers(1) } else { most }))
}
