import random

// A section's size, and the parts that it can take.
data Offer { singers: Singers, parts: List<Size> }

fn offer(singers: Singers, parts: [Size]) -> Offer { Offer { singers, parts: copy parts } }

fn seat_offers(offers: [Offer], needs: [Singers]) -> List<Size> {
  var candidates = List<Candidate>(), choices = List<Choice>()
  for section, offer in offers {
    first = choices.size
    for part in offer.parts { choices.push(Choice { part, strain: 0 }) }
    candidates.push(Candidate { section, singers: offer.singers, first, end: choices.size })
  }

  seat(candidates, choices, needs)
}

test "sections that have a choice even out the parts" {
  offers = [offer(5, [0, 1]), offer(20, [0, 1]), offer(10, [0]), offer(6, [0, 1])]
  expect seat_offers(offers, [1, 1]) == [0, 1, 0, 0]
}

test "between equally thin parts, a section takes the easier" {
  choices = [Choice { part: 0, strain: 9 }, Choice { part: 1, strain: 8 }]
  expect seat([Candidate { section: 0, singers: 4, first: 0, end: 2 }], choices, [5, 5]) == [1]
}

test "a chain of moves fills a part that was left empty" {
  expect seat_offers([offer(9, [0, 2]), offer(8, [1, 0]), offer(7, [0, 1])], [1, 1, 1]) == [2, 0, 1]
}

test "a part keeps a section that it can't do without" {
  expect seat_offers([offer(9, [0, 1]), offer(2, [0])], [8, 3]) == [0, 0]
}

// Tries every way to give each of the parts below `parts` a section of its own.
fn can_cover(offers: [Offer], parts: Int, used: [Int]) -> Bool {
  if parts == 0 { return true }
  for at, offer in offers {
    if used.has(at) or not offer.parts.has(parts - 1) { continue }
    if can_cover(offers, parts - 1, used + [at]) { return true }
  }

  false
}

test "every part gets a section if there's any way, and sections keep to their choices" (
  seed: u64,
) {
  var rng = random.new(seed), offers = List<Offer>()
  parts: List<Size> = [0, 1, 2, 3, 4]
  for _ in 0..rng.between(4, 7) {
    offers.push(offer(rng.between(1, 9), rng.sample(parts, rng.between(1, 3))))
  }

  part_of = seat_offers(offers, [1, 1, 1, 1, 1])
  expect parts.all(part => part_of.has(part)) == can_cover(offers, 5, [])

  needs = parts.map(part => Singers(1 + 2 * part))
  for at, part in seat_offers(offers, needs) { expect offers[at].parts.has(part) }
}
