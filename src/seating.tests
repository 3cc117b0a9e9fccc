import random { Rng }

// A section's size, and the parts that it can take.
data Offer { singers: Singers, parts: List<Size> }

fn offer(singers: Singers, parts: [Size]) -> Offer { Offer { singers, parts: copy parts } }

fn seats_for(offers: [Offer], needs: [Singers]) -> Seats {
  var candidates = List<Candidate>(), choices = List<Choice>()
  for section, offer in offers {
    first = choices.size
    for part in offer.parts { choices.push(Choice { part, strain: 0 }) }
    candidates.push(Candidate { section, singers: offer.singers, first, end: choices.size })
  }

  seat(candidates, choices, needs)
}

fn seat_offers(offers: [Offer], needs: [Singers]) -> List<Size> { seats_for(offers, needs).parts }

test "sections that have a choice even out the parts" {
  offers = [offer(5, [0, 1]), offer(20, [0, 1]), offer(10, [0]), offer(6, [0, 1])]
  expect seat_offers(offers, [1, 1]) == [0, 1, 0, 0]
}

test "between equally thin parts, a section takes the easier" {
  choices = [Choice { part: 0, strain: 9 }, Choice { part: 1, strain: 8 }]
  expect seat([Candidate { section: 0, singers: 4, first: 0, end: 2 }], choices, [5, 5]).parts
    == [1]
}

test "a chain of moves fills a part that was left empty" {
  expect seat_offers([offer(9, [0, 2]), offer(8, [1, 0]), offer(7, [0, 1])], [1, 1, 1]) == [2, 0, 1]
}

test "a part keeps a section that it can't do without" {
  expect seat_offers([offer(9, [0, 1]), offer(2, [0])], [8, 3]) == [0, 0]
}

// Tries every way to give each of the parts below `parts` a section of its own.
fn can_cover(offers: [Offer], parts: Int, used: [Int]) -> Bool {
  if parts == 0 { return true }
  for at, offer in offers {
    if used.has(at) or not offer.parts.has(parts - 1) { continue }
    if can_cover(offers, parts - 1, used + [at]) { return true }
  }

  false
}

test "every part gets a section if there's any way, and sections keep to their choices" (
  seed: u64,
) {
  var rng = random.new(seed), offers = List<Offer>()
  parts: List<Size> = [0, 1, 2, 3, 4]
  for _ in 0..rng.between(4, 7) {
    offers.push(offer(rng.between(1, 9), rng.sample(parts, rng.between(1, 3))))
  }

  part_of = seat_offers(offers, [1, 1, 1, 1, 1])
  expect parts.all(part => part_of.has(part)) == can_cover(offers, 5, [])

  needs = parts.map(part => Singers(1 + 2 * part))
  for at, part in seat_offers(offers, needs) { expect offers[at].parts.has(part) }
}

fn meets_needs(offers: [Offer], part_of: [Size], needs: [Singers]) -> Bool {
  var voices = List.filled(needs.size, 0)
  for at, part in part_of { voices[part] += offers[at].singers }
  every part, least in needs { voices[part] >= least }
}

fn finds_a_way(offers: [Offer], needs: [Singers]) -> Bool {
  meets_needs(offers, seat_offers(offers, needs), needs)
}

// Tries every way to seat the sections that come after those in `part_of`.
fn has_a_way(offers: [Offer], needs: [Singers], part_of: [Size]) -> Bool {
  next = offers.get(part_of.size) else return meets_needs(offers, part_of, needs)
  next.parts.any(part => has_a_way(offers, needs, part_of + [part]))
}

test "with sections of one size, any needs are met if there's a way" (seed: u64) {
  var rng = random.new(seed), offers = List<Offer>(), needs = List<Singers>()
  (parts, singers) = (List.filled_by(rng.between(2, 4), part => Size(part)), rng.between(1, 5))
  for _ in 0..rng.between(4, 8) {
    offers.push(offer(singers, rng.sample(parts, rng.between(1, 2))))
  }

  for _ in parts { needs.push(rng.between(1, 3 * singers)) }
  expect finds_a_way(offers, needs) == has_a_way(offers, needs, [])
}

test "several small sections can make up for a large one that's needed elsewhere" {
  // The two large sections start on the second part, and nobody as large can replace them there.
  offers = List.filled(2, offer(10, [0, 1]))
    + List.filled(40, offer(2, [1, 2]))
    + List.filled(300, offer(1, [2, 3]))
  expect finds_a_way(offers, [1, 30, 200, 1])
}

test "with sections of any sizes, needs are met if some way leaves a section to spare" (seed: u64) {
  var rng = random.new(seed), offers = List<Offer>()
  parts = List.filled_by(rng.between(2, 5), part => Size(part))
  var voices = List.filled(parts.size, 0)

  // Sections come in groups along a chain of parts, the large at one end and the small at the
  // other, since that's what the first seating does worst on. The way to seat them is drawn with
  // them.
  for part in parts {
    singers = if rng.chance(0.8) { max(12 >> (2 * part), 1) } else { rng.between(1, 12) }
    for _ in 0..(24 + rng.below(40 * part + 1)) / singers {
      other = if rng.chance(0.98) { min(part + 1, parts.size - 1) } else { rng.below(parts.size) }
      offers.push(offer(singers, if other == part { [part] } else { [part, other] }))
      voices[part] += singers
    }
  }

  largest = offers.map(one => Int(one.singers)).max() else 0
  needs = voices.map(total => Singers(total - largest + 1))
  expect finds_a_way(offers, needs)
  expect finds_a_way(offers, needs.map(most => if most % 3 == 0 { Singers(1) } else { most }))
}

// Parts that compete for the same sections.
data Group { offers: List<Offer>, needs: List<Singers> }

// Makes one song of the groups, which share no section. Their parts are mixed together.
fn mix(groups: [Group], edit rng: Rng) -> Group {
  var places = List.filled_by(groups.sum(group => group.needs.size), part => Size(part))
  rng.shuffle(edit places)
  var song = Group { offers: [], needs: List.filled(places.size, Singers(1)) }, first = 0
  for group in groups {
    for part, least in group.needs { song.needs[places[first + part]] = least }
    for one in group.offers {
      song.offers.push(offer(one.singers, one.parts.map(part => places[first + part])))
    }

    first += group.needs.size
  }

  rng.shuffle(edit song.offers)
  song
}

// The needs take every voice of one way to seat the sections, or sometimes a voice moves.
fn any_tight_group(edit rng: Rng) -> Group {
  parts = List.filled_by(rng.between(2, 3), part => Size(part))
  var offers = List<Offer>(), voices = List.filled(parts.size, 0)
  for at in 0..rng.between(4, 6) {
    one = offer(rng.between(3, 40), rng.sample(parts, rng.between(2, parts.size)))
    voices[one.parts[at % 2]] += one.singers
    offers.push(one)
  }

  if rng.chance(0.15) { (voices[0], voices[1]) = (voices[0] + 1, voices[1] - 1) }
  Group { offers, needs: voices.map(total => Singers(max(total, 1))) }
}

test "a song's needs are met just when each group of its parts has a way" (seed: u64) {
  var rng = random.new(seed), groups = List<Group>()
  for _ in 0..rng.between(2, 5) { groups.push(any_tight_group(edit rng)) }
  song = mix(groups, edit rng)
  seats = seats_for(song.offers, song.needs)
  expect meets_needs(song.offers, seats.parts, song.needs)
    == groups.all(group => has_a_way(group.offers, group.needs, []))
  expect not seats.is_in_doubt
}

// How a group of parts fares by itself.
type Fate = met_at_once | met_by_search | ruled_out | given_up

fn group_with(fate: Fate) -> Group {
  three = [offer(30, [0, 1]), offer(20, [0, 1]), offer(20, [0, 1])]
  match fate {
    :met_at_once => Group { offers: three, needs: [1, 1] }
    :met_by_search => Group { offers: three, needs: [35, 25] }
    :ruled_out => Group { offers: three, needs: [35, 35] }
    :given_up => {
      // Every part needs an odd number and has none to spare, but just one section's size is odd.
      sizes = List.filled_by(100, at => 4 + 2 * (at % 19)) + [1]
      Group {
        offers: sizes.map(singers => offer(singers, [0, 1, 2, 3, 4])),
        needs: [401, 401, 401, 401, sizes.sum() - 1604],
      }
    }
  }
}

test "a song is in doubt just when one group is and none is ruled out, in either order" {
  set_time_limit(120s)
  fates = [each(Fate.all), each(Fate.all)]
  (first, second) = (group_with(fates[0]), group_with(fates[1]))
  offers = first.offers + second.offers.map(
    one => offer(one.singers, one.parts.map(part => Size(first.needs.size + part)))
  )
  needs = first.needs + second.needs
  seats = seats_for(offers, needs)
  expect meets_needs(offers, seats.parts, needs)
    == fates.all(fate => fate is :met_at_once | :met_by_search)
  expect seats.is_in_doubt == (fates.has(:given_up) and not fates.has(:ruled_out))
}
