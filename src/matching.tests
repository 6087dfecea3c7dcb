fn tags(scraps: [Size]) -> List<Label> { scraps.map(scrap => Label { fossil: 0, scrap }) }

expect share_out([]) == tags([])
expect share_out([tags([])]) is none
expect share_out([tags([0]), tags([0])]) is none

test "dishes move over to make room for a later one" {
  expect share_out([tags([0, 1]), tags([1, 2]), tags([0])]) == tags([1, 2, 0])
}

test "a shortage is found without trying every way to serve the other dishes" {
  plenty = List.filled_by(60, dish => tags([2 * dish + 1, 2 * dish + 2]))
  expect share_out(plenty + [tags([0]), tags([0])]) is none
}

fn can_share(wants: [List<Label>], taken: [Label]) -> Bool {
  first = wants.first() else return true
  first.any(tag => not taken.has(tag) and can_share(wants[1..], taken + [tag]))
}

type Scrap = Int where 0 <= it <= 5

test "tags are shared out just when trying every way finds one" (dishes: List<List<Scrap>>) {
  wants = dishes.map(scraps => tags(Set.of(scraps).keys().map(scrap => Size(scrap))))
  picks = share_out(wants)
  expect (picks is not none) == can_share(wants, [])
  if picks is some(found) {
    expect Set.of(found).size == wants.size
    for at, pick in found { expect wants[at].has(pick) }
  }
}
