import json

// They all have to be ours.
pub fn ids_of(blockers: [Blocker]) -> List<Int> {
  blockers.map(blocker => {
    :ours(id, _) = blocker.whose else panic("it's one of ours")
    id
  })
}

test "either kind of blocker is one flat object, which reads back" {
  text = each(
    `[{"id":1,"callsign":"W1AA","channel":2,"output_khz":29640,"distance_km":11.1}]`,
    `[{"club":"north","callsign":"VE2AA","output_khz":29660,"distance_km":0.0}]`,
    `[{"club":"north","callsign":"VE2AA","output_khz":29660}]`,
  )
  expect json.encode(json.decode<List<Blocker>>(text)) == text
}
