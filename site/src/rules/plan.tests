import ./example { example_plan }
import ./sketches { canal }

test "a water body takes its channels and their proposals with it" {
  var plan = example_plan()
  plan.remove_water(3)
  expect plan.plain.waters.keys() == [1, 2, 4, 5, 6, 7, 8, 9]
  expect plan.plain.channels.keys() == [1, 2, 5, 6, 7, 8, 9]
  expect plan.proposals.keys() == [2, 3, 4]
}

test "a channel has to join two different water bodies" {
  var plan = example_plan()
  plan.put_channel(20, canal(2, 2, 1))
  plan.put_channel(21, canal(2, 99, 1))
  expect plan == example_plan()
}

test "a plan reads back, unless it has been damaged" {
  text = json.encode(example_plan())
  expect json.try_decode<Plan>(text) == example_plan()
  expect json.try_decode<Plan>(text.replace(`"to":9`, `"to":99`)) is none
  expect json.try_decode<Plan>(text.replace(`"channel":8`, `"channel":88`)) is none
  expect json.try_decode<Plan>(text.replace(`"growing_weeks":8`, `"growing_weeks":0`)) is none
}

test "there's still an id to spare after a file has used the largest" {
  expect unused_id(Map.of([1, Int.max_value()], id => (id, true))) == 2
}

test "any ids leave one to spare" (ids: List<Int>) {
  expect not ids.has(unused_id(Map.of(ids, id => (id, true))))
}
