import ./rules/helpers { dressed }
import ./rules/throw { Throw }

fn listed(straw: [Int], iron: [Int]) -> Text { covers(dressed(Throw {}, straw, iron).dressing) }

test "dressing is listed in runs" {
  expect listed([1, 2] + helpers.steps(5, 24), [3]) == "straw on 1–2, 5–24; iron on 3"
  expect listed([], [1, 23, 24]) == "iron on 1, 23–24"
  expect listed([2, 4], [1, 3]) == "straw on 2, 4; iron on 1, 3"
  expect listed(helpers.steps(1, 24), []) == "straw on 1–24"
  expect listed([], []) == ""
}
