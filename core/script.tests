import ./fields { exact, summarize }

fn script_of(steps: [(Str, Bool)]) -> Script {
  Script.new(steps.map(((key, is_repeatable)) => {
    Step { request: summarize(exact(key), []), is_repeatable }
  }))
}

test "each conversation moves through its own steps" {
  var script = script_of([("ann", false), ("bo", false), ("ann", false)])
  expect script.next_in(exact("bo")) == 1 and script.next_in(exact("cy")) is none

  script.mark_used(1)
  expect script.next_in(exact("bo")) is none and script.next_in(exact("ann")) == 0

  script.mark_used(0)
  expect script.next_in(exact("ann")) == 2
  expect script.is_used(0) and script.is_used(1) and not script.is_used(2)
}

test "a step can be repeated from its first use until its conversation moves on" {
  var script = script_of([("ann", true), ("ann", false)])
  expect script.repeat_in(exact("ann")) is none

  script.mark_used(0)
  expect script.repeat_in(exact("ann")) == 0 and script.next_in(exact("ann")) == 1

  script.mark_used(1)
  expect script.repeat_in(exact("ann")) is none
}
