// Checks what's said of a key that has several kinds, of which just one holds x and y.

import keyspread { Field, Options, Report }
import ./hashes { mix, mix_int, xy }
import ./multipliers { named }

type Event = click(Int, Int) | other(Int)

fn event_report(
  kinds: Int,
  click_kind: Int,
  hash_click: pure fn(Int, Int) -> u64,
  options: Options = Options {},
) -> Report<Event> {
  keyspread.examine(
    [Field.between("kind", 0, kinds - 1)].list() + xy,
    values => if values[0] == click_kind {
      Event.click(values[1], values[2])
    } else {
      Event.other(values[0])
    },
    event => match event {
      :click(x, y) => hash_click(x, y)
      :other(kind) => mix_int(kind)
    },
    options,
  )
}

fn careless_click(x: Int, y: Int) -> u64 { mix(mix_int(31 * x + y)) }

test "a multiplier is named whichever of eight kinds holds its fields" {
  report = event_report(8, each(0..8), careless_click)
  expect report.grade() == :poor and named(report) == ["Always 31 * x + y"]
}

test "a multiplier in the last of 32 kinds is named, whatever the seed" {
  // The families have no part in this, and would take most of the time.
  options = Options { keys_per_family: 1, key_space_limit: 1, seed: u64(each(0..100)) }
  report = event_report(32, 31, careless_click, options)
  expect report.grade() == :poor and named(report) == ["Always 31 * x + y"]
}

test "a sound hash of 32 kinds is good" {
  report = event_report(32, 31, (x, y) => mix(mix(mix(31) ^ u64.wrap(x)) ^ u64.wrap(y)))
  expect report.grade() == :good
}
