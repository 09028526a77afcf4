// Checks what's said of a key that has several kinds, of which just one holds x and y.

import keyspread { Field, Options, Report, Width }
import ./hashes { hash_of_total, mix, mix_int, sound }
import ./helpers { Factor, named, xy }

type Event = click(Int, Int) | other(Int)

fn event_report(
  kinds: Int,
  click_kind: Int,
  hash_click: pure fn(Int, Int) -> u64,
  options: Options = Options {},
) -> Report<Event> {
  keyspread.examine(
    [Field.between("kind", 0, kinds - 1)].list() + xy,
    values => if values[0] == click_kind {
      Event.click(values[1], values[2])
    } else {
      Event.other(values[0])
    },
    event => match event {
      :click(x, y) => hash_click(x, y)
      :other(kind) => mix_int(kind)
    },
    options,
  )
}

fn careless_click(x: Int, y: Int) -> u64 { mix(mix_int(31 * x + y)) }

test "a multiplier is named whichever of eight kinds holds its fields" {
  report = event_report(8, each(0..8), careless_click)
  expect report.grade() == :poor and named(report) == ["Always 31 * x + y"]
}

test "a multiplier in the last of 32 kinds is named, whatever the seed" {
  // The families have no part in this, and would take most of the time.
  options = Options { keys_per_family: 1, key_space_limit: 1, seed: u64(each(0..100)) }
  report = event_report(32, 31, careless_click, options)
  expect report.grade() == :poor and named(report) == ["Always 31 * x + y"]
}

test "a sound hash of 32 kinds is good" {
  report = event_report(32, 31, (x, y) => mix(mix(mix(31) ^ u64.wrap(x)) ^ u64.wrap(y)))
  expect report.grade() == :good
}

type Kinds = Int where 1 <= it <= 32
type Trials = Int where 1 <= it <= 32

test "a multiplier that's named for a plain key is named in any one of up to 32 kinds" (
  kinds: Kinds,
  first_kind: i16,
  pick: u8,
  x_width: Width,
  y_width: Width,
  factor: Factor,
  is_negative: Bool,
  trials: Trials,
  seed: u64,
) {
  // The other kinds leave out x and y, either from the key or just from its hash.
  is_in_every_key = each(false, true)
  k = if is_negative { -factor } else { factor }
  click_kind = first_kind + Int(pick) % kinds
  fields = [
    Field.between("kind", first_kind, first_kind + kinds - 1),
    Field { name: "x", width: x_width },
    Field { name: "y", width: y_width },
  ].sorted_by(field => sound([field.name[0]], seed))
  positions = ["kind", "x", "y"].map(name => {
    fields.find_where(field => field.name == name) else panic("it's one of the fields")
  })

  report = keyspread.examine(
    fields,
    values => {
      key = positions.map(at => values[at])
      if key[0] == click_kind or is_in_every_key { key } else { key[..1].list() }
    },
    key => if key[0] == click_kind { hash_of_total(k, key[1], key[2]) } else { sound(key[..1]) },
    Options { keys_per_family: 1, key_space_limit: 1, trials, seed },
  )

  if factor < i128(1) << y_width.bits {
    expect report.grade() == :poor and named(report) == ["Always {k} * x + y"]
  } else {
    expect named(report).is_empty()
  }
}
