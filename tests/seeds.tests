// Pins the reports that some seeds give, since a user's test may rely on them.

import keyspread { Options, Width }
import ./hashes { mix_int, sound }
import ./helpers { fields_of, report_on }

fn careless_hash(style: Int, key: [Int]) -> u64 {
  match style {
    0 => sound(key) % 3
    1 => sound([31 *% key[0] +% key[1], key[2]])
    2 => mix_int(key[0] *% key[1] +% key[2])
    else => sound(key.map(value => value.clamp(-5, 5)))
  }
}

// Sums up the texts of many reports, and the pairs that their patterns and bits were tried on.
fn digest(style: Int) -> u64 {
  widths = [(1, true), (1, false), (4, true), (9, false), (63, false), (64, true)].map(
    ((bits, is_signed)) => Width { bits, is_signed }
  )
  var seen = ""
  for at, first in widths {
    for second in widths {
      options = Options { keys_per_family: 200, trials: 24, seed: u64(at) }
      fields = fields_of([first, second, widths[2]])
      report = report_on(fields, key => careless_hash(style, key), options)
      seen.add(report.text())
      for one in report.patterns { seen.add("{one.pairs} {one.example?.first.key else []}") }
      for input in report.mixing { seen.add("{input.flips}") }
    }
  }

  sound(seen.bytes.map(byte => Int(byte)))
}

test digest {
  0 => 16030756454831357938
  1 => 6898335773746053204
  2 => 2373827772192729587
  3 => 2271146388875465908
}
