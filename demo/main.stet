// Examines a homemade hash for a map of routes, and then a mended one.

import keyspread { Field }

data Route { origin: u32, destination: u32, is_express: Bool }

const route_fields: List<Field> = [
  Field.unsigned("origin", 32),
  Field.unsigned("destination", 32),
  Field.unsigned("is_express", 1),
]

fn build_route(values: [Int]) -> Route {
  Route { origin: u32(values[0]), destination: u32(values[1]), is_express: values[2] == 1 }
}

// SplitMix64's finalizer.
fn mix(value: u64) -> u64 {
  var state = value +% 0x9e37_79b9_7f4a_7c15
  state = (state ^ (state >> 30)) *% 0xbf58_476d_1ce4_e5b9
  state = (state ^ (state >> 27)) *% 0x94d0_49bb_1331_11eb
  state ^ (state >> 31)
}

// This looks well mixed. But it forgets a field, and XOR can't tell a route from the way back.
fn homemade_hash(route: Route) -> u64 { mix(route.origin) ^ mix(route.destination) }

fn mended_hash(route: Route) -> u64 {
  stops = (u64(route.origin) << 32) | route.destination
  mix(mix(stops) ^ u64(Int(route.is_express)))
}

fn main() {
  Console.print("== The homemade hash ==\n")
  Console.print(keyspread.examine(route_fields, build_route, homemade_hash).text())
  Console.print("\n== The mended hash ==\n")
  Console.print(keyspread.examine(route_fields, build_route, mended_hash).text())
}
