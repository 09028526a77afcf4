import ./keys { HashBits }
import ./shapes { Indexing }

pub type Count = Size where it >= 1
pub type Stride = Int where it >= 1
pub type Indexings = List<Indexing> where not it.is_empty()

pub data Options {
  // How many bits the hash returns.
  hash_bits: HashBits = 64,
  // The ways of picking a bucket to try. If you know which your table uses, give just that one.
  indexings: Indexings = [:low_bits, :high_bits, :prime_modulo],
  // A family with fewer distinct keys than this gets no grade.
  min_keys: Count = 64,
  // How many keys to build for a family. The default fills 4,096 buckets to three quarters.
  keys_per_family: Count = 3072,
  // How many pairs of keys to build for each pattern, and for each bit of each field.
  trials: Count = 1024,
  // The defaults stand for aligned addresses, round numbers, and ids packed into a word's high
  // bits.
  strides: List<Stride> = [8, 1000, 4096, 1 << 20, 1 << 32, 1 << 48],
  // The same seed gives the same keys, and so the same report.
  seed: u64 = 0,
  // If a key has a range, every combination of its fields' values is tried, or if there are more
  // than this, a sample of this many.
  key_space_limit: Count = 65_536,
  // The values of your real keys, which `examine` reports as one more family. Each row has a value
  // for each field, in the fields' order.
  listed_rows: List<List<Int>> = [],
}
