import ./keys { HashBits }
import ./shapes { Indexing }

pub type Count = Size where it >= 1
pub type Stride = Int where it >= 1
pub type Indexings = List<Indexing> where not it.is_empty()

pub data Options {
  // How many bits the hash returns.
  hash_bits: HashBits = 64,
  // The ways of picking a bucket to try. If you know which your table uses, give just that one.
  indexings: Indexings = [:low_bits, :high_bits, :prime_modulo],
  // A family with fewer distinct keys than this gets no grade.
  min_keys: Count = 64,
}
