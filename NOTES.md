# Notes

## Rules that must always hold
1. Keys that are equal count as one key, and no key goes uncounted.
2. When I'm shown a collision, its two keys are unequal, and my hash really gives them the same hash or the same bucket.
3. A table's bucket counts add up to the number of distinct keys.
4. A family with too few keys gets no grade, and every other family gets one.
5. A hash that does as well as random placement isn't blamed for bad luck, however many multipliers are tried.
6. If my hash ignores a field, or the order of two fields, I'm told so. For its limits, see "Luck" and "Shared keys" below, and "Limits" in README.md.
7. My key builder is only given values that fit the fields I described, so never one outside its field's range.
8. A bit isn't called ignored if flipping it in the resting key changes my hash, and nor is its field. That key has each field's value nearest 0.
9. If my hash combines two fields as `k * a + b`, with k from 2 to 1,024 or -2 to -1,024, and enough of my keys collide by it to rule out luck, I'm told so and the grade is poor. That holds even if the two fields only count in one of up to 32 kinds of key. For its limits, see "Luck", "Shared keys" and "Multipliers" below, and "Limits" in README.md.
10. If I'm told that every key was tried, each one was, and the count of keys that repeat a hash is exact.
11. My listed keys get the figures and the grade that I'd get by examining the same keys on their own.
12. Listing keys leaves every other family, pattern, bit and finding as it was.
13. A hash bit is never called stuck if it differs between two generated keys of the families.

## Other rules
- **Thresholds.** A count or a probe length is only a finding if it's at least 1.5 times random placement's, so a hash that's more even than random isn't marked down. A bit is only biased if it flips in at most 40% of the pairs, or at least 60%.
- **Luck.** A finding needs an estimated chance below one in a billion. For a pattern, one pair is enough if the hash has 30 bits, and two if it has 15. A multiplier's chance is multiplied by how many its two fields are wide enough for, which is up to 4,092, so one pair is enough for 42 bits, and two for 21. The estimate is approximate for the bits of a hash that has few values, and for linear probing, where it's cautious for a small table that's half full or more: 64 keys in 128 buckets need 8.3 times the probes, and the family's two larger tables need 2.7 and 1.8.
- **Tables.** A family's tables are the smallest power of two that it fills to at most three quarters, and the next two. Prime tables have the next prime up. A key's bucket is its hash modulo the number of buckets, except that with `:high_bits` the buckets take equal slices of the hash's range.
- **A family's findings.** A family has at most one finding for equal hashes, and one for its worst table. The text shows those of the listed keys and of the three slowest other families, and counts the rest. A family with no grade is still measured, but has no findings. Patterns and bits don't depend on `min_keys`, so a tiny key type can still be graded poor.
- **Ranges.** One key may have both ranges and widths. A range of one value is a constant, and is never called ignored. A range has the bits of the narrowest width that holds it. A bit is only flipped between two values that are in range, and `report.mixing` leaves out one that can't be. If a field has several values but no such bit, as 7 to 8 does, it's in `report.unflippable_fields`, and the text says that its mixing wasn't judged.
- **Counters and strides** go outward from the resting value, below before above, until both ends have run out, while the other fields stay at rest. A stride is left out if it was already given, is greater than a width's largest value, or reaches no second value of a range.
- **Sparse bits** include a key that's two flips from the resting key even if each flip alone is out of range.
- **The whole key space.** Its limit counts combinations of values, even if some build equal keys, and the report counts distinct keys. A sample may repeat keys, and is called a sample even if it happens to reach every key.
- **Swapped and repeated fields** only get values that they all hold, so with a narrow field, "always" may be said of very few pairs. Repeated fields count outward from the one nearest 0. If no two fields have a value in common, both families are listed with no keys.
- **Sums, differences and negations** use all of each field. Two widths are only negated if both are signed. A range and another field are negated if both hold 0, and either holds -1 and 1.
- **Findings that echo another.** An ignored field has one finding of its own, and none for its bits or its patterns with other fields. Of the patterns in the same two fields, only those that collide most often are findings.
- **Small keys** are tried before "always" or "never" is said. A field that's cut to n bits keeps its counter's first 2^n values.
  - A pattern that seems to always collide, or a field that seems ignored, gets 1,024 more pairs, with the fields cut to every width. One pair of each width has the other fields at rest.
  - A bit that seems ignored or never to change the key, and each bit of a field that seems ignored, is flipped in 257 keys: the resting key, and four for each width. Where the flip would leave the range, a nearby value that can flip is used.
  - The first pair whose hashes differ is counted as one more pair. The pattern then only sometimes collides. The bit is then weak, however few its pairs, and doesn't make hash bits weak or stuck.
- **Bits that aren't judged.** Pairs that repeat the same two unequal hashes are one trial of a bit's bias. The text lists a bit with fewer than 43 trials as not judged, unless it's weak for only counting in small keys. It gives one reason: no flip changed the key, which isn't the hash's fault, or there were too few keys, or too few hashes. So a hash with fewer than about a hundred values may leave even weak bits not judged, though it can still have ignored or stuck ones.
- **Stuck bits.** A hash bit is stuck if no flip changed it, and it's the same in every key of every family but the listed keys, graded or not. The fewer values a hash has, the more bits must be stuck to rule out luck. A bit that isn't stuck is judged like any other, so one that only changes without a single flip is weak, and makes the input bits weak too.
- **Shared keys.** When they're set aside, as README.md says, each pair with one is left out in judging patterns, multipliers and bits. Otherwise no pair is left out, and that includes any key with only widths. Families still count shared keys, and a flip of the resting key still counts for rule 8. An ignored order that only shared keys show is still reported, if no other swapped pair breaks the pattern. A multiplier gets no such second try, since those pairs can blame the wrong k.
- **Multipliers.** Two fields have at most one named, and `report.patterns` only has it if it collides beyond luck. None is named if their sum or difference always collides, or if the hash ignores either field or the key builder drops it.
  - Each is first tried on 16 pairs, or `trials` if that's fewer. Those start from keys in which both fields count, so that moving either to its least or greatest value changes the key. Up to 1,024 rows are drawn to find them. With fewer `trials` than that, up to 1,024 pairs are drawn to measure a multiplier on unequal keys.
  - One that has failed in any pair is only named if none always collides, and one that failed in its first pairs has to stand out from the others in how often the changes to a and b cancel out. So a hash that just saturates, or has few values, isn't given a multiplier.
  - Of those that fit equally well, it's the k nearest 0, then the positive k, then the one with the earlier field as a.
- **Refusals.** A range whose least value is above its greatest is refused as the field is made. An empty list of fields is refused, and so are two fields with the same name. The listed rows are checked next, before any key is built, and one that doesn't fit refuses the whole call. The failure names the first row that has too few or too many values, or a value outside its field's width or range, counting from 0. Examining keys on their own ignores the listed rows, even those that wouldn't fit.
