# Notes

## Open questions
- Should a multiplier be named if every pair that follows it has a shared key? Rule 9 would say so, but such pairs can blame the wrong one: if y is 0 to 100 and the builder clamps it to 99, they make `99 * x + y` look like `100 * x + y`. So for now it isn't named, and just the families show its collisions. Two fields' order is still reported from such pairs, to keep rule 6.

## Rules that must always hold
1. Keys that are equal count as one key, and no key goes uncounted.
2. When I'm shown a collision, its two keys are unequal, and my hash really gives them the same hash or the same bucket.
3. A table's bucket counts add up to the number of distinct keys.
4. A family with too few keys gets no grade, and every other family gets one.
5. A hash that does as well as random placement isn't blamed for bad luck, however many multipliers are tried.
6. If my hash ignores a field, or the order of two fields, I'm told so.
7. My key builder is only given values that fit the fields I described, so never one outside its field's range.
8. A bit isn't called ignored if flipping it in the resting key changes my hash, and nor is its field. That key has each field's value nearest 0.
9. If my hash combines two fields as `k * a + b`, with k from 2 to 1,024 or -2 to -1,024, and enough of my keys collide by it to rule out luck, I'm told so and the grade is poor. That holds even if the two fields only count in one of up to 32 kinds of key.
10. If I'm told that every key was tried, each one was, and the count of keys that repeat a hash is exact.
11. My listed keys get the figures and the grade that I'd get by examining the same keys on their own.
12. Listing keys leaves every other family, pattern, bit and finding as it was.
13. A hash bit is never called stuck if it differs between two generated keys of the families.

## Other rules
- By default, a family needs 64 distinct keys for a grade.
- By default, all three ways to pick a bucket are tried, so a hash can be marked down for a way that its table doesn't use.
- A slow table is a finding only when luck is ruled out. The estimate for linear probing is cautious for a small table that's half full or more: 64 keys in 128 buckets need 8.3 times the probes, and the family's two larger tables need 2.7 and 1.8.
- A count or a probe length is only a finding if it's at least 1.5 times random placement's. A bit is only biased if it flips in at most 40% of the pairs, or at least 60%.
- A hash that's more even than random isn't marked down for that.
- A family's tables are the smallest power of two that it fills to at most three quarters, and the next two. Prime tables have the next prime up.
- A narrow hash is compared with random placement in the whole table. If it has too few bits to reach all of the buckets, it crowds that table, however random it is.
- A family with no grade is still measured, but has no findings. Patterns and bits don't depend on `min_keys`, so a tiny key type can still be graded poor.
- A family has at most one finding for equal hashes, and one for its worst table. So equal hashes that also crowd a table are two findings. The text shows those of the listed keys and of the three slowest other families, and counts the rest.
- A counter or a stride goes outward from the resting value, below before above, until both ends have run out. A stride is left out if it was already given, is greater than a width's largest value, or reaches no second value of a range.
- Sparse bits include a key that's two flips from the resting key even if each flip alone is out of range.
- Repeated fields count outward from the value nearest 0 that they all hold. If no two fields share a value, the swapped and repeated families are listed with no keys.
- Two widths are only negated if both are signed. A range and another field are negated if both hold 0, and either holds -1 and 1.
- A field or a bit that the key builder drops isn't the hash's fault. The text lists it as not judged, as it does a bit with fewer than 43 independent pairs, unless that bit only counts in small keys.
- A bit is only said never to change the key if no flip of it did, in its trials or in the 257 small keys, which start with the resting key. Otherwise, if its trials gave no pairs to judge, it's listed as giving too few keys.
- A key is shared if several combinations of values build it. If every key is tried, and at most a tenth of the combinations build shared keys, each pair with a shared key is left out in judging patterns, multipliers and bits. Past that limit, with a sample, or with only widths, no pair is left out, so an ignored field or a multiplier can be missed, despite rules 6 and 9.
- Families still count shared keys, and a flip of the resting key still counts for rule 8. If two fields have too few other swapped pairs to rule out luck, and none that breaks the pattern, their shared keys can still show that their order is ignored.
- Pairs that repeat the same two unequal hashes are one trial of a bit's bias. So a hash with fewer than about a hundred values may leave bits not judged, even weak ones. It can still have ignored or stuck bits, though the fewer its values, the more bits must be stuck to rule out luck.
- A hash bit is stuck if no flip changed it, and it's the same in every key of every family but the listed keys, graded or not. A bit that isn't stuck is judged like any other, so one that only changes without a single flip is weak, and makes the input bits weak too.
- Two fields are only swapped or repeated with values that both hold, so with a narrow field, "always" may be said of very few pairs. Sums, differences and negations use all of each field.
- Before a pattern is said to always collide, or a field to be ignored, 1,024 more pairs are tried, with the fields cut to every width, and for one pair of each width, with the other fields at rest. A field that's cut to n bits keeps its counter's first 2^n values. The first pair that doesn't collide is counted as one more pair, so the pattern only sometimes collides.
- Before a bit or its field is called ignored, the bit is flipped in 257 small keys: the resting key, and four for each width that the fields can be cut to. Where the flip would leave the range, a nearby value that can flip is used. The first pair whose hashes differ is counted as one more pair. A bit that only counts there is weak, however few its pairs, and doesn't make hash bits weak or stuck.
- An ignored field has one finding of its own, and none for its bits or its patterns with other fields. Of the patterns in the same two fields, only those that collide most often are findings.
- Two fields have at most one multiplier named. Of those that fit equally well, it's the k nearest 0, then the positive k, then the one with the earlier field as a. One that has failed in any pair is only named if none always collides. None is named if their sum or difference always collides, or if the hash ignores either field or the key builder drops it.
- Each multiplier is first tried on 16 pairs, or `trials` if that's fewer. Those start from keys in which both of its fields count, so that moving either to its least or greatest value changes the key. Up to 1,024 rows are drawn to find them, and with fewer `trials` than that, up to 1,024 pairs are drawn to measure a multiplier on unequal keys. If none always collides, one is only measured if it stands out from the others in how often the changes to a and b cancel out. So a hash that just saturates, or has few values, isn't given a multiplier.
- A multiplier's chance of colliding by luck is multiplied by how many its two fields are wide enough for, which is up to 4,092. So it can need more pairs than another pattern: one is enough for 42 bits, and two for 21.
- A narrow hash of a key with very few values may collide by luck, so rule 6 needs enough pairs to rule that out. One pair is enough for 30 bits, and two for 15.
- The whole key space's limit counts combinations of values, even if some build equal keys. The report counts distinct keys. A sample is called a sample even if it happens to reach every key.
- Listed keys are the last family, if any row is listed. No limit cuts them short, and they count toward the report's grade. Examining keys on their own ignores the listed rows, even those that wouldn't fit.
- A listed row is refused if it has too few or too many values, or a value outside its field's width or range. That refuses the whole call. The fields are checked first, and then the rows, before any key is built. The failure names the first such row, counting from 0.
- An empty list of fields is refused, and so are two fields with the same name. A range whose least value is above its greatest is refused as the field is made.
