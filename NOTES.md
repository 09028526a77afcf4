# Notes

## Open questions
- SPEC.md doesn't say how many keys are too few for a grade. Here it's fewer than 64 distinct keys, and the caller can change that.
- SPEC.md doesn't say how the user's table picks a bucket. Three common ways are tried, so a hash can be marked down for a way that its table doesn't use, unless the caller names the right one.

## Rules that must always hold
1. Keys that are equal count as one key, and no key goes uncounted.
2. When I'm shown a collision, its two keys are unequal, and my hash really gives them the same hash or the same bucket.
3. A table's bucket counts add up to the number of distinct keys.
4. A family with too few keys gets no grade, and every other family gets one.
5. A hash that does as well as random placement isn't blamed for bad luck.
6. If my hash ignores a field, or the order of two fields, I'm told so.
7. My key builder is only given values that fit the fields I described.
