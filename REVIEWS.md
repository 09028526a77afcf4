# Reviews

## 2027-01-08, at fed51dd
Two bugs, both seen with a key builder that adjusts its values, as README.md advises for 31 February.
Below, `mix` is that of demo/main.stet, and the options are the defaults unless others are given.

### Bugs
Both use the README's date: the year is 1970 to 2069, the month 1 to 12 and the day 1 to 31. Given a
day past the month's end, a *clamping* builder returns the month's last day (31 April is 30 April), and
a *rolling* builder goes on into the next month (31 April is 1 May). Each makes the 36,525 real dates.

**1. A multiplier is graded fair, or isn't named at all, when the builder only makes real dates.**
- Input: `mix(2000 * year + 12 * month + day)`, with the rolling builder.
- Right answer: poor, with a finding that names `12 * month + day`, by rule 9 of NOTES.md. Every two
  dates of one year with the same `12 * month + day` collide, such as 13 January and 1 February, and
  20,225 of the 36,525 dates repeat a hash. A builder that keeps 31 February does get that answer.
- It gave: "Grade: fair, with 5 findings", all about families. No multiplier is named. Of the seeds 0
  to 99, 27 name none.
- With k from 2 to 30 in place of 12, both builders get fair for every k from 8 to 30. The rolling one
  isn't told of any k from 2 to 15, and the clamping one isn't told of 2 or 3.
- The README's own `mix(360 * year + 30 * month + day)` drops from poor to fair with either builder,
  for each of 100 seeds. With clamping it says "Sometimes collides: keys with the same 30 * month + day
  had the same hash in 340 of 613 pairs", though no two such keys of one year have different hashes.
- It isn't only dates. With signed 32-bit x and y, a builder that puts the lesser first (an undirected
  edge) and `mix(101 * lesser + greater)`, it gives fair, and "440 of 991 pairs".

**2. A field that the hash never reads isn't reported as ignored, with the same builders.**
- Input: `mix(31 * month + day)`, with the clamping builder.
- Right answer: one `:ignored_field("year")`, by rule 6 and SPEC.md, and by NOTES.md no findings for
  that field's bits or patterns. A builder that keeps 31 February does get that answer.
- It gave: poor, but with no `:ignored_field`. It says that bits 2-6 of year are ignored, that bits 0-1
  are only weak, and that keys that differ only in year *sometimes* collide (890 of 891 pairs).
- It also blames "keys with the same year + day". That finding's example is 30 April 2003 and 30 April
  2002, which don't have the same year + day.
- The rolling builder misses the field too, and both miss the month in `mix(31 * year + day)`.

### For the owner to decide
These follow README.md and NOTES.md, but could hurt a user. x and y are signed, of 32 bits.
- **Fewer than 64 listed keys can all collide in a good report.** With the rows (i, -1237 * i) for i
  from 0 to 62, `mix(1237 * x + y)` is "good, with 0 findings". Only the table's last line shows that
  62 of the 63 repeat a hash, so `expect report.grade() == :good` passes.
- **Listed keys can contradict a finding beside them.** Take an unsigned 16-bit port and 32-bit id, a
  hash that uses the id only for port 8080, and 4,000 rows on that port. The id is an "Ignored field",
  though the listed keys differ only in id and have 4,000 different hashes.
- **Larger multipliers pass.** With no rows, `mix(1000003 * x + y)` and `mix(101 * x + 103 * y)` are good.
- **A sound narrow hash is marked down, and for listed keys no option makes the tables smaller.** With
  20,000 rows, a sound 16-bit hash is fair, for crowding 131,101 buckets.
- **`keys_per_family` costs time and memory even when there are no more keys.** For the date's 37,200
  keys, 10 million takes 1.3 s and 0.8 GB, and 100 million takes 12 s and 7.7 GB, for the same text.
  So a huge value can't stand for "all of them".
- **Case 1 of the ticket still gets two findings,** where it asks for one. NOTES.md has that question.

### Tried, with nothing wrong
- Cases 4 and 5 of the ticket, and one row listed 20,000 times.
- 5,000 random keys of up to four fields, with ranges at both ends of Int, under eleven hashes of 1 to
  64 bits. Listing rows changed no other finding and hid none in the text. The listed keys' collisions,
  fullest buckets and both probe lengths matched inserting them one by one.
- 20,000 reports on sound hashes of 16 to 64 bits, with random fields, seeds and small sizes, and
  builders that sort or divide their values. All were good.
- Thousands of random multipliers, in mixed and unmixed hashes of 16, 32 and 64 bits, with a builder
  that keeps its values. Each was named, or one nearer 0 that fits as well.
- A million listed rows under six hashes, constant ones among them, took under a second each. Twenty
  fields joined by AND, OR, XOR, product, maximum and others took under two seconds each.

## 2027-01-08, a second review, at 8e81226
Three more bugs, in the same code. `mix` and the options are as above.

### Bugs
**1. `31 * x + y` is graded good when x and y belong to one case of a variant.**
- Input: the key is `type Event = click(Int, Int) | other(Int)`. The fields are a kind from 0 to 7, and
  signed 32-bit x and y. The builder gives `click(x, y)` for kind 3, and otherwise `other(kind)`. The
  hash is `mix(mix(31 * x + y))` for a click, and `mix(kind)` for the others.
- Right answer: poor, naming `31 * x + y`, by rule 9. Every two clicks with the same total collide,
  such as `click(0, 31)` and `click(1, 0)`. With kind 2 as the click, it does say so: "120 of 120 pairs".
- It gave: "Grade: good, with 0 findings", and doesn't list x or y as not judged. It's still good with
  100,000 `trials`.
- With the last kind as the click, a mixed `31 * x + y` is good for 1 of 100 seeds when there are 4
  kinds, 16 when there are 8, 45 when there are 16, and 67 when there are 32.

**2. Hash bits that do change are said never to, when they come from a range such as 2023 to 2024.**
- Input: an unsigned 32-bit id and a year from 2023 to 2024, kept as a tuple, with `:prime_modulo`
  alone. The hash is `(mix(year) <<% 32) | (mix(id) >> 32)`.
- Right answer: at most 16 bits are stuck. (0, 2023) has the hash 0x501b53c1e220a839, and (0, 2024) has
  0xf88eecd5e220a839, which differ in 16 of their top 32 bits. Both are in the report's own counter in
  year, and README.md says that "never" is said of the pairs that were tried.
- It gave, as its one finding: "Stuck output: hash bits 32-63 never changed. If the hash is meant to be
  narrower, set hash_bits." Setting it to 32 fails with `HashTooWide`.
- With the default options, `(mix(id) <<% 2) | side`, for a side from 1 to 2, is told that bits 0-1 never
  changed. `(mix(id) <<% 3) | quarter`, for 1 to 4, is told so of bit 2, with no "Not judged" line.

**3. The wrong multiplier is named when the hash drops the total's low bits.**
- Input: an unsigned 32-bit a and 8-bit b, kept as a tuple, and `mix((101 * a + b) >> 10)`.
- Right answer: keys with the same `101 * a + b` always collide, by rule 9.
- It gave: "Sometimes collides: keys with the same 100 * a + b had the same hash in 995 of 997 pairs",
  and nothing about 101. Of 100 seeds, 16 miss it. The grade is still poor, for other findings.
- With an 8-bit a and `>> 11`, it says that `100 * a + b` *always* collides, though (20, 28) and
  (19, 128) have different hashes. With `(31 * a + b) >> 12` and a 32-bit a, it names 29.

### For the owner to decide
- **A key of many fields takes minutes.** For a game board whose cells are 0 to 2, under a sound and
  cheap hash, 64 cells take 17 s, 81 take 32 s, 128 take 146 s and 225 take 13 minutes. I stopped 361
  after 16 minutes. With 64, the README's `expect` overruns `stet test`'s 30 s. README.md only gives
  the time for fifty fields. This isn't listed as a bug, since trying every two fields is promised.
- **Even tiny weights pass once a key has more fields.** With signed 32-bit fields, a mixed
  `17 * x + 31 * y` is fair alone, but good after one soundly hashed field. `3 * x + 5 * y` is poor
  alone, but good after six. README.md only gives the grid's reach for two fields.
- **XOR of separately mixed fields, as in Zobrist hashing, fails the README's `expect`.** With a 32-bit
  id and a one-bit flag, it's fair for a weak flag, though every family is good and no hash repeats.

### Tried, with nothing wrong
- Variants of 8 and 32 kinds, 100 seeds each: a swap or an ignored field in one case was always found,
  and a sound hash was always good. With 256 kinds, one seed missed the ignored field.
- Texts, lists, i128s and optionals as keys, from an importing program, with 100,000 keys a family.
- FNV-1a, Boost's hash_combine, FxHash, Cantor's pairing, Fibonacci hashing and plain packing were all
  poor. Murmur3's finalizer was good, with a million keys and 500,000 trials.
- Sound hashes of 12 to 17 bits, 50 seeds each, were marked down just up to 13 bits, as README.md says.
- A field name with non-ASCII letters, a newline and a tab, an indexing given twice, the largest stride
  and seed, and `trials`, `keys_per_family` and `min_keys` at 1.
