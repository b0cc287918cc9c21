# Benchmarks
Build a benchmark before you time it, since `stet run` doesn't optimize. For example, run this in the package's folder.

```sh
stet build bench/exchanges.stet -o tmp/exchanges
tmp/exchanges
```

The figures below are from one core of a Xeon, and they vary by a quarter or more from run to run. To see a smaller change, count instructions with `valgrind --tool=callgrind`.

## Exchanges
bench/exchanges.stet times the exchanges of a simulation, in milliseconds a step. Planning is both plans, the signature and the receiver, and sending is packing and unpacking.

| Exchange | Planning | Sending by 8 KiB | By 64 KiB |
|-|-:|-:|-:|
| The six faces of a 256³ grid, three cells deep | kept | 4.0 | 3.6 |
| A 2048² matrix, transposed | kept | 35 | 12 |
| Four fields of 5% of a million particles | 0.04 | 0.6 | 0.5 |
| The same, of 90% of them | 0.7 | 13 | 13 |
| Those into an array for each field, sent field by field | 3.4 | 24 | 23 |
| Those into arrays, sent as records to a group of 3.6 million members | 24 | 12 | 12 |
| 90% of a million cells, listed on both sides | 1.1 | 1.8 | 1.4 |
| 200,000 runs of one to seven f64s | 2.4 | 2.4 | 1.8 |

Most of that time is spent waiting for memory. The figure for planning the group of 3.6 million members includes freeing its layout, which the benchmark now counts as describing it.

## Against a loop by hand
bench/main.stet compares the package, in portions of 64 KiB, with a loop that's written by hand for each selection, over 128 MiB of memory. The times are in milliseconds.

| Selection | Message | Plan | Receiver | Pack | By hand | Unpack | By hand |
|-|-:|-:|-:|-:|-:|-:|-:|
| The strided face of a 256³ grid | 0.5 MB | 0 | 0 | 0.46 | 0.47 | 0.56 | 0.44 |
| Three fields of 2 million particles | 75 MB | 0 | 0 | 13 | 14 | 14 | 14 |
| The same, of a random quarter of them | 19 MB | 0.26 | 0 | 3.3 | 3.3 | 3.3 | 2.7 |
| A 2048² matrix, transposed | 34 MB | 0 | 0 | 9.0 | 33 | 11 | 31 |
| 2 million runs of random sizes | 67 MB | 11 | 1.0 | 14 | 25 | 17 | 21 |

## Deliveries
bench/deliveries.stet compares a sum with a plain unpack, in order and by 64 KiB. test/records.sh prints the same ratio for records whose fields lie apart.

| Selection | A sum takes this many times as long |
|-|-:|
| A face of a 256³ grid of f64s or f32s | 0.9 to 1.3 |
| The same, of f16s | 1.1 to 2.4 |
| 1% to 97% of a million cells, in order or shuffled | 1.0 to 1.8 |
| The same, with six f64s in a cell | 1.0 to 1.4, or up to 3 if they're all in the cache |
| The forces of those particles, alone or with a field of another type | 1.0 to 1.6 |
| A repeat or a list of one record, with up to 100 fields of any types that lie apart | 1.0 to 2.8 |
| The same, with up to 17 fields that touch | 1.2 to 3 |

Some other deliveries are slower. A sum takes about three times an unpack for a transposed matrix, for a face as small as 32², and for a face of records with mixed types that's in the cache. A min or a max of single cells takes five times. The 2.3 million shuffled portions of test/deliveries.stet take about three seconds, and resuming from 500,000 ranges takes about 0.2 s.

Each change of type in a record costs a sum from one to five nanoseconds, however little the unpack takes. So if the type changes at nearly every field, a sum takes up to four unpacks for hundreds of fields that lie apart, and up to eight for 30 or more that touch, since those unpack as one copy. If the records are all in the cache, that's ten and fifty.

A long group that lists mixed types member by member is slower than a list of one record. For a million pairs of an f64 and an i32, a sum takes four to six unpacks if they're shuffled, and ten to seventeen if they're in order.
