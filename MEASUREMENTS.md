# Measurements
These figures are no promise for another model. The times come from two machines of four cores, an AMD EPYC and a shared Intel Xeon, so only compare those within one section. Searches run on one core.

There are two made-up cities, each of about four million parts:
- **The demo's city** is in demo/city.stet. Its buildings are square to its streets.
- **The surveyed city** is in test/support/town.stet. It's 5 km across and far from zero, as a survey's coordinates are, and has turned buildings and long roads. Half of its sight lines are at eye height, and half slant down from the air.

## A whole session
On the EPYC, the surveyed city builds in 0.13 s, at 3 bits and with 100,000 sight lines. A million picks then take 0.5 s, and a million rays or regions take 0.3 s. These times are with AVX-512, and are about a tenth longer with only AVX2. To repeat them, run `stet build bench/load.stet -o tmp/load && tmp/load 80 3`.

Shuffling the list took a ray from 6.5 candidates to 14.7, and the build to 0.3 s. To see that, add `shuffled` to the command. Forty million parts built in 2 s.

## Budgets
These are for the demo's city, on the EPYC. The 100,000 sight lines are 300 m long, and start in the streets of its central quarter. The searches are other lines like those, and a region is a 20 m cube. To repeat them, run `stet build bench/budgets.stet -o tmp/budgets && tmp/budgets 4000000`.

| Bits | Sight lines | MB | Build, s | Nodes | Candidates | Ray, µs | Pick, µs | Region, µs |
|-:|-:|-:|-:|-:|-:|-:|-:|-:|
| 1 | 0 | 15.0 | 0.1 | 23.3 | 26.8 | 0.5 | 1.1 | 0.3 |
| 1 | 100,000 | 15.0 | 0.2 | 23.3 | 4.4 | 0.4 | 0.7 | 0.3 |
| 2 | 0 | 18.4 | 0.1 | 23.3 | 11.2 | 0.5 | 1.0 | 0.3 |
| 2 | 100,000 | 18.4 | 0.2 | 23.3 | 3.9 | 0.5 | 0.7 | 0.3 |
| 3 | 0 | 21.9 | 0.1 | 23.3 | 6.0 | 0.4 | 0.8 | 0.3 |
| 3 | 100,000 | 21.9 | 0.2 | 23.3 | 3.8 | 0.4 | 0.7 | 0.3 |
| 4 | 0 | 25.3 | 0.1 | 23.3 | 4.6 | 0.4 | 0.7 | 0.3 |
| 4 | 100,000 | 25.3 | 0.2 | 23.3 | 3.7 | 0.4 | 0.6 | 0.3 |
| 8 | 0 | 32.8 | 0.1 | 23.3 | 3.7 | 0.4 | 0.6 | 0.3 |

At 3 bits, a tree that was tuned for a tenth of the city gave 8.3 candidates a ray across all of it, against 6.0 with no sight lines.

## Samples over a whole site
These are the candidates for 100,000 other lines, when both they and the samples cover the whole site. The cubes are a million of 1 m, scattered through 1,000 m, with lines of 300 m that point any way. To repeat them, run `limits/run.sh sampling`.

| Model | Bits | No samples | 200 | 2,000 | 20,000 | 100,000 |
|-|-:|-:|-:|-:|-:|-:|
| Surveyed city | 1 | 21.1 | 20.7 | 20.9 | 18.8 | 16.3 |
| | 2 | 10.6 | 10.7 | 10.5 | 10.0 | 9.1 |
| | 3 | 6.8 | 6.8 | 6.8 | 6.7 | 6.5 |
| | 4 | 5.7 | 5.7 | 5.7 | 5.6 | 5.5 |
| Demo's city | 1 | 26.4 | 23.4 | 21.7 | 19.1 | 17.5 |
| | 2 | 10.9 | 10.0 | 9.8 | 8.6 | 8.0 |
| | 3 | 6.0 | 5.7 | 5.7 | 5.4 | 5.1 |
| | 4 | 4.5 | 4.4 | 4.4 | 4.3 | 4.2 |
| Cubes | 1 | 188.3 | 188.3 | 188.1 | 187.7 | 187.4 |
| | 2 | 69.1 | 66.8 | 64.1 | 61.8 | 60.9 |
| | 3 | 18.6 | 18.3 | 17.9 | 17.6 | 17.2 |
| | 4 | 5.0 | 5.0 | 4.9 | 4.8 | 4.8 |

Samples can still do harm:
- Other draws of 200 samples cost up to 4% more candidates than none, in the surveyed city.
- Of 400 trials with smaller models, four kinds of view and 24 to 100,000 samples, seven cost over 5% more. The worst cost 28% more.

## Edits
These are for the surveyed city, which built in 0.24 s on the Xeon. Each edit moves a run of consecutive parts by (30, 20, 0), and the runs are spread evenly through the list. To repeat them, run `stet build bench/edit_costs.stet -o tmp/costs && tmp/costs`.

| Edits | Parts in each | MB | Mean edit, ms | Slowest, ms | Pick, µs | Ray, µs | Region, µs |
|-:|-:|-:|-:|-:|-:|-:|-:|
| 0 | | 22.0 | | | 0.8 | 0.7 | 0.7 |
| 1 | 1,000 | 22.6 | 0.4 | 0.4 | 0.9 | 0.8 | 0.8 |
| 100 | 1,000 | 29.3 | 2.1 | 23 | 1.1 | 1.0 | 0.9 |
| 100,000 | 1 | 29.3 | 0.004 | 23 | 1.4 | 1.3 | 1.2 |
| 1,000 | 1,000 | 90.2 | 3.8 | 300 | 1.9 | 1.9 | 1.6 |
| 1 | 4,026,298 | 295.2 | 2,700 | 2,700 | 4.7 | 5.2 | 3.9 |

The slowest edit is one that sorts all the parts that have been added or placed.

After the hundred edits, moving one of those runs again takes about a hundredth of a build's time. Searches take 1.3 to 1.6 times as long as before any edit, and list slightly fewer candidates than a fresh build's. `limits/run.sh edit_speed` checks this.

## Floats
For the surveyed city, `decoded_floats` takes 0.2 s on one core of the Xeon. The list is 97 MB, and the call needs under 1 MB beyond that. To repeat this, run `stet build test/city_floats.stet -o tmp/city_floats && tmp/city_floats`.

## Awkward layouts
These are means for a ray, at 3 bits and with no samples, and the picks are timed on the Xeon. The programs in limits/ hold the first three rows to limits, with others like them. README.md lists the layouts that are known to be slower.

| The surveyed city, with | Searched | Nodes | Candidates | Pick, µs |
|-|-|-:|-:|-:|
| 200,000 houses within 100 km, and the whole list shuffled | In the city | 24 | 18 | 1.2 |
| A 2 m machine of a million 5 mm parts | Through the machine | 60 | 20 | 1.7 |
| 100,000 parallel cables of 1 to 50 m, added by an edit | Across the cables | 160 | 130 | 0.4 |
| Those cables, in a fresh build | Across the cables | 170 | 160 | 0.4 |

Those programs also draw smaller models. Over some hundreds of each kind:
- The worst of five orders visited up to twice as many nodes as the best.
- A fine object in a site listed up to about twice what it does alone at 1 bit, and a few dozen parts more.
- Parallel bars or plates visited up to about twice as many nodes if they were added as if they were built.
