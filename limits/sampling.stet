// Checks what sample sight lines do to the candidates of other lines, which are drawn the same way.
// It prints each figure, and fails at the first that's over its limit. test/counted_limits.sh runs
// it.
import citybox { Bits, Bounds, Ray, Tree }
import random { Rng }
import ../demo/city { City }
import ../test/support/fixtures { box_around }
import ../test/support/measure { candidates, limit }
import ../test/support/scatter { any_heading_with, any_line, any_site, point_in, scattered }
import ../test/support/town { Town }

const line_count = 100_000

// Samples may cost this many times the candidates that no samples do.
const most_harm = 1.05

fn main() {
  var rng = random.new(1)
  check_surveyed_city(edit rng)
  check_demo_city()
  check_scattered_cubes(edit rng)
  check_any_sites(edit rng)
}

// The `samples` and `searches` are different lines.
data Trial { name: Text, parts: [Bounds], samples: List<Ray>, searches: List<Ray> }

fn Trial.new<E>(name: Str, parts: [Bounds], draw: fn() -> Ray fails E) -> Trial fails E {
  samples = List.filled_by(line_count, _ => draw())
  Trial { name, parts, samples, searches: List.filled_by(line_count, _ => draw()) }
}

fn Trial.tree(self, bits: Bits, sample_count: Size) -> Tree {
  Tree(@parts, citybox.budget_for(@parts.size, bits), @samples[..sample_count])
}

// Holds a search's mean candidates to `most`, and returns them.
fn Trial.check(self, bits: Bits, sample_count: Size, most: F64) -> ignorable F64 {
  found = candidates(@tree(bits, sample_count), @searches)
  limit("{@name}, {bits} bits, {sample_count} samples", found, most)
  found
}

// `unsampled` has the most candidates that no samples may give, at 1 to 4 bits.
fn Trial.check_harmless(self, unsampled: [F64; 4]) {
  for bits in 1..=4 {
    plain = @check(bits, 0, unsampled[bits - 1])
    for count in [200, 2000, 20_000, 100_000] { @check(bits, count, most_harm * plain) }
  }
}

fn check_surveyed_city(edit rng: Rng) {
  town = Town(80)
  trial = Trial("the surveyed city", town.boxes, () => town.sight_line(edit rng))
  trial.check_harmless([21.3, 10.7, 6.8, 5.7])
}

fn check_demo_city() {
  city = City(4_000_000)
  street_trial("the demo's city", city, spread: 1.0).check_harmless([26.5, 10.9, 6.0, 4.5])

  center = street_trial("the demo's central quarter", city, spread: 0.5)
  center.check(1, 100_000, 4.5)
  center.check(3, 100_000, 3.9)
  center.check(3, 2000, 4.2)
}

fn street_trial(name: Str, city: City, spread: F64) -> Trial {
  Trial {
    name,
    parts: city.boxes,
    samples: city.street_views(1, line_count, spread),
    searches: city.street_views(2, line_count, spread),
  }
}

fn check_scattered_cubes(edit rng: Rng) {
  site = Bounds { low: [0.0; 3], high: [1000.0; 3] }
  cubes = scattered(edit rng, 1_000_000, site, [1.0; 3])
  trial = Trial("scattered cubes", cubes, () => any_line(edit rng, site))
  trial.check_harmless([189.0, 69.2, 18.7, 5.1])
}

// The ways to look over a whole site.
type View = any_way | level | aerial | plan

fn View.line(self, edit rng: Rng, site: Bounds) -> Ray {
  [x, y, z] = point_in(edit rng, site)
  match self {
    :any_way => any_line(edit rng, site)
    :level => Ray([x, y, z], any_heading_with(edit rng, rise: 0.0), reach: 300.0)
    :aerial => Ray([x, y, site.high[2]], any_heading_with(edit rng, rise: -0.4 - 0.5 * rng.float()))
    :plan => Ray([x, y, site.high[2]], [0.0, 0.0, -1.0])
  }
}

// There's no promise for every model, but harm has to be rare, and samples have to help on average.
fn check_any_sites(edit rng: Rng) {
  ratios = List.filled_by(60, _ => ratio_on_any_site(edit rng))
  limit("drawn sites that samples harm", F64(ratios.count(ratio => ratio > most_harm)), 2.0)
  limit("a drawn site's candidates, against no samples", ratios.sum() / F64(ratios.size), 0.95)
}

// Draws a model, a way to look at it, a number of samples and a budget. Returns how many times as
// many candidates those samples give as none do.
fn ratio_on_any_site(edit rng: Rng) -> F64 {
  parts = any_site(edit rng)
  site = box_around(parts)
  view = View.all[rng.below(View.all.size)]
  trial = Trial("a drawn site", parts, () => view.line(edit rng, site))
  bits = Bits(rng.between(1, 4))
  sampled = trial.tree(bits, line_count >> rng.below(13))
  candidates(sampled, trial.searches) / candidates(trial.tree(bits, 0), trial.searches)
}
