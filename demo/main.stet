// Packs a made-up city, then picks one of its parts and inspects what's around it.
import citybox { Bounds, Ray, Tree }
import ./city { City, Kind }

fn main() {
  city = City(20_000)
  tree = Tree(city.boxes, citybox.budget_for(city.boxes.size, bits: 3))
  Console.print(
    "Packed {tree.part_count().with_commas()} parts into {tree.size_in_bytes().with_commas()} bytes."
  )

  // The tree proposes candidates, and the city says which of them are truly hit.
  gaze = Ray([155.0, 164.0, 1.7], [1.0, 0.0, 0.0])
  if tree.pick(gaze, part => city.hit_at(part, gaze)) is some(hit) {
    Console.print(
      "Looking east, you see part {hit.part}, a {city.kinds[hit.part].name} {hit.t.to_fixed(1)} m away."
    )
  }

  site = Bounds { low: [160.0, 160.0, 0.0], high: [175.0, 175.0, 6.0] }
  candidates = tree.in_region(site)
  inside = candidates.filter(part => city.boxes[part].overlaps(site))
  Console.print("That corner has {candidates.size} candidates, and {inside.size} are truly in it:")
  for kind in Kind.all {
    Console.print("  {kind.name.pad_end(8)} {inside.count(part => city.kinds[part] == kind)}")
  }
}
