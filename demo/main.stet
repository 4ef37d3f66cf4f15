// Cars queue at a red light, and pull away when it turns green.

import flowstep { Law, Options, Stepper }

const cell_count = 60
const cell_meters = 100.0
const cars_in_a_jammed_cell = 16
const shades = " .:-=+*#@"

fn print_road(road: Stepper, light: Str) {
  var line = Text()
  for cars in road.amounts() {
    shade = (cars * (shades.size - 1)).ceil_div(cars_in_a_jammed_cell)
    line.add(shades[shade..shade + 1])
  }

  Console.print("{road.time.to_fixed(0).pad_start(4)} s |{line}| {light}")
}

fn watch(edit road: Stepper, light: Str, snapshots: Int) {
  for _ in 0..snapshots {
    road.advance_to(road.time + 120.0)
    print_road(road, light)
  }
}

fn main() {
  // Cars go at 15 meters a second on an empty road, and arrive 25 meters apart.
  law = Law.traffic(15.0, F64(cars_in_a_jammed_cell) / cell_meters)
  arriving = 1.0 / 25.0
  options = Options { cell_width: cell_meters }
  var road = Stepper(List.filled(cell_count, 4), law, :ends(:reservoir(arriving), :closed), options)
  print_road(road, "red")
  watch(edit road, "red", 4)

  road.set_ends(:reservoir(arriving), :reservoir(0.0))
  watch(edit road, "green", 12)

  ledger = road.ledger()
  balance = "{road.starting_total()} cars + {ledger.inflow()} in - {ledger.outflow()} out"
  Console.print("{balance} = {road.amounts().sum()}, after {road.steps} steps")
}
