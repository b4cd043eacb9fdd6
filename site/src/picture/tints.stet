// The color of the cream on each stone, as the flavors run together. No rule reads it.
import ../rules/flow { Flow }
import ../rules/game { Game, scoop_size }
import ../rules/grid { spot_count }
import ../rules/square { Square }
import ./color { Color }
import ./cone { flavor_of }

pub fn show_landing(edit square: Square, edit tints: List<Color>, game: Game) {
  square[game.tilt].cream += scoop_size(game.round)
  tints[game.tilt] = flavor_of(game.round).color()
}

pub fn show_flow(edit square: Square, edit tints: List<Color>, flow: Flow) {
  square[flow.from].cream -= 1
  square[flow.to].cream += 1
  share = 1.0 / F64(square[flow.to].cream)
  tints[flow.to] = tints[flow.to].mixed(tints[flow.from], share)
}

// The colors once the scoops of these hours have dropped, starting from a dry square.
pub fn tints_after(hours: [Game]) -> List<Color> {
  var tints = List.filled(spot_count, Color(0xffffff))
  for hour in hours {
    var square: Square = copy hour.square
    show_landing(edit square, edit tints, hour)
    for flow in hour.preview().waves.flatten() { show_flow(edit square, edit tints, flow) }
  }

  tints
}
