// Small worlds whose answers can be worked out by hand.
import ./clouds { Cloud }
import ./land { Height, Land, Point, lap_length, meter, post_gap }
import ./village { village_count }
import ./world { World }

pub fn at(x_meters: Int, y_meters: Int) -> Point {
  Point { x: x_meters * meter, y: y_meters * meter }
}

// A cloudless plain at 100 m, with a village every 700 m from 350 m on.
pub fn plain() -> World {
  heights: List<Height> = List.filled(lap_length / post_gap, 100 * meter)
  summits = List.filled_by(village_count, hill => (350 + 700 * hill) * meter)
  World { land: Land(heights, summits), clouds: [] }
}

pub fn overcast() -> World {
  World { ..plain(), clouds: [Cloud { layer: :low, start_x: 0, half_width: lap_length }] }
}
