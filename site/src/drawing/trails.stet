// The paths that markers took, read back from a forecast.
import ../rules/field { Point }
import ../rules/forecast { Forecast }
import ../rules/months { Time }
import ../rules/well { WellId }
import ./paths

// A tail covers the last eight months, so its length shows how fast the water moves.
const tail_ages = [3, 8]

pub fn tails(result: Forecast, source: WellId, time: Time) -> Text {
  earlier = tail_ages.map(age => result.at(max(time - age, 0)))
  var path = ""
  for marker in result.at(time).plume_of(source).latest.underground {
    var points: List<Point> = [marker.at]
    for moment in earlier {
      if moment.plume_of(source).position_of(marker.number) is some(point) { points.push(point) }
    }

    path.add(paths.line(points))
  }

  path
}
