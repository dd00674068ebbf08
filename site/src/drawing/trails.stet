// The paths that markers took, read back from a forecast.
import ../rules/field { Point }
import ../rules/forecast { Forecast }
import ../rules/link { TimedCapture, Link }
import ../rules/months { Time }
import ../rules/well { WellId }
import ./paths

// A tail covers the last eight months, so its length shows how fast the water moves.
const tail_ages = [3, 8]

pub fn tails(result: Forecast, source: WellId, time: Time) -> Text {
  earlier = tail_ages.map(age => result.at(max(time - age, 0)))
  var path = ""
  for marker in result.at(time).plume_of(source).latest.underground {
    var points: List<Point> = [marker.at]
    for moment in earlier {
      if moment.plume_of(source).position_of(marker.number) is some(point) { points.push(point) }
    }

    path.add(paths.line(points))
  }

  path
}

// About this many of a link's markers have their routes drawn.
const routes_per_link = 28

// Points that are closer than this many meters would only make a route's path longer to write.
const shortest_leg = 20.0

// The routes of a sample of the link's markers that were captured by `time`. The sample thins out
// by halves, so that most of it stays put during play.
pub fn routes(result: Forecast, link: Link, time: Time) -> Text {
  captured = link.captures[..link.markers_by(time)]
  var stride = 1
  while captured.size > routes_per_link * stride { stride *= 2 }
  captured.filter(it => it.number % stride == 0).map(it => route(result, link, it)).join("")
}

// One marker's whole journey, traced back from its producer to its injector.
pub fn route(result: Forecast, link: Link, capture: TimedCapture) -> Text {
  var points: List<Point> = [result.site_of(link.producer).point()]
  for time in reverse 0..capture.time {
    point = result.at(time).plume_of(link.source).position_of(capture.number) else break
    if (point - points[points.size - 1]).length_squared() > shortest_leg * shortest_leg {
      points.push(point)
    }
  }

  points.push(result.site_of(link.source).point())
  paths.line(points)
}
