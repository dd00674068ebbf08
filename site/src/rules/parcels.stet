// The field's movable oil, cut into equal parcels that are carried along as markers are. A fast
// flood pumps its last oil in streaks that are too thin for drops to measure, but no parcel is
// missed or counted twice.
import ./current { Current }
import ./field { Point, Rock }
import ./plan { Conditions }
import ./sampling { parcel_count }
import ./sweep { Sweep, Visit }
import ./volume { Amount }
import ./well { WellId }

pub type Parcels {
  // Those that have never been pumped, and never crossed the boundary.
  pub readonly underground: Frozen<List<Point>>,
  // How many each producer has captured, in the order of their numbers.
  captured: List<Size>,
} where captured.size == well.max_producers

pub fn Parcels.new() -> Parcels {
  Parcels {
    underground: Frozen.of(sampling.parcel_starts()),
    captured: List.filled(well.max_producers, 0),
  }
}

// The parcels a month later.
pub fn Parcels.after(self, conditions: Conditions) -> Parcels {
  if conditions.open.is_empty() { return self }
  flow = Current(conditions)

  // Oil sweeps nothing, so the cells that it passes through are thrown away.
  var underground = List<Point>(), captured = @captured, cells = Sweep()
  for start in @underground {
    match flow.carry(start, 1.0, edit cells, Visit { source: 0, time: 0 }) {
      :underground(end) => underground.push(end)
      :produced(producer) => captured[producer.number - 1] += 1
      :beyond => {}
    }
  }

  Parcels { underground: Frozen.of(underground), captured }
}

// The oil in the parcels that a producer has captured.
pub fn Parcels.oil_won_by(self, producer: WellId, rock: Rock) -> Amount {
  rock.movable_oil() * @captured[producer.number - 1] / parcel_count
}

// The oil in those that could still be captured.
pub fn Parcels.oil_underground(self, rock: Rock) -> Amount {
  rock.movable_oil() * @underground.size / parcel_count
}
