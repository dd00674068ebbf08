// What a producer pumped, by where it came from. Only the ratios of the amounts mean anything.
import ./well { WellId }

// `water` has an amount for each injector that could be drilled, in the order of their numbers.
pub data Mix { water: List<Size>, other: Size } where water.size == well.max_injectors

pub fn Mix.new() -> Mix { Mix { water: List.filled(well.max_injectors, 0), other: 0 } }

pub fn Mix.add(edit self, source: WellId?, amount: Size) {
  if source is some(injector) { @water[injector.number - 1] += amount } else { @other += amount }
}

pub fn Mix.water_cut(self) -> F64 {
  claim 0.0 <= result <= 1.0

  water = @water.sum()
  if water == 0 { 0.0 } else { F64(water) / F64(water + @other) }
}

// The fraction of what a producer pumps that is one injector's water.
pub data Cut { source: WellId, fraction: F64 }

pub fn Mix.cuts(self) -> List<Cut> {
  whole = F64(@water.sum() + @other)
  var found = List<Cut>()
  for index, amount in @water {
    if amount > 0 {
      found.push(Cut { source: well.injector(index + 1), fraction: F64(amount) / whole })
    }
  }

  found
}

test "the injectors' parts add up to the cut" (water: [u32; 8], other: u32) {
  mix = Mix { water: water.map(it => Size(it)), other }
  expect (mix.cuts().sum(it => it.fraction) - mix.water_cut()).abs() < 1e-12
}
