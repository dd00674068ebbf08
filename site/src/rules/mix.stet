// What a producer pumped, by where it came from. Only the ratios of the amounts mean anything.
import ./well { WellId }

part proofs/mix

// `water` has an amount for each injector that could be drilled, in the order of their numbers.
pub data Mix { water: List<Size>, other: Size } where water.size == well.max_injectors

pub fn Mix.new() -> Mix { Mix { water: List.filled(well.max_injectors, 0), other: 0 } }

pub fn Mix.add(edit self, source: WellId?, amount: Size) {
  if source is some(injector) { @water[injector.number - 1] += amount } else { @other += amount }
}

pub fn Mix.water_cut(self) -> F64 {
  claim 0.0 <= result <= 1.0
  claim (result == 0.0) == (@water.sum() == 0)

  water = @water.sum()
  if water == 0 { 0.0 } else { F64(water) / F64(water + @other) }
}

// One injector's part of a water cut, as a fraction of all that the producer pumped.
pub data CutPart { source: WellId, fraction: F64 }

pub fn Mix.parts(self) -> List<CutPart> {
  claim result.is_empty() == (@water.sum() == 0)
  claim every it in result {
    it.source.role == :injector
      and identical(it.fraction, F64(@water[it.source.number - 1]) / F64(@water.sum() + @other))
  }

  claim lists_just(result, @water)
  claim (result.sum(it => it.fraction) - @water_cut()).abs() <= 1e-12

  whole = @water.sum() + @other
  var found = List<CutPart>()
  for index, amount in @water {
    invariant if whole == 0 {
      found.is_empty()
    } else {
      is_near(found.sum(it => it.fraction), @water[..index].sum(), whole, index)
    }

    invariant every it in found {
      it.source.role == :injector
        and identical(it.fraction, F64(@water[it.source.number - 1]) / F64(whole))
    }

    invariant lists_just(found, @water[..index])

    spec so_far = found.sum(it => it.fraction)
    prove @water[..index].sum() + amount == @water[..index + 1].sum() <= whole
    if amount > 0 {
      found.push(CutPart { source: well.injector(index + 1), fraction: F64(amount) / F64(whole) })
      prove identical(found.sum(it => it.fraction), so_far + F64(amount) / F64(whole))
      proof adding_stays_near(so_far, @water[..index].sum(), amount, whole, index)
    } else if whole > 0 {
      proof waiting_stays_near(so_far, @water[..index].sum(), whole, index)
    }
  }

  found
}

// There's a part for each injector that has any water, and for no other.
pub spec fn lists_just(parts: [CutPart], water: [Size]) -> Bool {
  (every it in parts {
    it.source.number <= water.size and water[it.source.number - 1] > 0
  })
    and every index, amount in water {
      amount == 0 or any it in parts { it.source.number == index + 1 }
    }
}
