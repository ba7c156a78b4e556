// A handful of sand, counted grain by grain.
import json { Json }

pub type Count = Int where it >= 0

pub data Grains { fine: Count = 0, coarse: Count = 0 }
pub Grains is Json

pub fn Grains.total(self) -> Int { @fine + @coarse }

pub fn Grains.add(edit self, more: Grains) {
  @fine += more.fine
  @coarse += more.coarse
}

// Takes out `wanted` grains, or all that there are, in as nearly the same mix as whole grains
// allow.
pub fn Grains.split_off(edit self, wanted: Count) -> Grains {
  claim result.fine + result.coarse == min(wanted, old @fine + old @coarse)
  claim @fine + result.fine == old @fine and @coarse + result.coarse == old @coarse

  total = @total()
  if wanted >= total { return replace(edit self, Grains {}) }
  coarse = (wanted * @coarse + total / 2) / total
  part = Grains { fine: wanted - coarse, coarse }
  @fine -= part.fine
  @coarse -= part.coarse
  part
}

// The same, but in the mix of `sample` for as long as there's enough of each kind.
pub fn Grains.split_off_like(edit self, wanted: Count, sample: Grains) -> Grains {
  claim result.fine + result.coarse == min(wanted, old @fine + old @coarse)
  claim @fine + result.fine == old @fine and @coarse + result.coarse == old @coarse

  if wanted >= @total() or sample.total() == 0 { return @split_off(wanted) }
  ideal = (wanted * sample.coarse + sample.total() / 2) / sample.total()
  coarse = min(max(ideal, wanted - @fine), @coarse)
  part = Grains { fine: wanted - coarse, coarse }
  @fine -= part.fine
  @coarse -= part.coarse
  part
}

test "a part has the same mix as the whole" {
  var grains = Grains { fine: 30, coarse: 10 }
  expect grains.split_off(8) == Grains { fine: 6, coarse: 2 }
  expect grains == Grains { fine: 24, coarse: 8 }
}

test "asking for too much takes what there is" {
  var grains = Grains { fine: 3, coarse: 1 }
  expect grains.split_off(9) == Grains { fine: 3, coarse: 1 }
  expect grains.split_off(9) == Grains {}
}
