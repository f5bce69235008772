// A marked place on the glass. It's judged by the grains that lie in it, and by nothing else.
import ./glass { Spot }
import ./sand { Sand }

pub type Goal = darken | keep_clear

// `limit` is the fewest grains that darken the patch, or the most that still leave it clear.
pub data Patch { spot: Spot, goal: Goal, limit: Size }

pub fn Patch.is_met_by(self, grains: Int) -> Bool {
  match @goal {
    :darken => grains >= @limit
    :keep_clear => grains <= @limit
  }
}

// A patch, and the grains that are in it now.
pub data Reading { patch: Patch, grains: Size }

pub fn Reading.is_met(self) -> Bool { @patch.is_met_by(@grains) }

// How far the grains have come toward the limit, from 0 to 1.
pub fn Reading.share(self) -> F64 { min(F64(@grains) / F64(max(@patch.limit, 1)), 1.0) }

pub fn read_all(patches: [Patch], sand: Sand) -> List<Reading> {
  claim result.size == patches.size
  claim every i, patch in patches {
    result[i].patch == patch and result[i].grains == sand.grains_in(patch.spot)
  }

  patches.map(patch => Reading { patch, grains: sand.grains_in(patch.spot) })
}

pub fn are_all_met(patches: [Patch], sand: Sand) -> Bool {
  claim result == every patch in patches {
    (if patch.goal == :darken { sand.grains_in(patch.spot) >= patch.limit })
      and (if patch.goal == :keep_clear { sand.grains_in(patch.spot) <= patch.limit })
  }

  patches.all(patch => patch.is_met_by(sand.grains_in(patch.spot)))
}
