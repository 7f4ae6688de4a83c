// What the player has learned about who fits whom. A Game checks each mark before it takes it.
import json { Json }
import ./packing { Fit, Pair }

pub table Mark | label: Str {
  untried | "Untried"
  fits | "Fits"
  no_way | "No way found"
}

// `fits` has a placement for each pair that's marked Fits, and `dead_ends` has those for which no
// way was found. If a pair is in both, Fits wins.
pub data Notebook { fits: List<Fit> = [], dead_ends: List<Pair> = [] }
pub Notebook is Json

pub fn Notebook.has_fit(self, pair: Pair) -> Bool {
  claim result == any fit in @fits { fit.inner == pair.inner and fit.outer == pair.outer }

  @fits.any(fit => fit.pair() == pair)
}

pub fn Notebook.with_fit(self, fit: Fit) -> Notebook {
  // That pair is marked, and no other mark comes or goes.
  claim result.has_fit(fit.pair()) and result.dead_ends == @dead_ends
  claim every marked in @fits { result.fits.has(marked) }
  claim every marked in result.fits { @fits.has(marked) or marked == fit }

  if @has_fit(fit.pair()) { self } else { Notebook { ..self, fits: @fits + [fit] } }
}
