// What the player has learned about who fits whom. A Game checks each mark before it takes it.
import json { Json }
import ./packing { Fit, Pair }

pub table Mark | label: Str {
  untried      | "Untried"
  fits         | "Fits"
  no_way       | "No way found"
}

// `fits` has a placement for each pair that's marked Fits, and `dead_ends` has those for which no
// way was found. If a pair is in both, Fits wins.
pub data Notebook { fits: List<Fit> = [], dead_ends: List<Pair> = [] }
pub Notebook is Json

pub fn Notebook.has_fit(self, pair: Pair) -> Bool {
  claim result == any fit in @fits { fit.inner == pair.inner and fit.outer == pair.outer }

  @fits.any(fit => fit.pair() == pair)
}

pub fn Notebook.add_fit(edit self, fit: Fit) {
  claim @is_marked_with(old self, fit)

  if not @has_fit(fit.pair()) { @fits.push(fit) }
}

// Whether that pair is marked Fits, and no other mark has come or gone.
pub spec fn Notebook.is_marked_with(self, before: Notebook, fit: Fit) -> Bool {
  @has_fit(fit.pair())
    and @dead_ends == before.dead_ends
    and (every marked in before.fits { @fits.has(marked) })
    and every marked in @fits { before.fits.has(marked) or marked == fit }
}

// The marks that the other notebook doesn't have.
pub fn Notebook.without(self, other: Notebook) -> Notebook {
  claim every pair: Pair {
    result.has_fit(pair) == (@has_fit(pair) and not other.has_fit(pair))
  }

  claim every pair: Pair {
    result.dead_ends.has(pair) == (@dead_ends.has(pair) and not other.dead_ends.has(pair))
  }

  Notebook {
    fits: @fits.filter(fit => not other.has_fit(fit.pair())),
    dead_ends: @dead_ends.filter(pair => not other.dead_ends.has(pair)),
  }
}
