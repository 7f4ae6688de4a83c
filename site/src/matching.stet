// Chooses as many fits as can be made together. Each one saves a nest, so this is a maximum
// matching of dolls to hollows. That it's the most isn't proved, since target.stet checks that.
import ./packing { Fit }

// Some dolls and some hollows, such that every fit uses at least one of them. Each can only be
// used once, so no more fits can be made together than there are of these.
pub data Bottleneck { dolls: List<Int>, hollows: List<Int> }

pub fn Bottleneck.size(self) -> Int { @dolls.size + @hollows.size }

pub fn Bottleneck.catches(self, fit: Fit) -> Bool {
  @dolls.has(fit.inner) or @hollows.has(fit.outer)
}

pub fn most_fits(known: [Fit]) -> List<Fit> {
  claim every fit in result { known.has(fit) }

  var by_hollow = Map<Int, Fit>()
  for doll in Set.of(known.map(fit => fit.inner)) {
    var tried = List<Int>()
    _ = find_room(doll, known, edit by_hollow, edit tried)
  }

  by_hollow.values().sorted_by(fit => fit.inner)
}

// Gives a doll a hollow, moving whoever is in it to another if that's what it takes.
fn find_room(
  doll: Int,
  known: [Fit],
  edit by_hollow: Map<Int, Fit>,
  edit tried: List<Int>,
) -> Bool {
  proved require every _, fit in by_hollow { known.has(fit) }
  claim every _, fit in by_hollow { known.has(fit) }

  for fit in known {
    if fit.inner != doll or tried.has(fit.outer) { continue }
    tried.push(fit.outer)
    tenant = by_hollow.get(fit.outer)?.inner
    if tenant is some(other) and not find_room(other, known, edit by_hollow, edit tried) {
      continue
    }

    by_hollow[fit.outer] = fit
    return true
  }

  false
}

// By König's theorem, a largest choice of fits has a bottleneck of the same size. It's made of the
// hollows that the dolls who were left out compete for, and the dolls in the other hollows.
pub fn bottleneck_of(known: [Fit], chosen: [Fit]) -> Bottleneck {
  proved require every fit in chosen { known.has(fit) }

  var by_hollow = Map.of(chosen, fit => (fit.outer, fit)), hollows = List<Int>()
  for fit in known {
    if not chosen.any(made => made.inner == fit.inner) {
      _ = find_room(fit.inner, known, edit by_hollow, edit hollows)
    }
  }

  dolls = chosen.filter(fit => not hollows.has(fit.outer)).map(fit => fit.inner)
  Bottleneck { dolls, hollows }
}
