// Lists the layouts that a study tries. A layout is the candidates that it builds.
import ./plan { Candidate }

// Whether `picked` is some of these items, in their order.
spec fn is_choice<T: Exact>(picked: [T], items: [T]) -> Bool {
  if picked.is_empty() { return true }
  if items.is_empty() { return false }
  (last, earlier) = (items[items.size - 1], items[..items.size - 1])
  is_choice(picked, earlier)
    or (identical(picked[picked.size - 1], last) and is_choice(picked[..picked.size - 1], earlier))
}

// Every choice of at most `most` items, starting with the empty one.
fn choices<T: Copy + Owned>(items: [T], most: Int) -> List<List<T>> {
  claim result.size > 0 and result[0].is_empty()
  claim every i in 1..result.size { 1 <= result[i].size <= most and is_choice(result[i], items) }
  claim every picked: List<T> {
    if picked.size <= most and is_choice(picked, items) {
      any each in result { identical(each, picked) }
    }
  }

  var found: List<List<T>> = [[]]
  for done, item in items {
    // All that's found is a choice of the items so far.
    invariant every i in 1..found.size {
      1 <= found[i].size <= most and is_choice(found[i], items[..done])
    }

    // And every such choice is found.
    invariant every picked: List<T> {
      if picked.size <= most and is_choice(picked, items[..done]) {
        any each in found { identical(each, picked) }
      }
    }

    spec before = found
    for earlier in 0..found.size {
      // The choices without this item stay where they are.
      invariant found.size >= before.size and identical(found[..before.size], before)
      invariant every i in 0..earlier {
        if before[i].size < most {
          any each in found { identical(each, before[i] + [item]) }
        }
      }

      if found[earlier].size < most { found.push(found[earlier] + [item]) }
    }
  }

  found
}

pub spec fn has_promised(layout: [Candidate], promised: Text?) -> Bool {
  if promised is some(name) {
    any candidate in layout { candidate.name == name }
  }
}

// A choice of 1 to `together` candidates, which includes the promised one if there is one.
pub spec fn is_wanted(
  layout: [Candidate],
  candidates: [Candidate],
  together: Int,
  promised: Text?,
) -> Bool {
  1 <= layout.size <= together and is_choice(layout, candidates) and has_promised(layout, promised)
}

// The dock with no new opening comes first, whatever is promised.
pub fn layouts_to_try(
  candidates: [Candidate],
  together: Int,
  promised: Text?,
) -> List<List<Candidate>> {
  claim result.size > 0 and result[0].is_empty()
  claim every i in 1..result.size { is_wanted(result[i], candidates, together, promised) }
  claim every layout: List<Candidate> {
    if is_wanted(layout, candidates, together, promised) {
      any each in result { identical(each, layout) }
    }
  }

  var layouts = choices(candidates, together)
  if promised is some(name) {
    layouts.retain(built => built.is_empty() or built.any(candidate => candidate.name == name))
  }

  layouts
}
