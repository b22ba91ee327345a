// Why `find_candidates` breaks no tie. Each round accounts for the records at one more distance.
part of matching

spec fn Matching.is_settled(self, reach: Int) -> Bool {
  @is_side_settled(:bank, reach) and @is_side_settled(:partner, reach)
}

// Each record has listed every rival that's closer than `reach`, unless its list is full, it has a
// closer candidate, or the rival has a closer counterpart.
spec fn Matching.is_side_settled(self, side: Side, reach: Int) -> Bool {
  @candidates.of(side).size == @lists.of(side).size
    and (every at, found in @candidates.of(side) {
      every other in found { @allows(side, at, other) and @gap(side, at, other) < reach }
    })
    and every at, found in @candidates.of(side) {
      found.size >= 10 or every rival: Size {
        if @allows(side, at, rival) and @gap(side, at, rival) < reach {
          found.has(rival)
            or (found.size > 0 and @gap(side, at, found[0]) < @gap(side, at, rival))
            or @has_closer_counterpart(side.other(), rival, @gap(side, at, rival))
        }
      }
    }
}

// Each record that had no candidates now has the free ones at a distance of `reach`, or ten of
// them.
spec fn Matching.leads_to(self, after: Candidates, side: Side, reach: Int) -> Bool {
  after.of(side).size == @candidates.of(side).size and every at, found in after.of(side) {
    if @candidates.of(side)[at].is_empty() {
      (every other in found { @allows(side, at, other) and @gap(side, at, other) <= reach })
        and (found.size >= 10 or every rival: Size {
          if @allows(side, at, rival) and @gap(side, at, rival) == reach {
            found.has(rival) or any other: Size { @are_chosen(side.other(), rival, other) }
          }
        })
    } else {
      found == @candidates.of(side)[at]
    }
  }
}

proof fn round_settles(before: Matching, candidates: Candidates, reach: Int) {
  require before.is_settled(reach)
  require before.leads_to(candidates, :bank, reach) and before.leads_to(candidates, :partner, reach)
  claim Matching { ..before, candidates }.is_settled(reach + 1)

  side_settles(before, candidates, :bank, reach)     // A round has to settle both sides.
  side_settles(before, candidates, :partner, reach)  // The argument is the same for each side.
}

proof fn side_settles(before: Matching, candidates: Candidates, side: Side, reach: Int) {
  require before.is_side_settled(side, reach) and before.is_side_settled(side.other(), reach)
  require before.leads_to(candidates, side, reach)
    and before.leads_to(candidates, side.other(), reach)
  claim Matching { ..before, candidates }.is_side_settled(side, reach + 1)

  after = Matching { ..before, candidates }
  prove every at: Size {
    every other: Size {
      if before.are_chosen(side.other(), at, other) {
        after.are_chosen(side.other(), at, other) and before.gap(side.other(), at, other) < reach
      }
    }
  }
}
