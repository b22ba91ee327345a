// One side's search for candidates at one distance.
//
// Comparing every record with every other would take minutes on two full lists. Instead, for each
// set of terms that may differ, this groups the records by the rest of their terms.
import ./fingerprints { differs_only_in, Fingerprint, print_distance, term_sets_weighing, without }
import ./matching { Link }
import ./sides { BySide, Side }
import ./terms { Term }

// A record may have more candidates than this, but no more are kept.
const max_candidates = 10

// `free` has the positions in `others` that may be candidates.
pub type Search {
  side: Side,
  own: [Fingerprint],
  others: [Fingerprint],
  free: [Size],
  rejected: read Set<Link>,
}

pub fn Search.new(
  side: Side,
  prints: BySide<List<Fingerprint>>,
  free: BySide<List<Size>>,
  rejected: Set<Link>,
) -> Search {
  Search {
    side,
    own: prints.of(side),
    others: prints.of(side.other()),
    free: free.of(side.other()),
    rejected,
  }
}

spec fn Search.allows(self, seeker: Size, other: Size) -> Bool {
  @free.has(other) and not @rejected.has(BySide.facing(@side, seeker, other))
}

spec fn Search.is_in_range(self) -> Bool {
  every other in @free { other < @others.size }
}

// Gives each record that has no candidates the free records at a distance of `reach`, or ten of
// them.
pub fn Search.run(self, reach: Int, edit found: List<List<Size>>) {
  proved require @is_in_range() and found.size == @own.size
  claim found.size == old found.size
  claim every at in 0..found.size {
    if (old found)[at].is_empty() {
      (every other in found[at] {
        @allows(at, other) and print_distance(@own[at], @others[other]) <= reach
      })
        and (found[at].size >= 10 or every other in @free {
          if @allows(at, other) and print_distance(@own[at], @others[other]) == reach {
            found[at].has(other)
          }
        })
    } else {
      found[at] == (old found)[at]
    }
  }

  var seekers = List<Size>()
  for at in 0..found.size {
    invariant every each: Size { seekers.has(each) == (each < at and found[each].is_empty()) }

    if found[at].is_empty() { seekers.push(at) }
  }

  if seekers.is_empty() { return }
  sets = term_sets_weighing(reach)
  for done, ignored in sets {
    invariant every at in 0..found.size { seekers.has(at) or found[at] == (old found)[at] }

    invariant every at in seekers {
      found[at].size >= 10 or every other in @free {
        if @allows(at, other)
            and sets[..done].any(set => differs_only_in(@own[at], @others[other], set)) {
          found[at].has(other)
        }
      }
    }

    @add_matches(ignored, seekers, edit found)
  }
}

// Adds each free record that differs from a seeker only in the ignored terms.
fn Search.add_matches(self, ignored: [Term], seekers: [Size], edit found: List<List<Size>>) {
  proved require @is_in_range()
    and found.size == @own.size
    and every at in seekers { at < found.size }
  claim found.size == old found.size
  claim every at in 0..found.size {
    if seekers.has(at) {
      @has_added(ignored, at, (old found)[at], found[at])
    } else {
      found[at] == (old found)[at]
    }
  }

  groups = @free.group_by(at => without(@others[at], ignored))
  for done, seeker in seekers {
    invariant found.size == old found.size
    invariant every at in 0..found.size {
      if seekers[..done].has(at) {
        @has_added(ignored, at, (old found)[at], found[at])
      } else {
        found[at] == (old found)[at]
      }
    }

    group = groups.get(without(@own[seeker], ignored)) else continue
    prove every other: Size {
      group.has(other)
        == (@free.has(other) and differs_only_in(@own[seeker], @others[other], ignored))
    }

    @add_group(seeker, group, edit found[seeker])
  }
}

spec fn Search.has_added(
  self,
  ignored: [Term],
  seeker: Size,
  before: [Size],
  after: [Size],
) -> Bool {
  after.size >= before.size
    and (every other in before { after.has(other) })
    and (every other in after {
      before.has(other)
        or (@allows(seeker, other) and differs_only_in(@own[seeker], @others[other], ignored))
    })
    and (after.size >= 10 or every other in @free {
      if @allows(seeker, other) and differs_only_in(@own[seeker], @others[other], ignored) {
        after.has(other)
      }
    })
}

fn Search.add_group(self, seeker: Size, group: [Size], edit found: List<Size>) {
  claim found.size >= old found.size and every other in old found { found.has(other) }
  claim every other in found {
    (old found).has(other)
      or (group.has(other) and not @rejected.has(BySide.facing(@side, seeker, other)))
  }

  claim found.size >= 10 or every other in group {
    found.has(other) or @rejected.has(BySide.facing(@side, seeker, other))
  }

  for other in group {
    if found.size == max_candidates { break }
    if not @rejected.has(BySide.facing(@side, seeker, other)) { found.push_unique(other) }
  }
}
