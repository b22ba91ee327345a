// Carries out an `unpair`, which ends a pair and leaves a rejection of its two records.
import ../access { Caller }
import ../pairing
import ../protocol { Objection }
import ../records { RecordId }
import ../refusal { Refusal }
import ../rejections
import ../sides { BySide }
import ../specs/rejections_spec
import ../specs/repeats_spec
import ../specs/rights_spec
import ../specs/ties_spec
import ../state { State }

// Ends a pair whose records aren't the same contract. Returns their ids. `quota` is only there
// for tests, which would take too long to reach the real one.
pub fn unpair(
  edit state: State,
  caller: Caller,
  request: Objection,
  quota: Int = rejections.max_per_side,
) -> BySide<RecordId> {
  claim if succeeds {
    rights_spec.is_regrouping(old state, state, caller.book_name)
  }

  claim rejections_spec.rejects_only(
    old state,
    state,
    rejections_spec.rejection_of(old state, caller.book_name, request.pair),
  )
  claim if succeeds and (old state).is_valid() {
    ties_spec.are_unbroken(state, caller.book_name, (old state).book(caller.book_name).last_pair)
  }

  claim if succeeds {
    rights_spec.ends_pairs_as_asked(old state, state, caller.side, :unpair(request))
  }

  claim if succeeds and (old state).is_valid() {
    repeats_spec.notes_endings(old state, state, caller.book_name, caller.side.other())
  }

  claim if succeeds {
    rejections_spec.rejection_of(old state, caller.book_name, request.pair) is some(key)
      and state.rejections.row(key)?.by == caller.side
  }

  // **Only the caller's own rejections can stop it from ending a pair that isn't agreed.**
  spec may_end = (old state).pairs.row((caller.book_name, request.pair)) is some(asked)
    and asked.revisions() == request.revisions
    and asked.status() != :agreed
  spec has_room = rejections_spec.own_count(old state, caller) < quota
  claim succeeds == (may_end and has_room)
  claim (fails Refusal { error: :too_many, .. }) == (may_end and not has_room)

  pair = state.pair(caller.book_name, request.pair)
  pair.check_current(request.revisions)
  if pair.status() is :agreed {
    fail Refusal(:conflict, "pair {request.pair} is agreed, so dispute it first")
  }

  ids = pair.ids()
  rejections.add(edit state, caller, ids, quota)
  pairing.split(edit state, caller.book_name, request.pair, caller.side, :rejected(request.reason))
  pairing.match_unpaired(edit state, caller.book_name)
  ids
}
