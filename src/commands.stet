// Saves the requests that write. **The claims on `carry_out` are the program's main promises.**
//
// Each kind of request has a module in commands/. It edits a draft of the State, which is discarded
// if the request is refused, so none has to undo its earlier edits.
import error
import time
import server/rules
import ./access { Caller }
import ./changes
import ./commands/amendments
import ./commands/answers
import ./commands/hand_pairs
import ./commands/lists { Listing }
import ./commands/unpairing
import ./events { Change }
import ./history
import ./protocol { Acceptance, Amendment, HandBatch, HandPair, Objection, ok_line }
import ./records { RecordId }
import ./refusal { Refusal }
import ./reports
import ./sides { BySide }
import ./specs/hand_pairs_spec
import ./specs/history_spec
import ./specs/rejections_spec
import ./specs/repeats_spec
import ./specs/rights_spec
import ./specs/ties_spec
import ./state { database, PairKey, State }

// A request that writes. A list is normalized first, so that other writers needn't wait for that.
pub type Command =
  | list(as_of: time.Date, corrects: time.Date?, listing: Listing)
  | amend(Amendment)
  | accept(Acceptance)
  | dispute(Objection)
  | pair(HandPair)
  | pair_many(HandBatch)
  | unpair(Objection)

// Carries out the command on a draft of the State, and returns its reply once the edits are on
// disk. If it fails, they're discarded.
pub fn save(caller: Caller, command: Command) -> Text {
  var may_retry = true
  loop {
    return database.change(
      rules.no_caller(),
      (state, tx) => carry_out(edit state, caller, command, tx.now),
    ) catch error.Error(failure) {
      // During a large merge of its files, the store drops a draft that hasn't read them for a
      // second. A full list can take that long to get to its events, and then needs a new draft.
      if may_retry and failure.status == 503 and failure.had_no_effect() {
        Log.line("trying a change again: {failure}")
        may_retry = false
        continue
      }

      Log.line("can't save a change: {failure}")
      fail refusal_for(failure)
    }
  }
}

fn refusal_for(failure: error.Error) -> Refusal {
  if not failure.had_no_effect() {
    Refusal(:unconfirmed, "the request may or may not have been saved")
  } else if failure.status is 503 | 507 {
    Refusal(:try_later, "the server couldn't save the request")
  } else {
    Refusal(:server_fault, "the server failed, and has changed nothing")
  }
}

// Every request that writes goes through this, so what's claimed here holds of them all. The rules'
// numbers are those in NOTES.md, and README.md says what the claims add up to.
fn carry_out(edit state: State, caller: Caller, command: Command, time: Moment) -> Text
    fails Refusal {
  // ## Books and records

  // **Each record is in at most one pair** (rule 1), and is never both paired and unpaired.
  claim if succeeds and (old state).is_valid() { state.is_valid() }

  // **Nothing changes in another book** (rule 6).
  claim if succeeds {
    rights_spec.keeps_other_books(old state, state, caller.book_name)
  }

  // **Nobody amends for the other side** (rule 5).
  claim if succeeds and (old state).is_valid() {
    rights_spec.keeps_list(old state, state, caller.book_name, caller.side.other())
  }

  // **The caller's records become just what it has sent,** and no other request changes them.
  claim if succeeds and (old state).is_valid() {
    match command {
      :list(as_of, _, listing) => state.book(caller.book_name).as_of.of(caller.side) == as_of
        and every id: RecordId {
          rights_spec.gives_terms(old state, state, caller, id, listing.get(id))
        }
      :amend(it) => rights_spec.changes_one_record(
        old state,
        state,
        caller,
        it.record.id,
        it.record.normalize(caller.side),
      )
      else => rights_spec.keeps_list(old state, state, caller.book_name, caller.side)
    }
  }

  // ## Dates

  // **One side alone can't move the shared date back** (rule 8), or change it at all.
  claim if succeeds and (old state).is_valid() {
    (was, now) = ((old state).book(caller.book_name), state.book(caller.book_name))
    rights_spec.shares_date_as_asked(was, now, caller.side, command)
      and rights_spec.goes_back_only_together(was, now, caller.side, command)
  }

  // **Correcting a date disturbs no pair** (rule 9), and nor does any list with the same records.
  claim if succeeds and (old state).is_valid() and command is :list(_, _, listing) {
    rights_spec.keeps_relisted_pairs(old state, state, caller, listing)
  }

  // ## Making and ending pairs

  // **The server breaks no tie** (rule 2), and pairs no records that are rejected (rule 14). Only
  // the pairs that are asked for may do either.
  claim if succeeds and (old state).is_valid() {
    ties_spec.are_unbroken(
      state,
      caller.book_name,
      hand_pairs_spec.last_number(old state, caller.book_name, command),
    )
  }

  // **Each entry of a pair_many is judged as a lone pair would be,** against the book as it stood.
  claim if (old state).is_valid() {
    match command {
      :pair(asked) => if succeeds { hand_pairs_spec.is_allowed(old state, caller, asked) }
      :pair_many(batch) => succeeds
        == (hand_pairs_spec.are_consistent(batch.pairs)
          and every entry in batch.pairs { hand_pairs_spec.is_allowed(old state, caller, entry) })
      else => true
    }
  }

  // **A pair_many that's sent again changes nothing** (rule 13). Saving it spends its entries, and
  // spent entries change nothing.
  claim if succeeds and (old state).is_valid() and command is :pair_many(batch) {
    repeats_spec.are_spent(state, caller, batch.pairs)
      and if repeats_spec.are_spent(old state, caller, batch.pairs) { identical(state, old state) }
  }

  // **That holds whatever the other side has done since** (rule 13), as its entries stay spent.
  claim if succeeds and (old state).is_valid() {
    repeats_spec.keeps_spent(old state, state, caller.book_name, caller.side.other())
  }

  // **A pair ends only if the caller withdraws its record, or rejects it** while it isn't agreed.
  claim if succeeds and (old state).is_valid() {
    rights_spec.ends_pairs_as_asked(old state, state, caller.side, command)
  }

  // **Only an unpair makes a rejection,** so the server can't make one up to break a tie (rule 2).
  claim if succeeds {
    asked = if command is :unpair(it) {
      rejections_spec.rejection_of(old state, caller.book_name, it.pair)
    } else {
      none
    }

    rejections_spec.rejects_only(old state, state, asked)
  }

  // **Nothing that one side lists ends the other's rejections** (rule 14).
  claim if command is :list(_, _, _) | :amend(_) {
    rejections_spec.are_kept(old state, state, caller.side.other())
  }

  // ## Answers and agreement

  // **Nobody answers for the other side** (rule 5), and the caller's answers are just those that it
  // sent. Any other request leaves each pair's ids and answers as they were (rule 1).
  claim if succeeds and (old state).is_valid() {
    if command is :accept(_) | :dispute(_) {
      rights_spec.only_answers(old state, state, caller, command)
        and rights_spec.has_answers(state, caller, command)
    } else {
      rights_spec.only_amends_or_regroups(old state, state, caller.side)
    }
  }

  // **An accept is refused exactly when one of its pairs can't be accepted.**
  claim if command is :accept(acceptance) {
    succeeds == rights_spec.are_acceptable(old state, caller.book_name, acceptance.pairs)
  }

  // **An amendment by either side reopens the saved pair** (rule 3), whichever request made it.
  claim if succeeds and (old state).is_valid() {
    every key: PairKey {
      if (old state).pairs.row(key) is some(was)
          and state.pairs.row(key) is some(now)
          and now.records != was.records {
        now.status() is :differing | :matching
          and now.verdict_of(:bank) is none
          and now.verdict_of(:partner) is none
      }
    }
  }

  // **Nobody is held to terms that they didn't accept** (rule 3). A pair only becomes agreed when
  // the caller accepts it, and the other side had accepted the same records.
  claim if succeeds and (old state).is_valid() {
    every key: PairKey {
      if state.pairs.row(key) is some(now) and now.status() is :agreed {
        (old state).pairs.row(key) is some(was)
          and was.records == now.records
          and was.verdict_of(caller.side.other()) == :accepted
          and (was.verdict_of(caller.side) == :accepted
            or (command is :accept(acceptance) and any seen in acceptance.pairs {
              seen.pair == key.1 and seen.revisions == now.revisions()
            }))
      }
    }
  }

  // ## The history and open disputes

  // **The history only grows** (rule 10), by events of the caller's, in its own book (rule 6).
  claim history_spec.keeps_events(old state, state)
    and history_spec.adds_events_as(old state, state, caller)

  // **Events are numbered without gaps, and their times never go back** (rule 10).
  claim if (old state).has_unbroken_history() { state.has_unbroken_history() }

  // **The new events are exactly the changes that the request made** (rule 11).
  claim if succeeds and (old state).is_valid() {
    every change: Change {
      history_spec.has_new_event(old state, state, change)
        == history_spec.is_made(change, old state, state, caller, command)
    }
  }

  // **A dispute is its own side's to close** (rule 12).
  claim history_spec.keeps_others_disputes(old state, state, caller)

  // **The caller's own disputes open and close just as it asks** (rule 12).
  claim if succeeds and (old state).is_valid() {
    history_spec.changes_disputes_as_asked(old state, state, caller, command)
      and history_spec.settles_disputes(old state, state, caller)
  }

  before = copy state  // This shares the tables' rows, so it's cheap.
  reply = edit_book(edit state, caller, command)
  spec last_chosen = hand_pairs_spec.last_number(before, caller.book_name, command)
  prove if before.is_valid() { ties_spec.are_unbroken(state, caller.book_name, last_chosen) }

  made = changes.made_by(command, caller, before, state)
  prove if before.is_valid() {
    every change in made { history_spec.is_asked_for(change, state, caller, command) }
  } by {
    cases command
  }

  spec edited = state
  history.append(edit state, caller, time, made)
  proof if before.is_valid() {
    history_spec.history_is_apart(edited, state, caller.book_name, last_chosen)
    history_spec.disputes_follow_request(before, state, caller, command, made)
  }

  reply
}

// Makes the request's edits, apart from the history and the open disputes, and returns its reply.
// Its claims are only steps toward those of `carry_out`, and most repeat one of them. They're
// proved here first, since the search is too long once the history has been edited too.
fn edit_book(edit state: State, caller: Caller, command: Command) -> Text fails Refusal {
  // Nobody amends or answers for the other side (rule 5).
  claim if succeeds and (old state).is_valid() {
    rights_spec.keeps_list(old state, state, caller.book_name, caller.side.other())
      and if command is :accept(_) | :dispute(_) {
        rights_spec.only_answers(old state, state, caller, command)
      } else {
        rights_spec.only_amends_or_regroups(old state, state, caller.side)
      }
  }

  // `changes.made_by` looks at everything that the request could have changed (rule 11).
  claim if succeeds and (old state).is_valid() {
    changes.is_in_scope(command, caller, old state, state)
  }

  // These two say that a pair_many that's sent again changes nothing (rule 13).
  claim if succeeds and (old state).is_valid() and command is :pair_many(batch) {
    repeats_spec.are_spent(state, caller, batch.pairs)
      and if repeats_spec.are_spent(old state, caller, batch.pairs) { identical(state, old state) }
  }

  claim if succeeds and (old state).is_valid() {
    repeats_spec.keeps_spent(old state, state, caller.book_name, caller.side.other())
  } by {
    repeats_spec.entries_stay_spent(old state, state, caller.book_name, caller.side.other())
  }

  match command {
    :list(as_of, corrects, listing) =>
      ok_line(lists.replace_list(edit state, caller, as_of, corrects, listing))
    :amend(amendment) => {
      amendments.amend(edit state, caller, amendment)
      ok_line(reports.find(state, caller, caller.side, amendment.record.id))
    }
    :accept(acceptance) => ok_line(answers.accept(edit state, caller, acceptance))
    :dispute(objection) => ok_line(answers.dispute(edit state, caller, objection))
    :pair(asked) => {
      hand_pairs.pair_by_hand(edit state, caller, asked)
      ok_line(reports.find(state, caller, :bank, asked.bank_id))
    }
    :pair_many(batch) => ok_line(hand_pairs.pair_many(edit state, caller, batch.pairs))
    :unpair(objection) => {
      ids = unpairing.unpair(edit state, caller, objection)
      ok_line(BySide.from(side => reports.find(state, caller, side, ids.of(side))))
    }
  }
}
