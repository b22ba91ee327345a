// Keeps the list of open disputes. A dispute belongs to a record and not to its pair, so the other
// side can't get rid of it by ending the pair.
import ./events { Event }
import ./pairs { Answer }
import ./state { Dispute, EventKey, Opening, record_key, State }

// Opens, rewords or closes a dispute of the event's own side, if the event calls for that.
pub fn follow(edit state: State, key: EventKey, event: Event) {
  (book_name, number) = key
  match event.change {
    :answered(pair, Answer { verdict, .. }) => {
      own = record_key(book_name, event.side, pair.ids.of(event.side))
      :disputed(reason) = verdict else return state.disputes.remove(own)
      if not state.disputes.update(own, dispute => dispute.reason = reason) {
        state.disputes.insert(own, Dispute { reason, opened: Opening { number, at: event.at } })
      }
    }
    :withdrawn(record) => state.disputes.remove(record_key(book_name, event.side, record.id))
    :dated(_) | :ended(_, _) | :added(_) | :amended(_, _) | :paired(_, _) => {}
  }
}
