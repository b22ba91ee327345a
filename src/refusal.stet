// Why a request was refused. The client gets the code and the message.
import json { Json }

pub type Code =
  | bad_request   // The line isn't a valid request.
  | bad_record    // A record's term can't be read, or its id is in the list twice.
  | denied        // The token isn't valid for that side and partner.
  | old_date      // The list is dated before the last shared date, and doesn't correct it.
  | not_found     // The book has no such pair or record.
  | stale         // The request is for a revision that has been replaced, or misses a pair's end.
  | terms_differ  // Terms that differ can't be accepted.
  | conflict      // The record is already paired, or the pair is agreed.
  | too_many      // The caller's side has as many rejections in this book as it may.
  | try_later     // The server can't do it now, and has changed nothing.
  | server_fault  // The server failed, as by breaking one of its rules, and has changed nothing.
  | unconfirmed   // The disk failed, so the request may or may not have been saved.

pub data Refusal is Json { error: Code, message: Text }

pub fn Refusal.new(error: Code, take message: Text) -> Refusal { Refusal { error, message } }
