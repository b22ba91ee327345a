// A caller who hasn't signed in, for tests that call the commands directly.
pub fn caller_for(partner: Str, side: Side) -> Caller { Caller { partner, side, token_name: "" } }
