// Decides who a caller is.
import net
import tls
import server/auth_throttle
import server/config
import ./protocol { Hello }
import ./refusal { Refusal }
import ./sides { BySide, Side }

pub type Credentials {
  tokens: BySide<config.Tokens>,
  pub readonly identity: tls.Identity?,  // none only if the operator has turned TLS off
}

pub fn read_credentials() -> Credentials {
  bank = config.tokens_from_env("BANK_TOKENS")
  partner = config.tokens_from_env("PARTNER_TOKENS")
  if bank.overlaps(partner) {
    fail config.invalid("PARTNER_TOKENS", "it has a token that's also in BANK_TOKENS")
  }

  identity = config.identity_from_settings("NO_TLS", "TLS_CERT", "TLS_KEY")
  Credentials { tokens: BySide { bank, partner }, identity }
}

// Permission to speak for one side in the book that the bank keeps with one partner.
pub type Caller {
  pub readonly book_name: Text,  // which is that partner's name in PARTNER_TOKENS
  pub readonly side: Side,
  pub readonly token_name: Text,
}

// A partner's token opens its own book, and the bank's opens any partner's.
pub fn sign_in(socket: net.Conn, hello: Hello, credentials: Credentials) -> Caller {
  // **A partner's token opens only its own book,** and a side's token speaks only for that side.
  claim if succeeds {
    any auth_throttle.verify_token_text(_, token, tokens) returned answer {
      token == hello.token
        and identical(tokens, credentials.tokens.of(result.side))
        and answer is :valid(name)
        and name == result.token_name
        and (result.side is :bank or name == result.book_name)
    }
  }

  tokens = credentials.tokens
  denial = Refusal(:denied, "the token isn't valid for that side and partner")
  name = match auth_throttle.verify_token_text(socket, hello.token, tokens.of(hello.side)) {
    :valid(name) => name
    :invalid => fail denial
    :try_later => fail Refusal(:try_later, "too many wrong tokens have come from this address")
  }

  is_allowed = match hello.side {
    :bank => tokens.partner.has(hello.book_name)
    :partner => name == hello.book_name
  }

  if not is_allowed { fail denial }
  Caller { book_name: hello.book_name, side: hello.side, token_name: name }
}
