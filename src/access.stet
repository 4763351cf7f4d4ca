// Who may connect, and as what.
import json
import net
import settings
import server/auth_throttle
import server/config
import ./refusal { Refusal }

pub type Role = team | partner

pub type Caller = team | partner(name: Text)

pub type Accounts { team: config.Tokens, partners: config.Tokens }

pub fn Accounts.from_env() -> Accounts {
  team = read_tokens("TEAM_TOKENS")
  partners = read_tokens("PARTNER_TOKENS")
  if team.overlaps(partners) {
    fail config.exit_error(2, "a token is in both TEAM_TOKENS and PARTNER_TOKENS")
  }

  Accounts { team, partners }
}

// A wrong separator runs two pairs together, which leaves a colon in the first one's token.
fn read_tokens(variable: Literal) -> config.Tokens {
  tokens = config.tokens_from_env(variable)
  list = settings.secret(variable) else panic("the tokens were just read from it")
  if has_colon_in_token(list.expose()) {
    fail config.invalid(variable, "a token has a colon in it. Put commas between name:token pairs")
  }

  tokens
}

// A list is either name:token pairs, or a JSON object from each token to its name.
fn has_colon_in_token(list: Str) -> Bool {
  if json.try_decode<Map<Text, Text>>(list) is some(names) {
    return names.any((token, _) => token.has(':'))
  }

  list.split(',').any(pair => pair.count(":") > 1)
}

pub fn Accounts.partner_names(self) -> List<Text> { @partners.names() }

pub fn Accounts.sign_in(self, socket: net.Conn, role: Role, token: Str) -> Caller {
  // A caller's token has been found among those of its own role, and under a partner's own name.
  claim if succeeds {
    any auth_throttle.verify_token_text(_, given, tokens) returned verdict {
      given == token and verdict is :valid(owner) and match result {
        :team => identical(tokens, @team)
        :partner(name) => identical(tokens, @partners) and name == owner
      }
    }
  }

  match role {
    :team => {
      _ = owner_of(token, @team, socket)
      :team
    }
    :partner => :partner(owner_of(token, @partners, socket))
  }
}

fn owner_of(token: Str, tokens: config.Tokens, socket: net.Conn) -> Text {
  match auth_throttle.verify_token_text(socket, token, tokens) {
    :valid(name) => name
    :invalid => fail Refusal.denied
    :try_later => fail Refusal.later
  }
}
