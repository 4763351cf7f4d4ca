// Who may connect, and as what.
import net
import server/auth_throttle
import server/config
import ./refusal { Refusal }

pub type Role = team | partner

pub type Caller = team | partner(name: Text)

pub type Accounts { team: config.Tokens, partners: config.Tokens }

pub fn Accounts.from_env() -> Accounts {
  team = config.tokens_from_env("TEAM_TOKENS")
  partners = config.tokens_from_env("PARTNER_TOKENS")
  if team.overlaps(partners) {
    fail config.exit_error(2, "a token is in both TEAM_TOKENS and PARTNER_TOKENS")
  }

  Accounts { team, partners }
}

pub fn Accounts.partner_names(self) -> List<Text> { @partners.names() }

pub fn Accounts.sign_in(self, socket: net.Conn, role: Role, token: Str) -> Caller {
  // A caller's token has been found among those of its own role, and under a partner's own name.
  claim if succeeds {
    any auth_throttle.verify_token_text(_, given, tokens) returned verdict {
      given == token and verdict is :valid(owner) and match result {
        :team => identical(tokens, @team)
        :partner(name) => identical(tokens, @partners) and name == owner
      }
    }
  }

  match role {
    :team => {
      _ = owner_of(token, @team, socket)
      :team
    }
    :partner => :partner(owner_of(token, @partners, socket))
  }
}

fn owner_of(token: Str, tokens: config.Tokens, socket: net.Conn) -> Text {
  match auth_throttle.verify_token_text(socket, token, tokens) {
    :valid(name) => name
    :invalid => fail Refusal.denied
    :try_later => fail Refusal.later
  }
}
