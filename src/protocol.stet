// Reads requests. README.md lists them.
import ./access { Role }
import ./refusal { Refusal }

// The first line of a connection gives a role and a token.
pub fn parse_sign_in(line: [u8]) -> (Role, Text) {
  text = line.utf8() else fail Refusal.denied
  ["AUTH", role, token] = text.words().list()[..] else fail Refusal.denied
  (Role.from_name(role) else fail Refusal.denied, token)
}
