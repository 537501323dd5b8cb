// Ids that come from what they name, so that the same thing always has the same key, and can't be
// stored or worked out twice.
import codec
import sha256

// `parent_id` is that of the team or the trace that the thing is under.
pub fn of_contents(parent_id: Str, contents: Str) -> Text {
  codec.hex(sha256.sha256("{parent_id}/{contents}")[..16])
}

// The runtime knows a team by a number, which can't be 0.
pub fn tenant_number(team_id: Str) -> Int {
  bits = sha256.sha256(team_id).be64(0) else panic("a hash has 32 bytes")
  Int(bits >> 2) + 1
}

expect tenant_number("red") != tenant_number("blue")
expect of_contents("red", "a") == of_contents("red", "a") and of_contents("red", "a").size == 32
expect of_contents("red", "a") != of_contents("red", "b")
expect of_contents("red", "a") != of_contents("blue", "a")
