// Scenes read the emails about games with these.
import server/scenarios { Checkpoint, OutgoingCall }
import ./account { address_of }

// Leaves out codes to join, invitations and password resets.
pub fn inbox(since: Checkpoint, name: Str) -> List<OutgoingCall> {
  since.outgoing_calls("MAIL {address_of(name)}").filter(it => it.body.contains("/games/"))
}

// Which emails they've had, such as "Your move", in order.
pub fn titles(since: Checkpoint, name: Str) -> List<Text> {
  inbox(since, name).map(it => Text(it.header("subject").cut(':').0))
}

// The lines of their latest email that come before its links.
pub fn news(since: Checkpoint, name: Str) -> List<Text> {
  latest = copy inbox(since, name).last() else panic("{name} has no email")
  latest.body.cut_text("Open the game:").0
    .lines()
    .filter(it => not it.is_blank())
    .map(it => Text(it))
}
