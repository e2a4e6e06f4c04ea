// An email that goes out of date while it's being sent. The usual fake relay is only slow once it
// has the whole email, so this scene plays the relay itself, a line at a time.
import server/scenarios { close, listen_at, start, wait, write_bytes_until }
import ../account { signed_in }
import ../earlier_release { save_as_earlier_release }
import ../email_switch
import ../endings { calling_off }
import ../main { play_unstarted }

with scenarios

const end_of_email = "\r\n.\r\n"

// Gives the server this answer, and returns what it sends next. That stops short of `ending` if the
// server hangs up, or doesn't call within an hour.
fn answer(line: Str, ending: Str = "\r\n") -> Text {
  heard = write_bytes_until("relay", "{line}\r\n", 1h, reply => reply.bytes().ends_with(ending))
  heard.bytes().utf8_lossy()
}

test "an email is never finished if its reader turns emails off while the relay keeps it waiting" {
  play_unstarted(relay: "127.0.0.1:2525", () => {
    // Joining would take a mailed code, so the accounts and their new game are saved directly.
    save_as_earlier_release("", (_, _) => {})
    start([])
    (ann, bo, turns_off) = (signed_in("Ann"), signed_in("Bo"), each(false, true))
    listen_at("relay", 2525)
    ann.send(calling_off("1", 0))
    expect answer("220 Ready").starts_with("EHLO")
    expect answer("250 Hello").starts_with("MAIL FROM")
    expect answer("250 OK") == "RCPT TO:<bo@example.com>\r\n"

    wait(1s)
    if turns_off { bo.send(Server.email_switch.set(false)) }
    wait(2s)
    expect answer("250 OK") == "DATA\r\n"
    email = answer("354 Go ahead", ending: end_of_email)
    expect email.ends_with(end_of_email) == not turns_off
    if not turns_off {
      expect email.contains("Subject: Game over: your game with Ann")
      expect answer("250 Sent") == "QUIT\r\n"
    }

    // Either way, there's no second try.
    close("relay")
    listen_at("relay", 2525)
    expect answer("220 Ready") == ""
  })
}
