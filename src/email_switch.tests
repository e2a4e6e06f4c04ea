import test_tabs
import server/scenarios { Call, anonymous, checkpoint, move_clock, set_peer, start, wait }
import server/two_worlds
import ./account { address_of, mailed_code, signed_in }
import ./earlier_release { save_as_earlier_release }
import ./endings
import ./game_mail { inbox, titles }
import ./games { make_moves, moving }
import ./main { play, play_unstarted }
import ./pairing { new_game }
import ./people { id_of }
import ./reset { use_reset_links }

with scenarios, test_tabs

const switch = "Email me about my games"

test "the switch starts on, for an earlier account too, and each person has their own" {
  play_unstarted(() => {
    save_as_earlier_release("", (_, _) => {})
    start([])
    tab = signed_in("Bo").open_tab("/account")
    expect tab.is_checked(switch)
    tab.click(switch)
    tab.reload()
    expect not tab.is_checked(switch)
    expect signed_in("Ann").open_tab("/account").is_checked(switch)
    tab.click(switch)
    tab.reload()
    expect tab.is_checked(switch)
  })
}

test "what falls due while the switch is off is never sent, and what's due later is" {
  play(() => {
    ((ann, bo, id), since) = (new_game(), checkpoint())
    bo.send(Server.email_switch.set(false))
    make_moves(ann, bo, id, "A1 D1 A2")
    start([])
    wait(150h)
    expect inbox(since, "Bo").is_empty()
    bo.send(Server.email_switch.set(true))
    wait(17h)
    expect inbox(since, "Bo").is_empty()
    wait(62m)
    expect titles(since, "Bo") == ["Time is up"]
  })
}

test "a disabled player gets nothing, and their opponent still gets Time is up" {
  play(() => {
    ((ann, bo, id), since) = (new_game(), checkpoint())
    make_moves(ann, bo, id, "A1 D1 A2")
    set_bos_emails(:account, false)
    wait(168h + 2m)
    ann.send(Server.endings.resign(id))
    wait(2m)
    expect inbox(since, "Bo").is_empty() and titles(since, "Ann") == ["Time is up"]
  })
}

type Way = switch | account

// Returns the request that turns Bo's emails on or off in that way.
fn switching(way: Way, is_on: Bool) -> Call {
  if way is :switch {
    return signed_in("Bo").new_call(Server.email_switch.set(is_on))
  }

  admin = signed_in("admin")
  admin.new_call(Server.people.set_disabled(id_of(admin, "Bo"), not is_on))
}

fn set_bos_emails(way: Way, is_on: Bool) { expect switching(way, is_on).send().status() == 200 }

test "unsent emails are dropped, even if emails are back on before the relay is" {
  play(() => {
    ((ann, bo, id), since, way) = (new_game(), checkpoint(), each(Way.switch, Way.account))
    make_moves(ann, bo, id, "A1 D1 A2")
    set_peer("smtp", :down)
    if each(false, true) { ann.send(Server.endings.resign(id)) }
    wait(20m)
    set_bos_emails(way, false)
    set_bos_emails(way, true)
    set_peer("smtp", :ok)
    wait(1h)
    expect inbox(since, "Bo").is_empty()
  })
}

test "an email that fell due just before emails came back on isn't sent, though its reminder is late" {
  play(() => {
    ((ann, bo, id), since, way) = (new_game(), checkpoint(), each(Way.switch, Way.account))
    make_moves(ann, bo, id, "A1 D1 A2")
    set_bos_emails(way, false)

    // Signing in saves a change, which would wake the reminder.
    turning_on = switching(way, true)
    move_clock(169h)
    expect turning_on.send().status() == 200
    wait(2m)
    expect inbox(since, "Bo").is_empty() and titles(since, "Ann") == ["Time is up"]
  })
}

test "enabling an account leaves its switch off" {
  play(() => {
    ((ann, _, id), since) = (new_game(), checkpoint())
    set_bos_emails(:switch, false)
    set_bos_emails(:account, false)
    set_bos_emails(:account, true)
    ann.send(moving(id, 0, "A1"))
    wait(17m)
    expect inbox(since, "Bo").is_empty()
  })
}

test "a password reset is mailed to someone whose emails are off" {
  play(() => {
    ((_, bo, _), since) = (new_game(), checkpoint())
    bo.send(Server.email_switch.set(false))
    anonymous().send(Server.reset.send_link(address_of("Bo")))
    anonymous().send(Server.reset.set_password(mailed_code("Bo", since), "another-password"))
  })
}

test "not even an opponent or an admin can tell that someone's emails are off" {
  set_time_limit(5m)
  two_worlds.run(play, worlds => {
    (ann, bo, _) = new_game()
    outsiders = [bo, signed_in("admin"), anonymous()]
    _ = worlds.secretly(
      owner: ann,
      outsiders: outsiders,
      () => ann.post_call(Server.email_switch.set(false)),
    )

    use_reset_links(outsiders)
  })
}
