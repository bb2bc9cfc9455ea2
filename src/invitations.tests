// Getting in, for someone who was added by their address and had no account.
import calls { CallError }
import tasks
import test_tabs { BrowserTab, css }
import server/scenarios {
  Checkpoint, Reply, anonymous, checkpoint, kill, set_disk_fault, start, wait,
}
import ./account { joined, signed_in }
import ./branches
import ./central { chain, dates, four_weeks }
import ./closures { reschedule_to }
import ./main { play }
import ./matching { outcome }
import ./member_mail { from_now_on, mail_to, only_mail }
import ./mine
import ./people { id_of, set_disabled_for }
import ./publishing { publishing }
import ./rankings { choosing, ranker }
import ./region { Region }
import ./regulars { add_to_list, listing_of, removal }
import ./reset

fn forget(name: Str) -> Reply {
  anonymous().post_call(Server.reset.send_link("{name}@example.com"))
}

// The code in each link to choose a password that they've been mailed.
fn links_to(name: Str, since: Checkpoint) -> List<Text> {
  mail_to(name, since).filter_map(it => Text(try it.lines()[0].cut_text("/reset#").1))
}

fn only_link_to(name: Str, since: Checkpoint) -> Text {
  [code] = links_to(name, since) else panic("{name} should have one link")
  copy code
}

fn use_link(code: Str) fails CallError {
  anonymous().send(Server.reset.set_password(code, "a-password"))
}

fn mentions_a_link(mail: Str) -> Bool { mail.contains("link") or mail.contains("password") }

fn marked(tab: BrowserTab) -> List<Text> {
  tab.texts(css("tbody tr:has(.invited) td:nth-child(2)"))
}

test "a member with no account is asked to rank, and can get in once the invitation has expired"
    with scenarios, test_tabs {
  play(() => {
    region = central.set_up()
    _ = ranker(region, "di", "2020-01-01", ["Yoga"])
    var since = from_now_on()
    add_to_list(region, "ed", "2001-01-01")
    mailed = mail_to("ed", since)
    expect mailed.size == 2 and links_to("ed", since).size == 1
    request = mailed.first_where(it => it.contains("Please rank")) else panic("he wasn't asked")
    expect request.starts_with("Central closes on 2027-03-01.")
      and request.contains("by 2027-01-25")
    expect request.contains("https://app.example/forgot-password")
    var tab = region.regional.open_tab("/closures/{region.closure}/members")
    expect marked(tab) == ["ed@example.com"] and tab.is_visible("Hasn't accepted yet")
    tab.close()

    wait(24h * 8)
    since = checkpoint()
    _ = forget("ed")
    wait(1m)
    _ = forget("ed")
    use_link(only_link_to("ed", since))
    tab = region.regional.open_tab("/closures/{region.closure}/members")
    expect marked(tab).is_empty() and tab.is_visible("ed@example.com")
    signed_in("ed").send(choosing(region, "Yoga"))
    expect outcome(region) == ["ed: Yoga", "di: -"]
  })
}

test "a latecomer who has no account is told to take a class, as well as being invited"
    with scenarios {
  play(() => {
    (region, since) = (central.published(chain), from_now_on())
    add_to_list(region, "ed", "2001-01-01")
    to_ed = mail_to("ed", since)
    expect to_ed.size == 2 and to_ed.count(it => it.contains("take any class that has room")) == 1
  })
}

test "a member who hasn't accepted doesn't hold up publishing, and is told of a link until they do"
    with scenarios {
  play(() => {
    region = central.set_up()
    _ = ranker(region, "di", "2020-01-01", ["Yoga"])
    at_first = checkpoint()
    add_to_list(region, "ed", "2001-01-01")
    var since = from_now_on()
    region.regional.send(publishing(region))
    expect outcome(region) == ["ed: -", "di: Yoga"]
    (to_ed, to_di) = (only_mail("ed", since), only_mail("di", since))
    expect to_ed.contains("You have no classes in your ranking.")
    expect to_ed.contains("You can take any class that has room.")
    expect to_ed.contains("get a new link at https://app.example/forgot-password")
    expect to_di.starts_with("You have a place in Yoga") and not mentions_a_link(to_di)

    use_link(only_link_to("ed", at_first))
    since = from_now_on()
    reschedule_to(region, dates("2027-03-01", "2027-04-05"))
    about_dates = only_mail("ed", since)
    expect about_dates.contains("reopens on 2027-04-05") and not mentions_a_link(about_dates)
  })
}

test "a new link ends the first, and withdrawing the invitation ends both and frees the address"
    with scenarios {
  play(() => {
    (region, since) = (central.set_up(), checkpoint())
    add_to_list(region, "ed", "2001-01-01")
    wait(24h)
    _ = forget("ed")
    [first, second] = links_to("ed", since) else panic("he should have two links")
    expect use_link(first) fails e and e.kind is :invalid

    is_withdrawn = each(false, true)
    if is_withdrawn {
      region.regional.send(removal(region, "ed"))
      region.regional.send(Server.people.withdraw(id_of(region.regional, "ed")))
      expect use_link(second) fails e and e.kind is :invalid
      joined("ed").send(Server.mine.sign_up(region.closure))
      expect listing_of(region, "ed").joined is none
    } else {
      use_link(second)
      signed_in("ed").send(choosing(region, "Yoga"))
    }
  })
}

test "an expired invitation stays so for a manager or someone who's off the list, with the same reply"
    with scenarios {
  play(() => {
    region = central.set_up()
    for name in ["ed", "fay"] { add_to_list(region, name, "2001-01-01") }
    region.regional.send(removal(region, "fay"))
    region.regional.send(Server.people.invite("gus", "gus@example.com", :regional_manager))
    wait(24h * 8)
    (since, to_stranger) = (checkpoint(), forget("nobody"))
    for name in ["ed", "fay", "gus"] {
      reply = forget(name)
      expect reply.status() == 200 and reply.body == to_stranger.body
    }

    expect links_to("ed", since).size == 1 and since.outgoing_calls("MAIL").size == 1
  })
}

// ## Whatever has happened to an invitation

type Event =
  | added
  | taken_off
  | made_regional
  | demoted
  | appointed
  | dismissed
  | disabled
  | enabled
  | closure_ends
  | closure_resumes

type Events = List<Event> where it.size <= 6

// What's so of Ed, who has been invited and hasn't accepted.
data Invitee {
  is_listed: Bool = false,
  is_regional: Bool = false,
  runs_branch: Bool = false,
  is_disabled: Bool = false,
  is_over: Bool = false,
}

fn Invitee.is_owed_a_way_in(self) -> Bool {
  @is_listed and not (@is_over or @is_regional or @runs_branch or @is_disabled)
}

// This skips an event that the server would refuse.
fn Invitee.undergo(edit self, event: Event, region: Region) {
  Region { regional, open_gym, .. } = region
  id = id_of(regional, "ed")
  match event {
    :added => if not (@is_listed or @is_over or @is_regional or @runs_branch or @is_disabled) {
      since = from_now_on()
      add_to_list(region, "ed", "2001-01-01")
      expect mail_to("ed", since).count(it => it.contains("Please rank")) == 1
      @is_listed = true
    }
    :taken_off => if @is_listed and not @is_over {
      region.regional.send(removal(region, "ed"))
      @is_listed = false
    }
    :made_regional | :demoted => {
      @is_regional = event is :made_regional
      regional.send(
        Server.people.set_role(id, if @is_regional { :regional_manager } else { :member })
      )
    }
    :appointed => if not (@is_disabled or @is_regional) {
      regional.send(Server.branches.appoint(open_gym, "ed", "ed@example.com"))
      @runs_branch = true
    }
    :dismissed => {
      regional.send(Server.branches.dismiss(open_gym, id))
      @runs_branch = false
    }
    :disabled | :enabled => {
      @is_disabled = event is :disabled
      set_disabled_for(region, "ed", @is_disabled)
    }
    :closure_ends => {
      reschedule_to(region, closures.closed("2027-01-04", "2027-01-08", rank_by: "2027-01-01"))
      @is_over = true
    }
    :closure_resumes => {
      reschedule_to(region, four_weeks)
      @is_over = false
    }
  }
}

// Ed asks for a link once any invitation has expired, again after nine minutes and a restart, and
// again after eleven.
fn check_way_in(events: [Event], typed: Str) {
  play(() => {
    region = central.set_up()
    region.regional.send(Server.people.invite("ed", "ed@example.com", :member))
    var ed = Invitee {}
    for event in events { ed.undergo(event, region) }

    wait(24h * 8)
    (since, to_stranger) = (checkpoint(), forget("nobody"))
    for (pause, links) in [(0m, 1), (8m, 1), (1m, 2)] {
      wait(pause)
      kill()
      start([])
      reply = anonymous().post_call(Server.reset.send_link(typed))
      expect reply.status() == 200 and reply.body == to_stranger.body
      expect links_to("ed", since).size == if ed.is_owed_a_way_in() { links } else { 0 }
    }

    expect since.outgoing_calls("MAIL").size == links_to("ed", since).size
    if links_to("ed", since).last() is some(code) {
      use_link(code)
      signed_in("ed").send(choosing(region, "Yoga"))
    }
  })
}

test "just those who are owed a way in get a link, at their own address and once in ten minutes" (
  events: Events,
) with scenarios {
  set_time_limit(5m)
  check_way_in([Event.added] + events, "ed@example.com")
}

test "each single event decides that as it should, however the address is typed" with scenarios {
  check_way_in([:added, each(Event.all)], each("ed@example.com", " ED@Example.com "))
}

test "a link that's asked for just before the invitation expires still works afterwards"
    with scenarios {
  play(() => {
    add_to_list(central.set_up(), "ed", "2001-01-01")
    wait(24h * 7 - 5m)
    since = checkpoint()
    _ = forget("ed")
    wait(30m)
    use_link(only_link_to("ed", since))
  })
}

test "of several requests at once, one is mailed a link" with scenarios {
  play(() => {
    add_to_list(central.set_up(), "ed", "2001-01-01")
    wait(24h * each(1, 8))
    since = checkpoint()
    replies = simulate(only: [], () => tasks.map_index(3, _ => forget("ed")))
    expect replies.all(it => it.status() == 200) and links_to("ed", since).size == 1
  })
}

test "the reply is the same for someone who's listed, even from a full disk or past the limit"
    with scenarios {
  play(() => {
    add_to_list(central.set_up(), "ed", "2001-01-01")
    wait(24h * 8)
    (since, is_full) = (checkpoint(), each(false, true))
    if is_full {
      set_disk_fault(:full)
    } else {
      for _ in 0..60 { _ = forget("nobody") }
    }

    (to_ed, to_stranger) = (forget("ed"), forget("nobody"))
    expect to_ed.status() == (if is_full { 507 } else { 400 }) and to_ed.body == to_stranger.body
    expect links_to("ed", since).is_empty()
  })
}
