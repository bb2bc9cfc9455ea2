// Getting in, for someone who was added by their address and had no account.
import test_tabs { BrowserTab, css }
import server/scenarios { Checkpoint, Reply, anonymous, checkpoint, wait }
import ./account { signed_in }
import ./central { set_up }
import ./closures { day }
import ./main { play }
import ./matching { outcome }
import ./member_mail { from_now_on, mail_to }
import ./people
import ./rankings { ranker }
import ./region { Region }
import ./regulars { removal }
import ./reset

fn add(region: Region, name: Str) {
  region.regional.send(
    Server.regulars.add(region.closure, name, "{name}@example.com", day("2001-01-01"))
  )
}

fn forget(name: Str) -> Reply {
  anonymous().post_call(Server.reset.send_link("{name}@example.com"))
}

// The code in each link to choose a password that they've been mailed.
fn links_to(name: Str, since: Checkpoint) -> List<Text> {
  mail_to(name, since).filter_map(it => Text(try it.lines()[0].cut_text("/reset#").1))
}

fn marked(tab: BrowserTab) -> List<Text> {
  tab.texts(css("tbody tr:has(.invited) td:nth-child(2)"))
}

test "a member with no account is asked to rank, and can get in once the invitation has expired"
    with scenarios, test_tabs {
  play(() => {
    region = set_up()
    _ = ranker(region, "di", "2020-01-01", [region.yoga])
    var since = from_now_on()
    add(region, "ed")
    mailed = mail_to("ed", since)
    expect mailed.size == 2 and links_to("ed", since).size == 1
    request = mailed.first_where(it => it.contains("Please rank")) else panic("he wasn't asked")
    expect request.starts_with("Central closes on 2027-03-01.")
      and request.contains("by 2027-01-25")
    expect request.contains("https://app.example/forgot-password")
    tab = region.regional.open_tab("/closures/{region.closure}/members")
    expect marked(tab) == ["ed@example.com"] and tab.is_visible("Hasn't accepted yet")

    wait(24h * 8)
    since = checkpoint()
    _ = forget("ed")
    wait(1m)
    _ = forget("ed")
    [code] = links_to("ed", since) else panic("he should have one link")
    anonymous().send(Server.reset.set_password(code, "a-password"))
    tab.reload()
    expect marked(tab).is_empty() and tab.is_visible("ed@example.com")
    signed_in("ed").send(Server.rankings.add(region.closure, region.yoga))
    expect outcome(region) == ["ed: Yoga", "di: -"]
  })
}

test "an expired invitation stays so for a manager or someone who's off the list, with the same reply"
    with scenarios {
  play(() => {
    region = set_up()
    for name in ["ed", "fay"] { add(region, name) }
    region.regional.send(removal(region, "fay"))
    region.regional.send(Server.people.invite("gus", "gus@example.com", :regional_manager))
    wait(24h * 8)
    (since, to_stranger) = (checkpoint(), forget("nobody"))
    for name in ["ed", "fay", "gus"] {
      reply = forget(name)
      expect reply.status() == 200 and reply.body == to_stranger.body
    }

    expect links_to("ed", since).size == 1 and since.outgoing_calls("MAIL").size == 1
  })
}
