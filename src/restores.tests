// A page can stay open while the server's data is put back from a copy.
import test_tabs { css }
import server/scenarios { becomes_true, main_host, send_sigterm, start }
import ./central { set_up }
import ./main { play }
import ./matching { outcome, preview_of }
import ./member_mail { from_now_on, mail_to }
import ./publishing { publishing }
import ./rankings
import ./regulars { regular }

type Files = Map<Text, List<u8>>

fn copy_data() -> Files {
  send_sigterm()
  files = main_host().edit_disk(disk => copy disk.files)
  start([])
  files
}

fn put_back(files: Files) {
  send_sigterm()
  main_host().edit_disk(disk => { disk.files = files })
  start([])
}

test "a preview from before a restore is out of date, and a new one outlasts a restart"
    with scenarios, test_tabs {
  play(() => {
    region = set_up()
    (ann, bo) = (regular(region, "ann", "2010-01-01"), regular(region, "bo", "2012-01-01"))
    _ = from_now_on()
    backup = copy_data()
    ann.send(Server.rankings.add(region.closure, region.yoga))
    tab = region.regional.open_tab("/closures/{region.closure}/matching")
    from_preview = publishing(region)
    expect outcome(region) == ["ann: Yoga", "bo: -"]

    put_back(backup)
    bo.send(Server.rankings.add(region.closure, region.yoga))
    since = from_now_on()
    expect tab.has_text(css(".alert"), "has changed since this preview")
    expect tab.is_disabled("Publish this matching")
    expect region.regional.send(from_preview) fails e and e.message.contains("since this preview")
    expect mail_to("bo", since).is_empty() and since.outgoing_calls("MAIL").is_empty()

    tab.click("Preview again")
    expect tab.texts(css("tbody td:nth-child(4)")) == ["", "Yoga at North"]
    start([])
    _ = from_now_on()
    tab.click("Publish this matching")
    tab.click("Publish")
    expect preview_of(region).published_at is not none and outcome(region) == ["ann: -", "bo: Yoga"]
  })
}
