// A page can stay open while the server's data is put back from a copy.
import test_tabs { css }
import server/scenarios { TestClient, main_host, send_sigterm, start }
import ./central
import ./main { play }
import ./matching { column, outcome, preview_of }
import ./member_mail { from_now_on, recipients }
import ./mine { ballot_of }
import ./publishing { publishing, withdrawing }
import ./rankings { choosing, ranker }
import ./region { Region }
import ./regulars { listing_of, redate, regular }

type Files = Map<Text, List<u8>>

fn copy_data() -> Files {
  send_sigterm()
  files = main_host().edit_disk(disk => copy disk.files)
  start([])
  files
}

fn put_back(files: Files) {
  send_sigterm()
  main_host().edit_disk(disk => { disk.files = files })
  start([])
}

test "a preview from before a restore is out of date, and a new one outlasts a restart"
    with scenarios, test_tabs {
  play(() => {
    region = central.set_up()
    (ann, bo) = (regular(region, "ann", "2010-01-01"), regular(region, "bo", "2012-01-01"))
    _ = from_now_on()
    backup = copy_data()
    ann.send(choosing(region, "Yoga"))
    tab = region.regional.open_tab("/closures/{region.closure}/matching")
    from_preview = publishing(region)
    expect outcome(region) == ["ann: Yoga", "bo: -"]

    put_back(backup)
    bo.send(choosing(region, "Yoga"))
    since = from_now_on()
    expect tab.has_text(css(".alert"), "has changed since this preview")
    expect tab.is_disabled("Publish this matching")
    expect region.regional.send(from_preview) fails e and e.message.contains("since this preview")
    expect recipients(since).is_empty()

    tab.click("Preview again")
    expect column(tab, 4) == ["", "Yoga at North"]
    start([])
    _ = from_now_on()
    tab.click("Publish this matching")
    tab.click("Publish")
    expect preview_of(region).published_at is not none and outcome(region) == ["ann: -", "bo: Yoga"]
  })
}

// ## Whatever is lost, and whatever follows

// Each of these changes something, so it would put a preview out of date.
type Step = ann_reranks | bo_reranks | bo_is_redated

type Steps = List<Step> where it.size <= 3

data Scene { region: Region, ann: TestClient, bo: TestClient }

fn Scene.new() -> Scene {
  region = central.set_up()
  ann = ranker(region, "ann", "2010-01-01", ["Spin", "Yoga"])
  Scene { region, ann, bo: ranker(region, "bo", "2012-01-01", ["Spin", "Yoga"]) }
}

fn Scene.take_steps(self, steps: [Step]) {
  for step in steps {
    if step is :bo_is_redated {
      year = if listing_of(@region, "bo").joined?.year == 2012 { 2008 } else { 2012 }
      _ = @region.regional.send(redate(@region, "bo", "{year}-01-01"))
    } else {
      member = if step is :ann_reranks { @ann } else { @bo }
      member.send(Server.rankings.move(@region.closure, ballot_of(member).choices[0], none))
    }
  }
}

test "a preview is published just if nothing has changed or been lost since it was shown" (
  lost: Steps,
  later: Steps,
) with scenarios {
  set_time_limit(5m)
  play(() => {
    scene = Scene()
    backup = copy_data()
    scene.take_steps(lost)
    (from_preview, shown) = (publishing(scene.region), outcome(scene.region))
    put_back(backup)
    for step in later {
      scene.take_steps([step])
      expect scene.region.regional.send(from_preview) fails e and e.kind is :invalid
    }

    is_published = scene.region.regional.post_call(from_preview).status() == 200
    expect is_published == (lost.is_empty() and later.is_empty())
    if is_published { expect outcome(scene.region) == shown }
  })
}

test "a matching that a restore has lost can't be withdrawn in place of a later one"
    with scenarios {
  play(() => {
    region = Scene().region
    backup = copy_data()
    region.regional.send(publishing(region))
    from_old_page = withdrawing(region)
    put_back(backup)
    region.regional.send(publishing(region))
    expect region.regional.send(from_old_page) fails e and e.message.starts_with("Another matching")
  })
}
