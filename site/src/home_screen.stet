// The first screen after signing in.
import icons { Icon }
import ../../src/account
import ../../src/closures { Notice }
import ../../src/mine
import ../../src/progress
import ./closure_forms { NewClosure }
import ./closure_layout { StageBadge }
import ./dates
import ./layout { Empty, Shell }
import ./my_closure { MyClosureView }

view Home() at "/" in Shell {
  live me = await Server.account.me()
  live notices = await Server.closures.list()
  live my_closures = await Server.mine.list()

  if @me.is_manager {
    <ManagerHome notices={@notices} is_regional={@me.is_regional}/>
  } else if @my_closures.is_empty() {
    <Empty title="Every gym is open">"When one is due to close, it will be listed here."</Empty>
  }
  for closure in @my_closures key closure.notice.id { <MyClosureView closure={closure}/> }
}

view ManagerHome(notices: List<Notice>, is_regional: Bool) {
  var is_adding = false

  <header>
    <hgroup>
      <h1>"Closures"</h1>
      <p>"Find each closed gym's regulars a weekly class nearby."</p>
    </hgroup>
    if is_regional {
      <button class="primary" on.click={@is_adding = true}>
        <Icon name={icons.plus}/>"Plan a closure"
      </button>
    }
  </header>
  if notices.is_empty() {
    <Empty title="No closures are planned">
      if is_regional {
        "Add your "
        <a href="/branches">"branches and their managers"</a>
        ", and then plan a closure."
      } else {
        "When a gym is due to close, you'll list your spare places here."
      }
    </Empty>
  }
  for notice in notices { <ClosureCard notice={notice}/> }
  if @is_adding { <NewClosure on.close={@is_adding = false}/> }
}

view ClosureCard(notice: Notice) {
  live so_far = Server.progress.of(notice.id)

  <a class="closure-card" href="/closures/{notice.id}" aria-label="{notice.gym} closure">
    <div class="gym" class.track={not notice.is_over}>
      <h2>{notice.gym}</h2>
      <p>{dates.closed_days(notice.schedule)}</p>
    </div>
    <div class="state">
      <StageBadge notice={notice}/>
      if @so_far is some(some(counts)) {
        <dl>
          <div><dt>"Members"</dt><dd>"{counts.members}"</dd></div>
          <div><dt>"Spare places"</dt><dd>"{counts.places}"</dd></div>
          if counts.placed is some(placed) {
            <div><dt>"Placed"</dt><dd>"{placed}"</dd></div>
          } else {
            <div><dt>"Have ranked"</dt><dd>"{counts.ranked}"</dd></div>
          }
        </dl>
      }
    </div>
  </a>
}
