// One closure, as a member sees it.
import ../../src/closures { Notice }
import ../../src/mine { MyClosure }
import ./ballot { BallotView }
import ./dates

pub view MyClosureView(closure: MyClosure) {
  live notice = closure.notice

  <section class="stack section" aria-label="{@notice.gym} closure">
    <hgroup>
      <h1>"While {@notice.gym} is closed"</h1>
      <p>{dates.closed_days(@notice.schedule)}</p>
    </hgroup>
    if not @notice.schedule.message.is_blank() { <p class="message">{@notice.schedule.message}</p> }
    match closure.standing {
      :not_listed => <SignUp notice={@notice}/>
      :choosing(ballot) => <BallotView notice={@notice} ballot={ballot}/>
    }
  </section>
}

view SignUp(notice: Notice) {
  <div class="card stack short-form">
    <h2>"Do you go to a weekly class at {notice.gym}?"</h2>
    <p>
      "Sign up to see the classes that have room for you nearby, and rank the ones you'd attend. We'll look up when you joined."
    </p>
    <button class="primary" on.click={await Server.mine.sign_up(notice.id)}>
      "I'm a regular at {notice.gym}"
    </button>
  </div>
}
