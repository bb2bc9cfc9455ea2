// One closure, as a member sees it.
import ../../src/closures { Notice }
import ../../src/mine { MyClosure }
import ./ballot { BallotView }
import ./dates
import ./my_result { MyResult }

pub view MyClosureView(closure: MyClosure) {
  live notice = closure.notice

  <div class="spaced">
    <div class="intro" class.track={closure.standing is not :decided(_)}>
      <h1>"While {@notice.gym} is closed"</h1>
      <p>{dates.closed_days(@notice.schedule)}</p>
      if not @notice.schedule.message.is_blank() {
        <p class="message">{@notice.schedule.message}</p>
      }
    </div>
    match closure.standing {
      :not_listed if @notice.is_published => <TooLate title="Places have already been given out"/>
      :not_listed if not @notice.is_before_deadline => <TooLate title="Sign-ups have closed"/>
      :not_listed => <SignUp notice={@notice}/>
      :choosing(ballot) => <BallotView notice={@notice} ballot={ballot}/>
      :decided(result) => <MyResult closure_id={@notice.id} result={result}/>
    }
  </div>
}

view SignUp(notice: Notice) {
  <div class="card stack short-form">
    <h2>"Do you go to a weekly class at {notice.gym}?"</h2>
    <p>
      "Sign up to see the classes that have room for you nearby, and rank the ones you'd attend. We'll look up when you joined."
    </p>
    <button class="primary" on.click={await Server.mine.sign_up(notice.id)}>
      "I'm a regular at {notice.gym}"
    </button>
  </div>
}

view TooLate(title: Str) {
  <div class="card stack short-form">
    <h2>{title}</h2>
    <p>
      "If you're a regular and were missed, ask at any branch. The regional manager can still add you."
    </p>
  </div>
}
