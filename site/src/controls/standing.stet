// How the challenge stands, or on a first visit, the invitation to it.
import icons { Icon }
import ../game
import ../rules/barn { Barn, challenge_years, feast, hungry_limit }
import ./books
import ./questions

pub view Standing() {
  if game.challenge is some(playing) {
    <section class="panel standing" aria-label="Challenge">
      <Figures barn={playing.barn}/>
      <RecordButton/>
    </section>
  } else if game.session.mode is :carried_on(_) {
    <div class="panel standing"><p>"Carried on in free play"</p><RecordButton/></div>
  } else if game.is_first_visit {
    <div class="panel standing">
      <button class="plain" on.click={questions.start_again()}>
        <Icon name={icons.trophy}/>
        "Take the challenge: feed the village for {challenge_years} years"
      </button>
    </div>
  }
}

view RecordButton() {
  <button class="plain" on.click={books.read(:record)}>
    <Icon name={icons.scroll_text}/>"Record"
  </button>
}

view Figures(barn: Barn) {
  <p>"Year " <b>"{barn.year()}"</b> " of {challenge_years}"</p>
  <p>"Barn " <b>"{barn.baskets}"</b> ", feast {feast(barn.year())}"</p>
  <p class.hungry={barn.hungry_years() > 0}>
    "Hungry " <b>"{barn.hungry_years()}"</b> " of {hungry_limit}"
  </p>
}
