// How a challenge ended, and the two ways to go on from there.
import icons { Icon }
import ../game
import ../rules/barn { Barn, challenge_years, most_stars }
import ./questions

pub view Result(barn: Barn) {
  outcome = barn.outcome() else return

  <div class="result">
    match outcome {
      :lost => {
        <h3>"The challenge is lost"</h3>
        <p>"Year {barn.year()} was the village's third hungry year."</p>
      }
      :won(stars) => {
        <div class="stars">
          for star in 0..most_stars {
            <span class.earned={star < stars}><Icon name={icons.star}/></span>
          }
        </div>
        <h3>"Won with {stars.with_noun("star", "stars")}"</h3>
        <p>
          "The village came through {challenge_years} years, with {barn.hungry_years().with_noun("hungry year", "hungry years")}."
        </p>
      }
    }
    if game.is_over {
      <div class="row">
        <button class="primary" on.click={questions.new_challenge()}>"New challenge"</button>
        <button on.click={game.carry_on()}>"Carry on in free play"</button>
      </div>
    }
  </div>
}
