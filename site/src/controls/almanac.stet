// The date, the forecast and the score, and the buttons that set how fast time goes.
import icons { Icon }
import ../game { Speed }
import ../rules/island { full_harvest }
import ../rules/lens
import ../rules/weather { Year, days_a_year }

// A challenge that has ended goes on showing its last day.
live day = game.session.island.day - (if game.is_over { 1 } else { 0 })
live year = @day / days_a_year

pub view Almanac() {
  <header class="panel almanac">
    <h1>"The Island's Sweet Water"</h1>
    <p class="date">
      "Year {@year + 1}, {if weather.season(F32(@day)) > 0 { "rainy" } else { "dry" }} season"
    </p>
    <ol class="forecast" aria-label="This year and the next two">
      for ahead in 0..3 {
        kind = weather.year(@year + ahead)
        gone = if ahead == 0 { @day % days_a_year * 100 / days_a_year } else { 0 }
        <li class="year-{kind.name}" style.background-size="{gone}% 100%">
          <YearIcon kind={kind}/>{kind.label}
        </li>
      }
    </ol>
  </header>
}

view YearIcon(kind: Year) {
  match kind {
    :wet => <Icon name={icons.cloud_rain}/>
    :stormy => <Icon name={icons.cloud_lightning}/>
    :ordinary => <Icon name={icons.cloud_sun}/>
    :dry => <Icon name={icons.sun}/>
    :drought => <Icon name={icons.flame}/>
  }
}

pub view Score() {
  live millions = F64(lens.sweet_litres(game.session.island.ledger)) / 1e6

  <dl class="panel score">
    <div><dt>"Sweet water"</dt><dd>"{@millions.to_fixed(1)}" <small>" million L"</small></dd></div>
    <div>
      <dt>"Baskets this year"</dt>
      <dd>
        "{game.session.island.harvests.get(@year) else game.session.island.baskets}"
        <small>" of {full_harvest}"</small>
      </dd>
    </div>
    if game.session.island.harvests.get(@year - 1) is some(baskets) {
      <div><dt>"Last year"</dt><dd>"{baskets}"</dd></div>
    }
  </dl>
}

pub view SpeedButtons() {
  for speed in Speed.all {
    <button
      class="plain"
      disabled={game.is_over}
      aria-pressed={game.speed == speed}
      on.click={game.set_speed(speed)}
    >
      match speed {
        :paused => <Icon name={icons.pause}/>
        :steady => <Icon name={icons.play}/>
        :fast => <Icon name={icons.fast_forward}/>
      }
      {speed.label}
    </button>
  }
}
