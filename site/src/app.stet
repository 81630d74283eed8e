// The page. It runs the game, draws it on each frame, and lays the controls over it.
import browser
import gpu
import graphics
import page
import widgets/dialog
import widgets/tooltips
import ./controls/almanac { Almanac, Score, SpeedButtons }
import ./controls/books { Books }
import ./controls/hand
import ./controls/inspector { Inspector }
import ./controls/keys
import ./controls/markers { Markers }
import ./controls/news { News }
import ./controls/presses
import ./controls/questions { Questions }
import ./controls/standing { Standing }
import ./controls/toolbox { Toolbox }
import ./controls/undo { UndoButton }
import ./game
import ./rules/island { Island }
import ./rules/ledger { Ledger }
import ./rules/session { Session }
import ./scene/scene { Scene }

// Days pass only as the frames do, and only Remove's and Undo's calls clear a plot.
claim never uses Island.pass_day except [game.advance]
claim never uses Island.clear except [game.clear, game.undo]

// No island or water is thrown away unless the player has said yes.
claim before game.start_again(kind) {
  questions.ask_kind returned some(kind) or (kind == :challenge and dialog.confirm returned true)
}

claim before game.clear(id) {
  Island.litres_on(plot: id) returned 0 or dialog.confirm returned true
}

claim before game.undo() {
  Session.litres_at_stake returned 0 or dialog.confirm returned true
}

// An island is either the opening one, or the one that was found as the page opened.
claim never uses Ledger.new except [Session.new]
claim never uses Session.new except [game.first_session, game.start_again]
claim never uses Island.from_save except [game.find_save]
claim never uses Storage.set except [game.save]

var screen: HTMLCanvasElement? = none
var has_gpu: Bool? = none

// A browser may take its GPU away, as after a long sleep, and then have none for a while.
task find_gpu {
  loop {
    @has_gpu = await gpu.start()
    if @has_gpu == true {
      await gpu.lost()
      @has_gpu = none
    }

    await sleep(2s)
  }
}

task play {
  run while @has_gpu == true and @screen is some(canvas)
  restart on game.times_started_again

  var scene = Scene(game.session.island)
  var last_frame = await Window.next_frame()
  loop {
    now = await Window.next_frame()

    // A hidden tab gets no frames, so the gap is limited.
    seconds = min(now - last_frame, 250.0) / 1000.0
    last_frame = now
    if not questions.is_open { game.advance(seconds) }
    scene.follow(game.session.island, game.today(), seconds)
    graphics.resize_to_display(canvas, most_pixels: 3_000_000)
    preview = hand.preview.map(shown => (shown.id, shown.plot))
    scene.draw(canvas, hand.camera, game.session.island, game.challenge?.barn, preview)
  }
}

task frame_picture {
  run while @screen is not none

  await page.watch_rect(".clearing", found => {
    if found is some(clearing) and page.rect("canvas") is some(canvas) {
      hand.fit(canvas, clearing)
    }
  })
}

view Page() {
  <main
    class="dark"
    class.priced={game.challenge is not none}
    on.mount={presses.listen()}
    on.pointerdown={presses.ignore_if_too_soon(event)}
    on.pointerup={presses.lift(event)}
    on.keydown={keys.press(event)}
  >
    <div
      class="window"
      on.mount={element.scroll_left = F64(element.scroll_width - element.client_width) / 2.0}
    >
      <div class="stage">
        <canvas
          role="img"
          aria-label="A cut through a low island, where a lens of fresh water floats on brine under five gardens."
          on.mount={@screen = element}
          on.pointerdown={presses.press_picture(event)}
          on.pointermove={hand.move(event)}
          on.pointerup={hand.release(event)}
          on.pointercancel={hand.leave(event)}
          on.pointerleave={hand.leave(event)}
        ></canvas>
        <Markers/>
      </div>
    </div>
    <div class="masthead"><Almanac/><Score/><Books/><Standing/></div>
    <div class="clearing"></div>
    <div class="dock">
      <Toolbox/>
      <UndoButton/>
      <Inspector/>
      <div class="panel toolbox" role="group" aria-label="Time"><SpeedButtons/></div>
    </div>
    if @has_gpu == false {
      <p class="no-gpu" role="alert">"This page needs a browser with WebGPU."</p>
    }
    <News/>
    <Questions/>
    <tooltips.Tooltips/>
  </main>
}
