// The things that there are to read, the buttons that open them, and the one to start again.
import icons { Icon }
import widgets/dialog
import widgets/shortcuts
import ../game
import ../rules/barn { challenge_years, feast, most_kept, opening_baskets }
import ../rules/challenge { cistern_price, pond_price, well_price }
import ../rules/island { full_harvest }
import ../rules/moves { undo_days }
import ../rules/plots { rest_days }
import ../rules/water { salt_limit }
import ./accounts { Accounts }
import ./keys
import ./questions
import ./record { Record }
import ./result { Result }

pub table Book | title: Str {
  ledger       | "Water ledger"
  record       | "Record of the challenge"
  guide        | "How to play"
}

var open: Book? = none

pub fn read(book: Book) { @open = book }

// The result is at the top of the Record.
task show_result {
  restart on game.is_over

  @open = if game.is_over { :record } else { none }
}

pub view Books() {
  <div class="panel toolbox books">
    <button class="plain" on.click={@open = :ledger}><Icon name={icons.scale}/>"Ledger"</button>
    <button class="plain" on.click={@open = :guide}><Icon name={icons.book_open}/>"Guide"</button>
    <button class="plain" on.click={questions.start_again()}>
      <Icon name={icons.rotate_ccw}/>"Start again"
    </button>
  </div>
  if @open is some(book) {
    <dialog.Dialog class="book" aria-label={book.title} on.close={@open = none}>
      <header>
        <h2>{book.title}</h2>
        <button class="ghost icon" aria-label="Close" on.click={@open = none}>
          <Icon name={icons.x}/>
        </button>
      </header>
      match book {
        :ledger => <Accounts/>
        :record => if game.session.barn() is some(barn) {
          <Result barn={barn}/><Record barn={barn}/>
        }
        :guide => <Guide/>
      }
    </dialog.Dialog>
  }
}

view Guide() {
  <p>
    "Rain gathers under the island in a lens that floats on seawater. "
    "Keep all five gardens watered from it, and they give {full_harvest} baskets a year."
  </p>
  <ul>
    <li>
      "Each garden drinks from its nearest well. Drag a well up or down, or click it to set its pump."
    </li>
    <li>
      "A deep well can give more, but hard pumping lifts a cone of brine. Past {salt_limit} grams a litre, the well shuts off, and its plot rests for {rest_days} days."
    </li>
    <li>"Cisterns save rain so that pumps can ease off, and ponds soak it into the lens."</li>
    <li>"Watch the forecast. Dry years thin the lens, and storms wash salt over the west end."</li>
    <li>
      "Undo, or Ctrl+Z or Cmd+Z, takes back your latest building, removal or change of depth, for up to {undo_days} days. "
      "It goes back one move only, and brings no water back from the sea."
    </li>
  </ul>
  <h3>"The challenge"</h3>
  <p>
    "Free play costs nothing. Start again also offers a challenge, with the same water and weather: "
    "feed the village for {challenge_years} years. "
    "Its barn begins with {opening_baskets} baskets, and each one that's picked goes into it."
  </p>
  <ul>
    <li>
      "You pay from the barn. A pond costs {pond_price} baskets, a cistern {cistern_price}, and a well {well_price} plus 1 for each metre."
    </li>
    <li>
      "Lowering a well costs 1 for each metre below the deepest that it has been, and you pay when you let go. "
      "Raising, setting pumps and removing are free. A removed well's hole is lost."
    </li>
    <li>
      "Undo is the only refund. A move that cost baskets can't be undone after the year's feast."
    </li>
    <li>
      "At each year's end the village eats {feast(1)} baskets in years 1 to 4, {feast(5)} in years 5 to 8, and {feast(9)} after that. "
      "If the barn has fewer, it eats them all, and that's a hungry year. Then any over {most_kept} spoil."
    </li>
    <li>
      "The third hungry year loses, even if it's the last. "
      "Otherwise year {challenge_years}'s feast wins, with three stars, less one for each hungry year."
    </li>
    <li>
      "The Record has each finished year. At the end, start a new challenge, or carry on with the island in free play."
    </li>
  </ul>
  <shortcuts.Sheet commands={keys.commands}/>
}
