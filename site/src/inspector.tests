// Tests of what a well's panel sets, and the advice that it gives.
import test_tabs { BrowserTab, becomes_true, css, wait }
import ./player { east_well, slide_to, undo_button, west_well }
import ./rules/playing { untouched }
import ./rules/session { Session }
import ./viewer { open_game, open_island }

with test_tabs

test "a well's panel sets its pump and depth, and says what's wrong" {
  set_time_limit(600s)
  tab = open_island()
  tab.click(west_well)
  expect tab.texts(css(".sliders b")) == ["8,000 L a day", "11 m"]
  expect tab.is_visible("Its gardens (melons, bananas, taro) want 4,600 L a day.")
  expect tab.is_visible("It spills 3,400 L a day into the sea.")
  tab.type("Pump", "4000")
  expect tab.is_visible("Its gardens are 600 L a day short in dry weather.")
  tab.click("Match gardens")
  wait(1s)
  expect tab.is_visible("It's giving its gardens all that they want.")
  tab.type("Depth", "3")
  expect tab.is_visible("At this depth it can give only 2,000 L a day.")

  tab.click("Remove")
  tab.click(east_well)
  expect tab.texts(css(".sliders b")) == ["7,000 L a day", "3 m"]
  tab.click("Cistern east of the maize")
  expect tab.is_visible("It holds 0 of 240,000 L.")
}

test "a well's panel doesn't thank rain that never fell" {
  set_time_limit(600s)
  tab = open_island()
  tab.click("Pause")
  tab.click("Empty plot east of the melons")
  expect tab.texts(css(".report")) == ["It's giving its gardens all that they want."]

  // It's pouring on day 30.
  tab.click("Play")
  wait(5s)
  expect tab.texts(css(".report")) == ["Rainwater has eased it to 0 L a day."]
}

test "when one well makes up for another, neither's panel reports a spill or a shortage" {
  set_time_limit(600s)
  tab = open_island()

  // Their parts are 500 and 1,300 litres, since the east one has half of the bananas too.
  for (side, rate) in [("west", "200"), ("east", "1600")] {
    tab.click("Empty plot {side} of the melons")
    tab.type("Pump", rate)
  }

  wait(500ms)
  east = tab.texts(css(".report"))
  tab.click("Well west of the melons")
  expect east + tab.texts(css(".report"))
    == ["It's giving its gardens all that they want.", "Another well is making up for it."]
}

test "a well's panel doesn't say to raise one that's as shallow as can be" {
  set_time_limit(600s)
  tab = open_island()
  tab.click("Empty plot west of the melons")
  tab.type("Depth", "2")
  tab.type("Pump", "8000")

  // The storm's salt keeps it shut for just three days after its rest, which Hurry could skip.
  for (speed, words) in [("Hurry", "Ease the pump"), ("Play", "Shut off until")] {
    tab.click(speed)
    expect becomes_true(120s, () => tab.has_text(css(".report"), words))
    expect not tab.has_text(css(".report"), "rais")
  }
}

const brackish = "Its water is brackish. Ease the pump, or raise the well."

fn advice(tab: BrowserTab) -> Text { tab.texts(css(".report"))[0] }

test "while paused, the brackish warning follows the sliders, and the label stays as it was" {
  set_time_limit(600s)
  tab = open_game(untouched(:challenge, 124))
  tab.click(west_well)
  always(
    () => tab.texts(css(".tag[aria-pressed=true]")) == ["0.5 g/L"],
    () => {
      expect advice(tab) == brackish
      tab.type("Pump", "0")
      expect advice(tab) == "Its gardens are 4,600 L a day short in dry weather."
      slide_to(tab, 2)
      expect advice(tab) == "At this depth it can give only 1,000 L a day."
      slide_to(tab, 3)
      tab.click("Match gardens")
      expect advice(tab) == "At this depth it can give only 2,000 L a day."
      slide_to(tab, 11)
      expect advice(tab) == brackish
    },
  )
}

test "a well that's lowered into brine is warned of before it has drawn any" {
  set_time_limit(600s)
  tab = open_game(Session(:challenge))
  slide_to(tab, 21)
  expect advice(tab) == brackish
  tab.click(undo_button)
  expect advice(tab) == "It spills 3,400 L a day into the sea."
}
