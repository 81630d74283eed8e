// The words for what things cost in a challenge.
import ../rules/barn { Barn }
import ../rules/challenge { price_of }
import ../rules/plots { Plot }
import ./names

pub fn baskets(count: Int) -> Text { count.with_noun("basket", "baskets") }

pub fn lack(count: Int) -> Text { "The barn lacks {baskets(count)}." }

pub fn quote(what: Str, price: Int, barn: Barn) -> Text {
  cost = if price == 0 { "{what} is free." } else { "{what} costs {baskets(price)}." }
  if price > barn.baskets { "{cost} {lack(price - barn.baskets)}" } else { cost }
}

pub fn quote_building(plot: Plot, barn: Barn) -> Text {
  depth = if plot is :well(well) { " of {well.depth} m" } else { "" }
  quote("A {names.noun_for(plot)}{depth}", price_of(plot), barn)
}
