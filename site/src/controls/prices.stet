// The words for what things cost in a challenge.
import ../rules/barn { Barn }
import ../rules/challenge { price_of }
import ../rules/plots { Plot }

pub fn baskets(count: Int) -> Text { count.with_noun("basket", "baskets") }

pub fn lack(count: Int) -> Text { "The barn lacks {baskets(count)}." }

pub fn quote(what: Str, price: Int, barn: Barn) -> Text {
  cost = if price == 0 { "{what} is free." } else { "{what} costs {baskets(price)}." }
  if price > barn.baskets { "{cost} {lack(price - barn.baskets)}" } else { cost }
}

pub fn quote_building(plot: Plot, barn: Barn) -> Text {
  what = match plot {
    :well(well) => "A well of {well.depth} m"
    :cistern => "A cistern"
    :pond => "A pond"
    :empty => "Nothing"
  }

  quote(what, price_of(plot), barn)
}
