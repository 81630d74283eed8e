// The words for a plot, and for what stands on it.
import ../rules/garden { Crop }
import ../rules/layout { PlotId, garden_beside }
import ../rules/plots { Plot }

table title_of(plot: Plot) -> Str {
  :empty   => "Empty plot"
  :well(_) => "Well"
  :cistern => "Cistern"
  :pond    => "Pond"
}

// Such as "pond", for the middle of a sentence.
pub fn noun_for(plot: Plot) -> Text { title_of(plot).lower_ascii() }

// Such as "west of the taro".
pub fn whereabouts(id: PlotId) -> Text {
  side = if id % 2 == 0 { "west" } else { "east" }
  "{side} of the {Crop.all[garden_beside(id)].label}"
}

// Such as "Pond west of the taro".
pub fn name_of(id: PlotId, plot: Plot) -> Text { "{title_of(plot)} {whereabouts(id)}" }
