// The Record of a challenge's finished years. It's two tables, so that it fits across a phone.
import fields
import extra/data_table
import ../rules/barn { Barn, Entry, challenge_years }
import ../rules/weather

data Row {
  year: Text,
  picked: Int,
  spent: Int,
  eaten: Int,
  spoiled: Int,
  left: Int,
  hungry: Text,
  weather: Text,
  shut_offs: Int,
  sweet_water: Text,
}

Row is fields.Fields

fn millions(entry: Entry) -> F64 { F64(entry.sweet_litres) / 1e6 }

fn row_of(year: Int, entry: Entry) -> Row {
  Row {
    year: "{year + 1}",
    picked: entry.picked,
    spent: entry.spent,
    eaten: entry.eaten,
    spoiled: entry.spoiled,
    left: entry.left,
    hungry: if entry.is_hungry { "Yes" } else { "No" },
    weather: weather.year(year).label,
    shut_offs: entry.shut_offs,
    sweet_water: "{millions(entry).to_fixed(1)} million L",
  }
}

fn heading(field: Str, label: Str) -> data_table.Column {
  data_table.column(field, label, sortable: false, numeric: field is not "year" | "weather")
}

pub view Record(barn: Barn) {
  live rows = List.filled_by(barn.record.size, year => row_of(year, barn.record[year]))

  if @rows.is_empty() {
    <p class="muted">"No year has ended yet. Each is entered here after its feast."</p>
  } else {
    <Years
      title="Baskets"
      rows={@rows}
      columns={[
        heading("year", "Year"), heading("picked", "Picked"), heading("spent", "Spent"),
        heading("eaten", "Eaten"), heading("spoiled", "Spoiled"), heading("left", "Left"),
        heading("hungry", "Hungry"),
      ]}
    />
    <Chart record={barn.record}/>
    <Years
      title="Water"
      rows={@rows}
      columns={[
        heading("year", "Year"), heading("weather", "Weather"), heading("shut_offs", "Shut-offs"),
        heading("sweet_water", "Sweet water"),
      ]}
    />
  }
}

view Years(title: Str, rows: List<Row>, columns: List<data_table.Column>) {
  live table = data_table.table(rows, row => row.year, columns, is_paged: false)

  <data_table.Table table={@table} label={title} cards={false} class="years"/>
}

// In the chart's own units.
const bar_pitch = 24
const tallest_bar = 70.0
const baseline = 84.0

view Chart(record: List<Entry>) {
  live most = max(record.map(millions).max() else 0.0, 1.0)

  <figure class="chart">
    <figcaption>"Sweet water at each year's end, in millions of litres"</figcaption>
    <svg viewBox="0 0 {challenge_years * bar_pitch} 98" role="img" aria-label="A bar for each year">
      for year in 0..challenge_years {
        middle = year * bar_pitch + bar_pitch / 2
        if record.get(year) is some(entry) {
          height = millions(entry) / @most * tallest_bar
          <g class="year-{weather.year(year).name}">
            <rect x={middle - 8} y={baseline - height} width="16" height={height} rx="2"/>
            <text x={middle} y={baseline - height - 3.0}>{millions(entry).to_fixed(1)}</text>
          </g>
        }
        <text x={middle} y="95">"{year + 1}"</text>
      }
    </svg>
  </figure>
}
