// The back of the postcard: what became of each letter, and the log of the hops.
import fields
import icons { Icon }
import extra/data_table
import ./paint/color { color_of }
import ./rules/balloon { percent }
import ./rules/logbook { Hop }
import ./rules/mail { Letter }
import ./rules/sun { clock_time, minute_text }
import ./rules/village { Village, home }

pub view Letters(letters: [Letter]) {
  <h2>"The letters"</h2>
  <div class="pigeonholes">
    for village in Village.all {
      <div class="pigeonhole" style.color={color_of(village)}>
        <h3>"For {village.title}"</h3>
        <ul>
          for letter in letters key letter.contents {
            if letter.to != village { continue }
            <li class.undelivered={not letter.is_delivered()} class.on-time={letter.came_on_time()}>
              "{letter.contents} "
              if letter.is_express {
                <small class="express"><Icon name={icons.zap}/>"{terms(letter)} "</small>
              }
              <small>{fate(letter)}</small>
            </li>
          }
        </ul>
      </div>
    }
  </div>
}

fn terms(letter: Letter) -> Text {
  letter.due.map(due => "Express, due at {minute_text(due)}") else "Express"
}

fn fate(letter: Letter) -> Text {
  match letter.stage {
    :waiting => "Left at {letter.from.title}"
    :carried => "Still in the bag"
    :delivered(_, tick) if letter.came_on_time() => "Delivered on time at {clock_time(tick)}"
    :delivered(_, tick) if letter.is_express => "Delivered late at {clock_time(tick)}"
    :delivered(_, tick) => "Delivered at {clock_time(tick)}"
  }
}

pub data HopRow { route: Text, time: Text, warmth: Text, cold_landings: Int, delivered: Int }
pub HopRow is fields.Fields

fn HopRow.new(number: Int, hop: Hop) -> HopRow {
  destination = hop.arrival.map(arrival => "to {arrival.village.title}") else "into the dusk"
  end_time = hop.arrival.map(arrival => clock_time(arrival.tick)) else "sunset"
  HopRow {
    route: "{number}. {hop.from.title} {destination}",
    time: "{clock_time(hop.left_at)} to {end_time}",
    warmth: "{percent(hop.coldest)}–{percent(hop.warmest)}%",
    cold_landings: hop.collapses.size,
    delivered: hop.arrival?.delivered else 0,
  }
}

pub view HopLog(hops: [Hop]) {
  live columns = [
    data_table.column("route", "Hop", sortable: false),
    data_table.column("time", "Time", sortable: false),
    data_table.column("warmth", "Warmth", sortable: false),
    data_table.column("cold_landings", "Cold landings", sortable: false, numeric: true),
    data_table.column("delivered", "Delivered", sortable: false, numeric: true),
  ]
  live rows = List.filled_by(hops.size, index => HopRow(index + 1, hops[index]))
  live log = data_table.table(@rows, row => copy row.route, @columns)

  <h2>"The hops"</h2>
  <data_table.Table table={@log} label="The hops" empty="You never left {home.title}."/>
}
