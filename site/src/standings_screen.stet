// The table of everyone's results.
import avatar { Avatar }
import extra/data_table
import ../../src/standings
import ./layout { Shell }

const rows_on_a_page = data_table.Query {}.page_size

view StandingsScreen() at "/standings" in Shell {
  live rows = await Server.standings.list()
  live columns = [
    data_table.column("place", "Place", width: 80),
    data_table.column("name", "Player"),
    data_table.column("points", "Points"),
    data_table.column("won", "Won"),
    data_table.column("drawn", "Drawn"),
    data_table.column("lost", "Lost"),
    data_table.column("best", "Most coins"),
  ]
  live table = data_table.table(@rows, row => row.id, @columns, default_sort: "place")

  <title>"Standings"</title>
  <header>
    <hgroup><h1>"Standings"</h1><p>"A win is worth two points, and a draw one."</p></hgroup>
  </header>
  if @rows.is_empty() {
    <p class="empty">"Nobody has finished a game yet."</p>
  } else {
    <data_table.Table table={@table} label="Standings" class="standings" cards={false}>
      view cell(row, field) {
        match field {
          "name" => <span class="player">
            <Avatar name={row.name} class="wide-only"/>
            <span class="name">{row.name}</span>
            if row.is_me { <span class="badge primary">"You"</span> }
          </span>
          "points" => <strong>"{row.points}"</strong>
          else => "{@table.cell_text(row, field)}"
        }
      }
    </data_table.Table>
    if @rows.size > rows_on_a_page { <data_table.Footer table={@table}/> }
  }
}
