// The group's board.
import avatar { Avatar }
import extra/data_table { DataTable, FilterOption, column }
import ../../share/sticker_list { write_numbers }
import ../../src/board { Standing, Wanted }
import ./album_layout { AlbumLayout }
import ./album_parts { ProgressBar }

view BoardScreen(album_id: Text) at "/albums/{album_id}/group" in AlbumLayout {
  live standings = await Server.board.standings(album_id)
  live wanted = await Server.board.wanted(album_id)
  live unobtainable = @wanted.filter(row => row.spares == 0).map(row => row.sticker)

  <title>"The group"</title>
  <div class="card stack standings">
    <h2>"Collectors"</h2>
    <StandingsTable standings={@standings}/>
  </div>
  <div class="card stack wanted">
    <hgroup>
      <h2>"Hardest to find"</h2>
      <p>
        "Every sticker that someone still needs, starting with those that have the fewest spares."
      </p>
    </hgroup>
    if not @unobtainable.is_empty() {
      <p class="unobtainable" tabindex="0" role="region" aria-label="Nobody has a spare">
        <strong>"Nobody has a spare of these: "</strong> {write_numbers(@unobtainable)}
      </p>
    }
    <WantedTable wanted={@wanted.filter(row => row.spares > 0)}/>
  </div>
}

const standings_columns = [
  column("name", "Collector", cell_class: "wrap"),
  column("bar", "Progress", width: 220, cell_class: "wide-only", has_data: false),
  column("progress.got", "Got"),
  column("progress.needed", "Need"),
  column("progress.spares", "Spares"),
]

view StandingsTable(standings: List<Standing>) {
  live table = data_table.table(standings, standing => standing.id, standings_columns)

  <data_table.Table table={@table} label="Collectors">
    view cell(standing, field) {
      match field {
        "name" => <CollectorName standing={standing}/>
        "bar" => <ProgressBar progress={standing.progress}/>
        else => <span class="figure">{@table.cell_text(standing, field)}</span>
      }
    }
  </data_table.Table>
  if @table.page_count > 1 { <data_table.Footer table={@table}/> }
}

view CollectorName(standing: Standing) {
  <div class="who">
    <Avatar name={standing.name}/>
    <b>{standing.name}</b>
    if standing.is_you { <span class="badge primary">"You"</span> }
    if standing.is_organizer { <span class="badge">"Organizer"</span> }
  </div>
}

const wanted_columns = [
  column("sticker", "Sticker", width: 110),
  column(
    "yours",
    "You",
    options: [
      FilterOption { value: "need", label: "Need it" },
      FilterOption { value: "got", label: "Got it" },
      FilterOption { value: "spare", label: "Got spares" },
    ],
    cell_class: "card-top",
    searchable: false,
  ),
  column("holders", "Who has a spare", sortable: false, cell_class: "wrap", searchable: false),
  column("spares", "Spares", searchable: false),
  column("needed_by", "Needed by", searchable: false),
]

view WantedTable(wanted: List<Wanted>) {
  live table = data_table.table(wanted, row => "{row.sticker}", wanted_columns)

  <DataTable
    table={@table}
    label="Hardest to find"
    empty="Nobody has a spare that someone else needs."
  >
    view cell(row, field) {
      text = @table.cell_text(row, field)
      match field {
        "sticker" => <b>"{row.sticker}"</b>
        "yours" => <span
          class="badge"
          class.success={row.yours == :got}
          class.warning={row.yours == :spare}
        >
          {text}
        </span>
        "holders" => <span class="holders">{text}</span>
        else => <span class="figure">{text}</span>
      }
    }
  </DataTable>
}
