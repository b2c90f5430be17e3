// The list of values, which says what each object is worth to each player.
import fields
import locale
import extra/data_table { Column, Query }
import ../../share/board { Board }
import ../../share/terms { hunch_legend, max_value, the_barrow }
import ./hunch_views { HunchMark, HunchPicker }
import ./pictures { Named }
import ./wording { shape }

data Line { object: Size, name: Text }

Line is fields.Fields

pub view ValueList(game: Board) {
  var query = Query {}
  live lines = sorted_lines(game, @query)
  live columns = columns_for(game)

  // A Line has no field for each player, so `server_total` tells the table to leave sorting to us.
  live table = data_table.table(
    @lines,
    line => line.name,
    @columns,
    @query,
    default_sort: "name",
    server_total: @lines.size,
    on.query: @query = value,
  )

  <section class="card stack value-list" class.crowded={game.players.size > 4}>
    <hgroup>
      <h2>"What it's worth to whom"</h2>
      <p>
        "A ring marks who holds each object."
        if game.phase is not :over {
          " Your column is for hunches, which only you see. {hunch_legend}"
        }
      </p>
    </hgroup>
    <data_table.Table table={@table} label="Values" cards={false} class="pin-first">
      view header(index, column) {
        <data_table.Header
          table={@table}
          index={index}
          column={column}
          data-shape={if seat_of(column.field) is some(seat) { shape(game, seat) } else { none }}
        />
      }
      view cell(line, field) {
        if seat_of(field) is some(seat) {
          <ValueCell game={game} seat={seat} object={line.object}/>
        } else {
          <Named name={line.name}/>
          if game.holders[line.object] == the_barrow {
            <small class="on-barrow">"On the barrow"</small>
          }
        }
      }
    </data_table.Table>
  </section>
}

view ValueCell(game: Board, seat: Size, object: Size) {
  if game.value(seat, object) is some(value) {
    <span
      class="value"
      class.held={game.holders[object] == seat}
      style.--heat="{value * 100 / max_value}%"
    >
      {value}
    </span>
    if seat == game.my_seat { <HunchMark game={game} object={object}/> }
  } else {
    <HunchPicker game={game} object={object}/>
  }
}

// A player's column goes by their seat, and the viewer's own comes first.
fn columns_for(game: Board) -> List<Column> {
  var columns: List<Column> = [data_table.column("name", "Object")]
  for seat in game.seats().sorted_by(seat => seat != game.my_seat) {
    is_known = game.players[seat].values is not none
    columns.push(data_table.column("seat{seat}", game.who(seat), sortable: is_known))
  }

  columns
}

fn seat_of(field: Str) -> Size? { Size.of(try (try field.strip_prefix("seat")).to_int()) }

fn sorted_lines(game: Board, query: Query) -> List<Line> {
  var lines =
    List.filled_by(game.objects.size, object => Line { object, name: game.objects[object] })
  order = query.order("name")
  locale.sort_by(edit lines, line => line.name)
  if seat_of(order.field) is some(seat) {
    lines.sort_by(line => game.value(seat, line.object) else 0)
  }

  if order.is_descending { lines.reverse() }
  lines
}
