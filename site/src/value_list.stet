// The list of values, which says what each object is worth to each player.
import fields
import locale
import extra/data_table { Column, Query }
import ../../share/board { Board }
import ../../share/setup { max_players }
import ../../share/terms { hunch_legend, max_value, the_barrow }
import ./hunch_views { HunchMark, HunchPicker }
import ./pictures { Named }
import ./wording { shape }

// With more players than this, level headings would soon make the list too wide for its card. It's
// then `crowded`, and board.css turns the rivals' headings on their side.
const max_uncrowded_players = 4

// The table knows a column only by the name of its field, so each seat has one.
const seat_fields: List<Text> = List.filled_by(max_players, seat => "seat{seat}")

// It's none for the column of objects.
fn seat_of(field: Str) -> Size? { seat_fields.find(field) }

data Line { object: Size, name: Text }

Line is fields.Fields

pub view ValueList(game: Board) {
  var query = Query {}
  live lines = sorted_lines(game, @query)
  live columns = columns_for(game)

  // A Line has no field for each player, so `server_total` tells the table to leave sorting to us.
  live table = data_table.table(
    @lines,
    line => line.name,
    @columns,
    @query,
    default_sort: "name",
    server_total: @lines.size,
    on.query: @query = value,
  )

  <section class="card stack value-list" class.crowded={game.players.size > max_uncrowded_players}>
    <hgroup>
      <h2>"What it's worth to whom"</h2>
      <p>
        "A ring marks who holds each object."
        if game.phase is not :over {
          " Your column is for hunches, which only you see. {hunch_legend}"
        }
      </p>
    </hgroup>
    <data_table.Table table={@table} label="Values" cards={false} class="pin-first">
      view header(index, column) {
        <data_table.Header
          table={@table}
          index={index}
          column={column}
          data-shape={if seat_of(column.field) is some(seat) { shape(game, seat) } else { none }}
        />
      }
      view cell(line, field) {
        if seat_of(field) is some(seat) {
          <ValueCell game={game} seat={seat} object={line.object}/>
        } else {
          <Named name={line.name}/>
          if game.holders[line.object] == the_barrow {
            <small class="on-barrow">"On the barrow"</small>
          }
        }
      }
    </data_table.Table>
  </section>
}

view ValueCell(game: Board, seat: Size, object: Size) {
  if game.value(seat, object) is some(value) {
    <span
      class="value"
      class.held={game.holders[object] == seat}
      style.--heat="{value * 100 / max_value}%"
    >
      {value}
    </span>
    if seat == game.my_seat { <HunchMark game={game} object={object}/> }
  } else {
    <HunchPicker game={game} object={object}/>
  }
}

// The objects come first, then the viewer, and then their rivals. `crowded` in board.css counts on
// that order.
fn columns_for(game: Board) -> List<Column> {
  var columns: List<Column> = [data_table.column("name", "Object")]
  for seat in game.seats().sorted_by(seat => seat != game.my_seat) {
    is_known = game.players[seat].values is not none
    columns.push(data_table.column(seat_fields[seat], game.who(seat), sortable: is_known))
  }

  columns
}

fn sorted_lines(game: Board, query: Query) -> List<Line> {
  var lines =
    List.filled_by(game.objects.size, object => Line { object, name: game.objects[object] })
  order = query.order("name")
  locale.sort_by(edit lines, line => line.name)
  if seat_of(order.field) is some(seat) {
    lines.sort_by(line => game.value(seat, line.object) else 0)
  }

  if order.is_descending { lines.reverse() }
  lines
}
