// The invitations that she has answered in this wing.
import fields
import icons { Icon }
import extra/data_table
import widgets/dialog
import ./calls { Call }
import ./journey
import ./rooms { room_at, room_name }
import ./try_buttons { TryAgain }

data Entry { number: Int, host: Text, room: Text, best: Int, fewest: Int, star: Text }
Entry is fields.Fields

var is_open = false

pub fn close() { @is_open = false }

fn entry(number: Size, call: Call) -> Entry {
  Entry {
    number: number + 1,
    host: room_at(journey.wing, call.room).resident,
    room: room_name(journey.wing, call.room),
    best: call.best,
    fewest: call.fewest,
    star: if call.has_star() { "★" } else { "" },
  }
}

pub view GuestBookButton() {
  <button class="small ghost" on.click={@is_open = true}>
    <Icon name={icons.book_open}/>"Guest book"
  </button>
}

pub view GuestBook() {
  if @is_open {
    <dialog.Dialog aria-label="Answered invitations" class="guest-book" on.close={close()}>
      // The focus begins here so that a small window opens the book at its first row.
      <h2 tabindex="-1" autofocus>"Guest book of {journey.wing.name}"</h2>
      <Entries/>
      <footer><button class="primary" on.click={close()}>"Close"</button></footer>
    </dialog.Dialog>
  }
}

view Entries() {
  live calls = journey.visit.calls
  live entries = List.filled_by(@calls.size, number => entry(number, @calls[number]))
  live columns = [
    data_table.column("number", "No.", sortable: false),
    data_table.column("host", "Host", sortable: false, cell_class: "card-top"),
    data_table.column("room", "Room", sortable: false, cell_class: "room"),
    data_table.column("best", "Best", sortable: false),
    data_table.column("fewest", "Fewest", sortable: false),
    data_table.column("star", "Star", sortable: false, cell_class: "card-top"),
    data_table.actions_column("Second try", width: 104),
  ]
  live table = data_table.table(@entries, it => "{it.number}", @columns)

  <data_table.Table table={@table} label="Calls" empty="No invitations answered yet.">
    view cell(row, field) {
      if field == "actions" {
        <TryAgain
          number={row.number - 1}
          class="small"
          aria-label="Try again: invitation {row.number}"
        />
      } else {
        {@table.cell_text(row, field)}
      }
    }
  </data_table.Table>
  if @table.page_count > 1 { <data_table.Footer table={@table}/> }
}
