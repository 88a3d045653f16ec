// The table's columns. Each shows the field of a Row that has its name.
import extra/data_table { Column, FilterOption, column }
import ./calendar { Weekday }
import ./store

live room_options = store.rooms.map(room => FilterOption { value: room.name, label: room.name })

live before_weekdays: List<Column> = [
  column("name", "Child", width: 150),
  column("birthday", "Birthday", width: 104, searchable: false),
  column("age_months", "Age", width: 66, searchable: false),
  column("start", "Starts", width: 104, searchable: false),
  column("room", "Room", sortable: false, options: @room_options, width: 96, searchable: false),
  column("moves_up", "Moves up", width: 176, searchable: false),
  // This is only here for the grid to group the rows by.
  column("section", "Section", hidden: true, searchable: false),
]

live weekdays =
  Weekday.all.map(day => column(day.name, day.label, sortable: false, width: 54, searchable: false))

pub live all = @before_weekdays + @weekdays

// The cursor counts only the columns that show.
pub live monday_column = @before_weekdays.count(it => not it.hidden)
