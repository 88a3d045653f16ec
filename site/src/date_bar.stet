// The date control, and beside it the first day that any room overflows.
import icons { Icon }
import time { Date }
import widgets/toasts
import ./calendar { Day, date_of }
import ./clock
import ./icon_button { IconButton }
import ./outlook
import ./store
import ./words

pub view DateBar() {
  claim never uses Storage.set

  live is_today = outlook.day == clock.today

  <div class="date-bar" class.is-ahead={not @is_today}>
    <div class="stepper" role="group" aria-label="Roll the table forward">
      <IconButton
        label="Previous month"
        icon={icons.chevrons_left}
        disabled={@is_today}
        on.click={outlook.previous_month()}
      />
      <IconButton
        label="Previous week"
        icon={icons.chevron_left}
        disabled={@is_today}
        on.click={outlook.previous_week()}
      />
      <DateField/>
      <IconButton label="Next week" icon={icons.chevron_right} on.click={outlook.next_week()}/>
      <IconButton label="Next month" icon={icons.chevrons_right} on.click={outlook.next_month()}/>
    </div>
    <span class="distance">{words.distance(outlook.day - clock.today)}</span>
    if not @is_today {
      <button class="link" on.click={outlook.go_to(clock.today)}>"Back to today"</button>
    }
    <OverflowStatus/>
  </div>
}

// A half-typed date is often in the past, so the field keeps its own value until it's left.
view DateField() {
  var typed: Date? = date_of(outlook.day)

  // The table follows each valid date on the way, so a refused one has to put it back here.
  var before_typing = outlook.day

  live valid: Day? = if @typed is some(date)
      and calendar.entered_day(date) is some(day)
      and day >= clock.today {
    day
  } else {
    none
  }

  task follow_the_table {
    restart on outlook.day

    @typed = date_of(outlook.day)
  }

  fn leave() {
    if @valid is none {
      toasts.show("Choose a date from today to the end of 2099.")
      outlook.go_to(@before_typing)
    }

    @before_typing = outlook.day

    @typed = date_of(outlook.day)
  }

  <input
    type="date"
    aria-label="Show the roster on"
    min="{date_of(clock.today)}"
    max="2099-12-31"
    value={edit @typed}
    on.input={if @valid is some(day) { outlook.go_to(day) }}
    on.focus={@before_typing = outlook.day}
    on.blur={leave()}
    on.keydown.enter={leave()}
  />
}

view OverflowStatus() {
  <div class="overflow" role="status">
    if outlook.overflow is some(load) {
      <button class="plain is-over" data-tip="Go to that day" on.click={outlook.go_to(load.day)}>
        <Icon name={icons.triangle_alert}/>
        "First overflow: {words.room_on_day(store.rooms, load)}"
      </button>
    } else {
      <span><Icon name={icons.circle_check}/>"No room overflows from today on"</span>
    }
  </div>
}
