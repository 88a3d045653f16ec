import ./calendar { Weekday }

pub view WeekdayChoices(edit weekdays: List<Weekday>) {
  <div class="weekday-choices" role="group" aria-label="Weekdays">
    for weekday in Weekday.all {
      <label>
        <input
          type="checkbox"
          checked={@weekdays.has(weekday)}
          on.change={@weekdays = calendar.toggled(@weekdays, weekday)}
        />
        {weekday.short}
      </label>
    }
  </div>
}
