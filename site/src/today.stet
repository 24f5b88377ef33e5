// The date by the reader's own calendar, which moves on while a screen stays open.
import locale
import tab
import time

pub helper reader_today() {
  var now = Clock.now()
  pub live date: time.Date = locale.local_date(@now) else time.date(@now)

  // A device that's asleep stops its timers, so this starts again whenever the tab is shown.
  task keep_up {
    run while tab.visible

    loop {
      @now = Clock.now()
      tomorrow = @date.plus_days(1) else return
      midnight = locale.moment_at(tomorrow, time.TimeOfDay.from_ms_since_midnight(0)) else return
      await sleep(max(midnight - @now, 1s))  // Clocks may be put back across midnight.
    }
  }
}
