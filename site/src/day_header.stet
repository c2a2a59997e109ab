// The heading of a fishmonger's list, with links to the market days on either side.
import icons { Icon }
import locale
import ../../src/market_days { DayChoice }
import ./parts { day_name }

pub view DayHeader(title: Str, path: Str, days: DayChoice, children: view()) {
  <title>{title}</title>
  <header>
    <hgroup>
      <h1>{title}</h1>
      <p>"{day_name(days.day)} · {locale.relative_date(days.day, days.today)}"</p>
    </hgroup>
    <div class="row screen-only">
      if days.earlier is some(day) {
        <a class="button ghost" href="/{path}?day={day}">
          <Icon name={icons.chevron_left}/>{locale.date(day, :month_and_day)}
        </a>
      }
      if days.later is some(day) {
        <a class="button ghost" href="/{path}?day={day}">
          {locale.date(day, :month_and_day)}<Icon name={icons.chevron_right}/>
        </a>
      }
      children()
    </div>
  </header>
}
