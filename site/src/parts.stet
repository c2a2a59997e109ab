// Small pieces that several screens use.
import icons { Icon }
import locale
import time { Date }

pub fn day_name(day: Date) -> Text {
  "{locale.date(day, :weekday)}, {locale.date(day, :month_and_day)}"
}

pub view Empty(icon: icons.Drawing, title: Str, children: view()) {
  <div class="empty">
    <Icon name={icon}/>
    <h2>{title}</h2>
    <p>children()</p>
  </div>
}

pub view PriceField(label: Str, ...input) {
  <div>
    <label>
      {label}
      <span class="input">
        <span>"$"</span>
        <input aria-label={label} inputmode="decimal" autocomplete="off" required .../>
        <span>"a pound"</span>
      </span>
    </label>
  </div>
}

// The pounds or the ounces of a weight.
pub view WeightField(label: Str, unit: Str, ...input) {
  <label>
    {label}
    <span class="input">
      <input aria-label={label} inputmode="numeric" .../>
      <span>{unit}</span>
    </span>
  </label>
}

// One figure in a `<dl class="stats">`.
pub view Stat(label: Str, value: Str) { <div><dt>{label}</dt><dd>{value}</dd></div> }

pub view Customer(name: Str, ticket: Str, is_disabled: Bool) {
  <span class="customer">
    <b class="any-length">{name}</b>
    <small class="muted">{ticket}</small>
    if is_disabled { <span class="badge danger">"Account disabled"</span> }
  </span>
}

pub view PickupPlace(text: Str) {
  if not text.is_blank() {
    <p class="pickup-place"><Icon name={icons.map_pin}/>{text}</p>
  }
}
