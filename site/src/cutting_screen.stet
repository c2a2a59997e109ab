// The fishmonger's cutting list, to work through on the screen or to print.
import icons { Icon }
import locale
import time { Date }
import ../../share/amounts { Catch, dollars, per_pound, weight }
import ../../src/catches { Figures }
import ../../src/cutting { FishToCut, PieceOnList }
import ../../src/people
import ./cutting_table { CuttingTable }
import ./day_header { DayHeader }
import ./parts { Empty, Stat }
import ./price_dialogs { CatchDialog }
import ./printing
import ./shell { Shell }

view CuttingScreen(day: Date? = none) at "/cutting" in Shell {
  live list = await Server.cutting.list(day)
  live disabled = await Server.people.disabled_ids()
  live pieces = @list.fish.flat_map(fish => fish.pieces)
  live sealed = @list.fish.filter(fish => fish.price is none).map(fish => fish.name)

  <DayHeader title="Cutting list" path="cutting" days={@list.days}>
    <button on.click={printing.print()}><Icon name={icons.printer}/>"Print"</button>
  </DayHeader>
  if @pieces.is_empty() {
    <Empty icon={icons.slice} title="Nothing to cut">
      "Orders that stand are listed here as you post each price."
    </Empty>
  } else {
    <Progress pieces={being_filled(@pieces)}/>
  }
  if not @sealed.is_empty() {
    <p class="sealed">
      <Icon name={icons.lock}/>
      "No price has been posted for {locale.list(@sealed, :disjunction)}, so any orders are sealed."
    </p>
  }
  for fish in @list.fish {
    <FishSection
      fish={fish}
      figures={@list.figures.first_where(it => it.fish_id == fish.id)}
      disabled={@disabled}
      is_market_day={@list.days.day == @list.days.today}
    />
  }
}

fn being_filled(pieces: [PieceOnList]) -> List<PieceOnList> {
  pieces.filter(it => it.piece.stage is not :ran_out)
}

fn total_weight(pieces: [PieceOnList]) -> Text { weight(pieces.sum(it => it.piece.ounces)) }

view Progress(pieces: [PieceOnList]) {
  left = pieces.filter(it => it.piece.stage is :to_cut)

  <dl class="stats">
    <Stat label="Left to cut" value={total_weight(left)}/>
    <Stat label="Pieces done" value="{pieces.size - left.size} of {pieces.size}"/>
    <Stat label="Worth" value={dollars(pieces.sum(it => it.piece.cost))}/>
  </dl>
}

view FishSection(fish: FishToCut, figures: Figures?, disabled: Set<Text>, is_market_day: Bool) {
  price = fish.price else return
  filled = being_filled(fish.pieces)

  <section>
    <header>
      <h2 class="any-length">{fish.name}</h2>
      <p class="fish-total muted">
        if fish.pieces.is_empty() {
          "Nothing to cut, at {per_pound(price)}"
        } else {
          "{total_weight(filled)} in {filled.size.with_noun("piece", "pieces")}, at {per_pound(price)}"
        }
      </p>
    </header>
    <div class="row">
      if figures is some(shown) { <span class="catch">{describe_catch(shown)}</span> }
      if is_market_day { <CatchButton fish={fish} saved={figures?.catch_ounces}/> }
    </div>
    if not fish.pieces.is_empty() {
      <CuttingTable fish={fish} disabled={disabled} is_market_day={is_market_day}/>
    }
  </section>
}

view CatchButton(fish: FishToCut, saved: Catch?) {
  var is_open = false

  <button
    class="screen-only"
    aria-label="Change the catch of {fish.name}"
    on.click={@is_open = true}
  >
    "Change the catch"
  </button>
  if @is_open {
    <CatchDialog fish_id={fish.id} name={fish.name} saved={saved} on.close={@is_open = false}/>
  }
}

fn describe_catch(figures: Figures) -> Text {
  left = if figures.left == 0 { "Nothing" } else { weight(figures.left) }
  short = match figures.short_orders {
    0 => "No order is short"
    1 => "1 order is short by {weight(figures.short_ounces)}"
    else => "{figures.short_orders} orders are short by {weight(figures.short_ounces)} in all"
  }

  "{left} is left of the {weight(figures.catch_ounces)} catch. {short}."
}
