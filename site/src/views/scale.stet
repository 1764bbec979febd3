// The scale, where a parcel is checked against a ticket and wrapped.
import icons { Icon }
import ../art/weighing { FanScale }
import ../game
import ../rules/item { Item, Measure }
import ../rules/line { Customer }
import ../rules/piece { Slice, weigh }
import ../words

live parcel = game.shop.stock.scale
live item = game.recipient.map(recipient => game.shop.item_in_hand(recipient))
live can_change = game.shop.is_scale_free() and not @parcel.is_empty()

pub view Scale() {
  <section class="panel scale" aria-label="The scale">
    <header>
      <strong>
        if game.recipient is some(recipient) {
          "For {recipient.person.name}, No. {recipient.number}"
        } else {
          "The scale"
        }
      </strong>
      <output aria-label="Weight on the scale">{words.grams(weigh(@parcel))}</output>
    </header>
    <div class="picture">
      <FanScale
        slices={@parcel}
        pieces={game.shop.stock.pieces}
        wanted={@item?.tolerance(:weight)}
        is_wrapping={not game.shop.is_scale_free()}
      />
    </div>
    <ul class="checks">
      if @item is some(item) { <Checks item={item}/> }
    </ul>
    <div class="buttons">
      <button
        class="taste"
        disabled={not (game.lit is some(lit) and game.shop.can_give_taste(lit.number))}
        on.click={game.play(:give_taste(game.lit?.number else return))}
      >
        "Taste"
      </button>
      <button disabled={not game.shop.can_put_back()} on.click={game.play(:put_back)}>
        "Put 1 back"
      </button>
      <button
        aria-label="Scrap what's on the scale"
        disabled={not @can_change}
        on.click={game.play(:bin_scale)}
      >
        <Icon name={icons.trash}/>
      </button>
      if game.recipient is some(recipient) {
        <WrapButton recipient={recipient}/>
      } else {
        <button class="wrap" disabled><b>"Wrap"</b></button>
      }
    </div>
  </section>
}

view Checks(item: Item) {
  live stray = @parcel.first_where(slice => slice.food != item.food)

  <Check
    is_met={@stray is none}
    reading={if @stray is some(slice) { "has {slice.food.name}" } else { "" }}
  >
    {item.food.label}
  </Check>
  for tolerance in item.tolerances {
    <Check is_met={tolerance.fault(@parcel) is none} reading={reading(tolerance.measure, @parcel)}>
      "{words.measure(tolerance.measure)} {words.tolerance(tolerance)}"
    </Check>
  }
}

view Check(is_met: Bool, reading: Str, children: view()) {
  if @parcel.is_empty() {
    <li><Icon name={icons.circle_dashed}/><span>children()</span></li>
  } else {
    <li class={if is_met { "met" } else { "unmet" }}>
      <Icon name={if is_met { icons.circle_check } else { icons.circle_x }}/>
      <span>children()</span>
      <b>{reading}</b>
    </li>
  }
}

fn reading(measure: Measure, slices: [Slice]) -> Text {
  values: List<Int> = match measure {
    :weight => [weigh(slices)]
    :count => [slices.size]
    :thickness => slices.map(slice => slice.thickness)
  }

  words.span(measure, values.min() else 0, values.max() else 0)
}

view WrapButton(recipient: Customer) {
  live fault = game.shop.refusal(recipient)
  live ahead = game.waiting.count(other => other.number < recipient.number)
  live is_rude = @ahead > 0 and not game.shop.needs_bag(recipient)

  <button
    class="wrap"
    class.doomed={@fault is not none}
    class.rude={@is_rude}
    disabled={not game.shop.can_wrap(recipient.number)}
    on.click={game.play(:wrap(recipient.number))}
  >
    <b>
      if game.shop.is_scale_free() { "Wrap for No. {recipient.number}" } else { "Wrapping…" }
    </b>
    if @fault is some(fault) and fault != :empty {
      <small>"Will refuse: {words.complaint(fault).lower_ascii()}"</small>
    } else if @is_rude {
      <small>"Passes over {@ahead.with_noun("person", "people")}"</small>
    } else if game.shop.is_changing_food() {
      <small>"Your hands are busy"</small>
    } else if game.shop.needs_bag(recipient) {
      <small>"Goes in their bag"</small>
    }
  </button>
}
