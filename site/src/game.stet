// The day that's being played, and the loop that moves it on.
import router
import ./rules/clock { ticks_per_second }
import ./rules/day { Day }
import ./rules/line { Customer }
import ./rules/move { Move }
import ./rules/report { Totals }
import ./rules/shop { Shop }
import ./saved
import ./sound

const tick_milliseconds = 1000.0 / F64(ticks_per_second)

// A longer gap between frames is a hitch, which the customers shouldn't hold against the player.
const longest_frame_milliseconds = 500.0

pub type Phase = opening | serving | paused | closed

pub var phase = Phase.opening
pub var day = Day.monday
pub var shop = new_shop(:monday)
var lit_by_player: Int? = none

pub live totals = Totals(@shop)
pub live waiting = @shop.line.waiting()

// Whose ticket is lit: the one that the player lit if they're still waiting, or else the first.
pub live lit = waiting_with(@lit_by_player) else @waiting.first()

// Who the scale is for: the one whose parcel is being wrapped, or else the lit customer.
pub live recipient = waiting_with(@shop.wrapping_for()) else @lit

fn waiting_with(number: Int?) -> Customer? { @waiting.first_where(other => other.number == number) }

// An address that ends in ?seed=7 always brings the same pieces and customers.
fn new_shop(today: Day) -> Shop {
  week = u32.of(router.query("seed")?.to_int() else -1) else u32(Random.below(1_000_000))
  seed = Int(week) * Day.all.size + Int(today)
  Shop(seed, today.arrivals(seed))
}

pub fn prepare(today: Day) {
  @day = today
  @shop = new_shop(today)
  @lit_by_player = none
  @phase = :opening
}

pub fn open() { @phase = :serving }

pub fn pause() {
  if @phase == :serving { @phase = :paused }
}

pub fn play(move: Move) {
  if @phase == :serving { move.make(edit @shop) }
}

pub fn light(number: Int) { @lit_by_player = number }

fn tick() {
  heard = @shop.log.size
  @shop.tick()
  for entry in @shop.log[heard..] { sound.play(entry.happening) }
}

task keep_time {
  run while @phase == :serving

  var last_frame = await Window.next_frame(), unspent = 0.0
  while not @shop.is_over() {
    now = await Window.next_frame()
    unspent += min(now - last_frame, longest_frame_milliseconds)
    last_frame = now
    while unspent >= tick_milliseconds {
      unspent -= tick_milliseconds
      tick()
    }
  }

  saved.record(@day, @totals.takings())

  // The last customer gets to say goodbye.
  await sleep(1500ms)
  @phase = :closed
}

task pause_when_away {
  run while @phase == :serving

  await Window.wait_for(["blur", "visibilitychange"])
  pause()
}
