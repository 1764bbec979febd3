// All the food in the shop, wherever it has got to. Only this file can move any of it.
import random
import ./food { Food }
import ./piece { Piece, Slice }

pub const tray_count = 3

pub type TrayNumber = Int where 0 <= it < tray_count

pub table Waste | label: Str {
  heel          | "Heels"
  dried         | "Dried out"
  refused       | "Refused"
  binned        | "Thrown away"
  tasted        | "Tastes"
  left_behind   | "Left behind"
  unsold        | "Left at closing"
}

pub data Scrap { slice: Slice, reason: Waste }

// A piece's id is its position in `pieces`. The last slice of a tray or the scale is the top one.
// A bag is found by its customer's number, and shop/bags.stet says when it comes and goes.
pub type Stock {
  seed: Int,
  pub readonly pieces: List<Piece>,
  pub readonly trays: List<List<Slice>> = [[], [], []],
  pub readonly scale: List<Slice> = [],
  pub readonly bags: Map<Int, List<Slice>> = Map(),
  pub readonly sold: List<Slice> = [],
  pub readonly scraps: List<Scrap> = [],
}
  claim @trays.size == tray_count
  // The day starts with a piece of each food.
  claim every food: Food {
    Int(food) < @pieces.size and @pieces[Int(food)].shape.food == food
  }
  // Slices, scraps and the remaining piece always add up to its starting weight.
  claim every id in 0..@pieces.size {
    @pieces[id].starting_grams == @pieces[id].remaining_grams + @grams_cut_from(id)
  }
  // The same goes for all the pieces together.
  claim @grams_cut()
    == @trays.sum(tray => tray.sum(slice => slice.grams))
      + @scale.sum(slice => slice.grams)
      + @bags.values().sum(bag => bag.sum(slice => slice.grams))
      + @sold.sum(slice => slice.grams)
      + @scraps.sum(scrap => scrap.slice.grams)
  // No food comes from a piece that the shop never had.
  claim every id: Int { 0 <= id < @pieces.size or @grams_cut_from(id) == 0 }
  // Every slice is of the food that it was cut from.
  claim every slice: Slice {
    if @copies_of(slice) > 0 {
      0 <= slice.piece_id < @pieces.size and @pieces[slice.piece_id].shape.food == slice.food
    }
  }
  // A tray holds one food at one thickness.
  claim every tray in @trays {
    every a in tray {
      every b in tray { a.food == b.food and a.thickness == b.thickness }
    }
  }
  // The books are never balanced by changing what a piece weighed, or by dropping one.
  claim every method {
    every id, was in old @pieces {
      id < @pieces.size and @pieces[id].starting_grams == was.starting_grams
    }
  }
  // Nothing goes into or out of a filled bag. It can only leave whole.
  claim every method {
    every number, bag in old @bags { not @bags.has(number) or identical(@bag(number), bag[..]) }
  }

// How many slices just like this one there are, wherever they've got to.
pub spec fn Stock.copies_of(self, slice: Slice) -> Int {
  @trays.sum(tray => tray.count_of(slice))
    + @scale.count_of(slice)
    + @bags.values().sum(bag => bag.count_of(slice))
    + @sold.count_of(slice)
    + @scraps.count(scrap => identical(scrap.slice, slice))
}

// No slice has appeared, vanished or changed in any way.
pub spec fn Stock.has_same_slices(self, earlier: Stock) -> Bool {
  every slice: Slice { @copies_of(slice) == earlier.copies_of(slice) }
}

// This slice has appeared, and no other has vanished or changed.
spec fn Stock.has_gained_only(self, gained: Slice, earlier: Stock) -> Bool {
  every slice: Slice {
    @copies_of(slice) == earlier.copies_of(slice) + Int(identical(slice, gained))
  }
}

// The scraps that there were are all still there, and any new ones are put down to this reason.
pub spec fn Stock.only_scrapped_as(self, reason: Waste, earlier: Stock) -> Bool {
  @scraps.size >= earlier.scraps.size and every i, scrap in @scraps {
    if i < earlier.scraps.size {
      identical(scrap, earlier.scraps[i])
    } else {
      scrap.reason == reason
    }
  }
}

pub spec fn Stock.has_scrapped(self, slice: Slice, reason: Waste) -> Bool {
  any scrap in @scraps { identical(scrap.slice, slice) and scrap.reason == reason }
}

pub spec fn Stock.slices_tasted(self) -> Int { @scraps.count(scrap => scrap.reason == :tasted) }

pub spec fn Stock.is_bench_clear(self) -> Bool {
  @scale.size == 0 and @bags.size == 0 and every tray in @trays { tray.size == 0 }
}

// Nothing has been bagged, sold or scrapped, or brought back from there.
spec fn Stock.is_settled_as(self, earlier: Stock) -> Bool {
  identical(@bags, earlier.bags)
    and identical(@sold, earlier.sold)
    and identical(@scraps, earlier.scraps)
}

pub spec fn Stock.grams_cut(self) -> Int {
  @pieces.sum(piece => piece.starting_grams - piece.remaining_grams)
}

spec fn Stock.grams_cut_from(self, id: Int) -> Int {
  @trays.sum(tray => grams_from(id, tray))
    + grams_from(id, @scale)
    + @bags.values().sum(bag => grams_from(id, bag))
    + grams_from(id, @sold)
    + @scraps.sum(scrap => if scrap.slice.piece_id == id { scrap.slice.grams } else { 0 })
}

pub spec fn grams_from(id: Int, slices: [Slice]) -> Int {
  slices.sum(slice => if slice.piece_id == id { slice.grams } else { 0 })
}

pub fn Stock.new(seed: Int) -> Stock {
  Stock { seed, pieces: Food.all.map(food => generate_piece(seed, food, 0)) }
}

// Each food's pieces are counted apart, so a seed brings the same ones whichever runs out first.
fn generate_piece(seed: Int, food: Food, finished: Int) -> Piece {
  var rng = random.stream(seed, finished * Food.all.size + Int(food))
  Piece.generate(food, edit rng)
}

// Whether this is the latest piece of its food.
pub spec fn Stock.is_open(self, id: Int) -> Bool {
  0 <= id < @pieces.size
    and every later in id + 1..@pieces.size { @pieces[later].shape.food != @pieces[id].shape.food }
}

// The id of the piece that this food is being cut from.
pub fn Stock.open_id(self, food: Food) -> Int {
  claim @is_open(result) and @pieces[result].shape.food == food
  claim never panics

  @pieces.find_last_where(piece => piece.shape.food == food) else panic("a food has no piece")
}

pub fn Stock.open_piece(self, food: Food) -> read Piece { @pieces[@open_id(food)] }

// This is none when every tray has something else on it.
pub fn Stock.tray_for(self, food: Food, thickness: Int) -> TrayNumber? {
  claim (result is none) == every tray in @trays {
    any slice in tray { slice.food != food or slice.thickness != thickness }
  }

  alike = @trays.find_where(tray => tray.any(s => s.food == food and s.thickness == thickness))
  TrayNumber.of(alike else try @trays.find_where(tray => tray.is_empty()))
}

// Cuts one slice onto a tray, unless there's no tray for it.
pub fn Stock.cut(edit self, food: Food, thickness: Size, now: Int) {
  // Otherwise the slice would be thinner than it says.
  proved require thickness <= @open_piece(food).remaining_layers()

  spec open = old @open_id(food)
  claim if old @tray_for(food, thickness) is some(landing) {
    @trays[landing].last() is some(top)
      and @has_gained_only(top, old self)
      and (top.piece_id, top.food, top.thickness, top.cut_at) == (open, food, Int(thickness), now)
      and top.grams == (old @pieces)[open].next_slice_grams(thickness)
      and @pieces[open].remaining_layers() == (old @pieces)[open].remaining_layers() - thickness
  } else {
    identical(self, old self)
  }

  claim identical(@scale, old @scale) and @is_settled_as(old self)

  tray = @tray_for(food, thickness) else return
  id = @open_id(food)
  slice = take_slice(edit @pieces[id], id, thickness, now)
  @trays[tray].push(slice)
}

// Scraps what's left of a food's piece, and brings out a new one.
pub fn Stock.replace_piece(edit self, food: Food, now: Int) {
  claim @only_scrapped_as(:heel, old self)
  claim @scraps.last() is some(scrap)
    and @has_gained_only(scrap.slice, old self)
    and (scrap.slice.food, scrap.slice.cut_at) == (food, now)
  claim @pieces[old @open_id(food)].remaining_grams == 0
  claim identical(@trays, old @trays)
    and identical(@scale, old @scale)
    and identical(@bags, old @bags)
    and identical(@sold, old @sold)

  id = @open_id(food)
  thickness = @pieces[id].remaining_layers()
  heel = take_slice(edit @pieces[id], id, thickness, now)
  @scraps.push(Scrap { slice: heel, reason: :heel })
  @pieces.push(generate_piece(@seed, food, @pieces.count(piece => piece.shape.food == food)))
}

fn take_slice(edit piece: Piece, piece_id: Int, thickness: Size, now: Int) -> Slice {
  depth = piece.depth()
  grams = piece.cut(thickness)
  Slice { piece_id, food: piece.shape.food, thickness, grams, depth, cut_at: now }
}

pub fn Stock.weigh_one(edit self, tray: TrayNumber) {
  claim @has_same_slices(old self)
  claim if (old @trays)[tray].last() is some(top) {
    identical(@scale[..], old @scale + [top])
  } else {
    identical(@scale, old @scale)
  }

  claim @is_settled_as(old self)

  if @trays[tray].pop() is some(slice) { @scale.push(slice) }
}

pub fn Stock.weigh_all(edit self, tray: TrayNumber) {
  claim @has_same_slices(old self)
  claim identical(@scale[..], old @scale + (old @trays)[tray]) and @trays[tray].is_empty()
  claim @is_settled_as(old self)

  @scale.append(replace(edit @trays[tray], []))
}

// The tray that the scale's top slice would go back to.
pub fn Stock.tray_for_top_slice(self) -> TrayNumber? {
  top = try @scale.last()
  @tray_for(top.food, top.thickness)
}

pub fn Stock.put_back(edit self) {
  claim @has_same_slices(old self)
  claim if old @tray_for_top_slice() is some(tray) {
    @trays[tray].last() is some(top) and identical(@scale + [top], (old @scale)[..])
  } else {
    identical(self, old self)
  }

  claim @is_settled_as(old self)

  tray = @tray_for_top_slice() else return
  if @scale.pop() is some(slice) { @trays[tray].push(slice) }
}

// The slices in this customer's bag, which are none if they have no bag.
pub fn Stock.bag(self, number: Int) -> [Slice] {
  claim if @bags.has(number) { identical(result, @bags[number][..]) } else { result.size == 0 }

  if @bags.get(number) is some(bag) { bag[..] } else { [] }
}

spec fn Stock.has_same_bags_but(self, number: Int, earlier: Stock) -> Bool {
  every other: Int {
    other == number or identical(@bags.get(other), earlier.bags.get(other))
  }
}

pub fn Stock.bag_scale(edit self, number: Int) {
  // A bag holds one parcel.
  proved require not @bags.has(number)
  claim @has_same_slices(old self) and @has_same_bags_but(number, old self)
  claim identical(@bag(number), (old @scale)[..]) and @scale.is_empty()
  claim identical(self, Stock { ..old self, scale: @scale, bags: @bags })

  @bags[number] = replace(edit @scale, [])
}

// Sells what's on the scale, along with this customer's bag if they have one.
pub fn Stock.sell(edit self, number: Int) {
  claim @has_same_slices(old self)
  claim identical(@sold[..], old @sold + old @bag(number) + old @scale) and @scale.is_empty()
  claim not @bags.has(number) and @has_same_bags_but(number, old self)
  claim identical(@trays, old @trays) and identical(@scraps, old @scraps)

  if @bags.swap_remove(number) is some(bag) { @sold.append(bag) }
  @sold.append(replace(edit @scale, []))
}

// Nothing has changed, except that bags may have been left behind.
pub spec fn Stock.has_only_lost_bags(self, earlier: Stock) -> Bool {
  @has_same_slices(earlier)
    and @only_scrapped_as(:left_behind, earlier)
    and identical(self, Stock { ..earlier, bags: @bags, scraps: @scraps })
}

// This number's bag is gone, and all that was in it is in the scraps.
spec fn Stock.has_scrapped_bag(self, number: Int, earlier: Stock) -> Bool {
  not @bags.has(number)
    and every slice in earlier.bag(number) { @has_scrapped(slice, :left_behind) }
}

// These customers' bags, if they have any, have been left behind.
pub fn Stock.scrap_bags(edit self, numbers: [Int]) {
  claim @has_only_lost_bags(old self)
  claim every number: Int {
    if numbers.has(number) {
      @has_scrapped_bag(number, old self)
    } else {
      identical(@bags.get(number), (old @bags).get(number))
    }
  }

  for number in numbers { @scrap_bag(number) }
}

fn Stock.scrap_bag(edit self, number: Int) {
  claim @has_only_lost_bags(old self)
  claim @has_scrapped_bag(number, old self) and @has_same_bags_but(number, old self)

  bag = @bags.swap_remove(number) else return
  @scraps.append(bag.map(slice => Scrap { slice, reason: :left_behind }))
}

// The scale's top slice has gone into the scraps as a taste, and nothing else has changed.
pub spec fn Stock.has_only_given_a_taste(self, earlier: Stock) -> Bool {
  scrap = @scraps.last() else return false
  scrap.reason == :tasted
    and identical(@scale + [scrap.slice], earlier.scale[..])
    and identical(@scraps[..], earlier.scraps + [scrap])
    and identical(self, Stock { ..earlier, scale: @scale, scraps: @scraps })
}

pub fn Stock.give_taste(edit self) {
  proved require not @scale.is_empty()
  claim @has_same_slices(old self) and @has_only_given_a_taste(old self)

  slice = @scale.pop() else panic("there's nothing to taste")
  @scraps.push(Scrap { slice, reason: :tasted })
}

pub fn Stock.scrap_scale(edit self, reason: Waste) {
  claim @has_same_slices(old self) and @only_scrapped_as(reason, old self)
  claim @scale.is_empty() and identical(@trays, old @trays) and identical(@sold, old @sold)
  claim identical(@bags, old @bags)
  claim every slice in old @scale { @has_scrapped(slice, reason) }

  while @scale.pop() is some(slice) { @scraps.push(Scrap { slice, reason }) }
}

pub fn Stock.scrap_tray(edit self, tray: TrayNumber, reason: Waste) {
  claim @has_same_slices(old self) and @only_scrapped_as(reason, old self)
  claim every i, slices in @trays {
    if i == tray { slices.is_empty() } else { identical(slices, (old @trays)[i]) }
  }

  claim identical(@scale, old @scale)
    and identical(@bags, old @bags)
    and identical(@sold, old @sold)

  while @trays[tray].pop() is some(slice) { @scraps.push(Scrap { slice, reason }) }
}

pub spec fn fresh(slices: [Slice], cut_by: Int) -> [Slice] {
  slices.filter(slice => slice.cut_at > cut_by)
}

// Scraps the slices on the trays that were cut at or before this time.
pub fn Stock.scrap_dried(edit self, cut_by: Int) {
  claim @has_same_slices(old self) and @only_scrapped_as(:dried, old self)
  claim every i, slices in @trays { identical(slices[..], fresh((old @trays)[i], cut_by)) }

  claim identical(@scale, old @scale)
    and identical(@bags, old @bags)
    and identical(@sold, old @sold)

  for tray in 0..tray_count {
    invariant every i, slices in @trays {
      identical(
        slices[..],
        if i < tray { fresh((old @trays)[i], cut_by) } else { (old @trays)[i][..] },
      )
    }

    @scrap_dried_on(tray, cut_by)
  }
}

fn Stock.scrap_dried_on(edit self, tray: TrayNumber, cut_by: Int) {
  claim @has_same_slices(old self) and @only_scrapped_as(:dried, old self)
  claim identical(@trays[tray][..], fresh((old @trays)[tray], cut_by))
  claim every i, slices in @trays { i == tray or identical(slices, (old @trays)[i]) }

  while @trays[tray].find_where(slice => slice.cut_at <= cut_by) is some(position) {
    invariant identical(fresh(@trays[tray], cut_by), fresh((old @trays)[tray], cut_by))

    @scraps.push(Scrap { slice: @trays[tray].remove(position), reason: :dried })
  }
}
