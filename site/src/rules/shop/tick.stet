// A tenth of a second, and then each of its steps in turn. The two that can move a bag, `hand_over`
// and `keep_customers_waiting`, are in bags.stet.
part of shop

pub fn Shop.tick(edit self) {
  claim if old @is_over() { identical(self, old self) } else { @now == old @now + 1 }
  claim if @is_over() and not old @is_over() { @stock.is_bench_clear() }
  claim @is_over() or (@has_run_the_slicer(old self) and @has_kept_at_the_chore(old self))
  claim old @is_over() or @has_only_fresh_slices()
  claim @has_dealt_fairly(old self)
  claim @has_cost_patience(old self, 1)
  claim @has_only_calm_newcomers(old self)

  if @is_over() { return }
  @now += 1
  @run_slicer()
  @work_on_chore()
  @dry_slices()
  @keep_customers_waiting()
  prove @has_cost_patience(old self, 1)
  prove @has_logged_only_fair_complaints(old self)
  @let_customers_in()
  if @is_over() { @clear_the_bench() }
}

fn Shop.run_slicer(edit self) {
  claim @has_run_the_slicer(old self)
  claim @has_logged_no_complaint(old self)
  claim identical(self, Shop { ..old self, stock: @stock, slicer: @slicer, log: @log })
  claim identical(@stock.scale, old @stock.scale)

  food = @slicer.food else return
  if @is_cutting() { @stroke(food) }
}

fn Shop.stroke(edit self, food: Food) {
  // The blade never moves through one food with another still on it.
  proved require @slicer.food == food and (@slicer.residue is none or @slicer.residue == food)
  proved require not @is_changing_food()
  claim @has_run_the_slicer(old self)

  if not @slicer.move_carriage() { return }
  @note(:sliced)
  @stock.cut(food, @slicer.thickness, @now)
  prove @has_run_the_slicer(old self)
  if @stock.open_piece(food).is_down_to_heel() {
    @stock.replace_piece(food, @now)
    @slicer = Slicer { residue: food, thickness: @slicer.thickness }
    @note(:ran_out)
  }
}

fn Shop.work_on_chore(edit self) {
  // The blade comes clean after four seconds of wiping, and not before.
  spec is_wiped = old @chore == :wiping and old @now >= old @chore_began + stated.wipe_ticks()
  claim if is_wiped { @slicer.residue is none } else { @slicer.residue == old @slicer.residue }

  claim @has_kept_at_the_chore(old self)
  claim @slicer == Slicer { ..old @slicer, residue: @slicer.residue }
  claim @stock.has_same_slices(old @stock)
  claim @now == old @now and @line.customers.size == old @line.customers.size
  claim @has_dealt_fairly(old self)
  claim @has_cost_patience(old self, 0)

  // Nobody walks out at this step.
  claim every i, was in old @line.customers {
    (@line.customers[i].status is :walked_out) == (was.status is :walked_out)
  }

  chore = @chore else return
  if @now < @chore_began + chore.ticks { return }
  if chore == :wiping { @slicer.residue = none }
  @chore = none
  @chore_began = @now
  match chore {
    :wiping => @chore = :clamping
    :clamping => @note(:clamped)
    :wrapping(number) => @hand_over(number)
  }
}

fn Shop.dry_slices(edit self) {
  // The trays lose just the slices that were cut 25 seconds ago or more.
  claim every i, slices in @stock.trays {
    identical(slices[..], fresh((old @stock.trays)[i], @now - stated.shelf_life_ticks()))
  }

  claim @stock.has_same_slices(old @stock) and @has_logged_no_complaint(old self)
  claim identical(self, Shop { ..old self, stock: @stock, log: @log })

  scraps_before = @stock.scraps.size
  @stock.scrap_dried(@now - shelf_life)
  if @stock.scraps.size > scraps_before { @note(:dried_out) }
}

fn Shop.let_customers_in(edit self) {
  claim @has_logged_no_complaint(old self)
  claim identical(self, Shop { ..old self, line: @line, log: @log })
  claim @line.customers.size >= old @line.customers.size
  claim @line.has_same_tasters(old @line)
  claim every i, was in old @line.customers { identical(@line.customers[i], was) }
  claim @has_only_calm_newcomers(old self)

  while @arrivals.get(@line.customers.size) is some(arrival) and arrival.at <= @now {
    number = @line.join(arrival.person)
    @note(:arrived(number))
  }
}

fn Shop.clear_the_bench(edit self) {
  proved require @stock.bags.size == 0
  claim @stock.is_bench_clear() and @stock.only_scrapped_as(:unsold, old @stock)
  claim identical(self, Shop { ..old self, stock: @stock, slicer: @slicer })

  @run(0)
  @stock.scrap_scale(:unsold)
  for tray in 0..tray_count { @stock.scrap_tray(tray, :unsold) }
}
