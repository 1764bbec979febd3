// What a tick does, in the words that its claims use: first to the bench, then to a wrapped parcel,
// and then to the line. `earlier` is the shop as it was before. None of this runs.
part of shop

// With a run keyed in, a piece clamped and a tray to fill, the carriage moves, even during a wrap.
// On every eighth tick a slice falls, as thick as the dial says.
spec fn Shop.has_run_the_slicer(self, earlier: Shop) -> Bool {
  was = earlier.slicer
  food = was.food else return true
  if was.slices_to_cut == 0 or earlier.chore is some(:wiping | :clamping) { return true }
  if earlier.stock.tray_for(food, was.thickness) is none { return true }
  if was.stroke + 1 < stated.stroke_ticks() {
    return @slicer == Slicer { ..was, stroke: was.stroke + 1 }
  }

  any slice: Slice {
    @stock.copies_of(slice) > earlier.stock.copies_of(slice)
      and slice.food == food
      and slice.thickness == was.thickness
  }
}

// Your hands keep at a chore until it's done, with the scale left alone. A wipe leads on to
// clamping.
spec fn Shop.has_kept_at_the_chore(self, earlier: Shop) -> Bool {
  spent = @now - earlier.chore_began
  match earlier.chore {
    some(:wiping) if spent >= stated.wipe_ticks() => @chore == :clamping
    some(:clamping) if spent >= stated.clamp_ticks() => @chore is none
    some(:wrapping(_)) if spent >= stated.wrap_ticks() => @chore is none
    else => @chore == earlier.chore
      and @chore_began == earlier.chore_began
      and identical(@stock.scale, earlier.stock.scale)
  }
}

// No slice is left on a tray past its time.
spec fn Shop.has_only_fresh_slices(self) -> Bool {
  every tray in @stock.trays {
    every slice in tray { @now - slice.cut_at < stated.shelf_life_ticks() }
  }
}

// All that customers are owed, whether or not a wrap has ended. Only a move gives anyone a taste.
spec fn Shop.has_dealt_fairly(self, earlier: Shop) -> Bool {
  @line.carries_on(earlier.line)
    and @line.has_same_tasters(earlier.line)
    and @has_kept_the_bags(earlier)
    and @has_served_just_the_buyer(earlier)
    and @has_offended_just_those_ahead(earlier)
    and @has_scrapped_any_refusal(earlier)
    and @has_logged_only_fair_complaints(earlier)
}

spec fn Shop.has_wrapped_for(self, number: Int, time: Int) -> Bool {
  @chore == :wrapping(number) and time >= @chore_began + stated.wrap_ticks()
}

// Whether a parcel for this number is wrapped by that time, and fits an item that they still need.
spec fn Shop.supplies(self, number: Int, time: Int) -> Bool {
  if not @has_wrapped_for(number, time) { return false }
  customer = @line.customers[number - 1]
  customer.person.ticket.accepts(@stock.bag(number), @stock.scale)
}

// Whether it also completes their ticket.
spec fn Shop.sells_to(self, number: Int, time: Int) -> Bool {
  if not @has_wrapped_for(number, time) { return false }
  customer = @line.customers[number - 1]
  customer.person.ticket.is_filled_by(@stock.bag(number), @stock.scale)
}

// A bag is filled only by a first accepted parcel, with what was weighed. It then stays as it is,
// until its owner buys it, or walks out and all of it goes into the scraps.
spec fn Shop.has_kept_the_bags(self, earlier: Shop) -> Bool {
  every i, was in earlier.line.customers {
    is_bagging = earlier.supplies(was.number, @now) and not earlier.sells_to(was.number, @now)
    bag = if is_bagging { earlier.stock.scale[..] } else { earlier.stock.bag(was.number) }
    match @line.customers[i].status {
      :waiting => identical(@stock.bag(was.number), bag)
      :served(sale) => was.status is :served(_) or identical(sale.bag[..], bag)
      :walked_out => every slice in bag { @stock.has_scrapped(slice, :left_behind) }
    }
  }
}

// Someone is served exactly when a wrap completes their ticket, and gets their bag and what was
// weighed.
spec fn Shop.has_served_just_the_buyer(self, earlier: Shop) -> Bool {
  every i, was in earlier.line.customers {
    if earlier.sells_to(was.number, @now) {
      @line.customers[i].status is :served(sale)
        and sale.is_of(earlier.stock.bag(was.number), earlier.stock.scale)
    } else {
      was.status is :served(_) or @line.customers[i].status is not :served(_)
    }
  }
}

// A sale is the only thing that offends anyone, and then just those who were waiting ahead.
spec fn Shop.has_offended_just_those_ahead(self, earlier: Shop) -> Bool {
  every i, was in earlier.line.customers {
    if earlier.chore is some(:wrapping(buyer))
        and earlier.sells_to(buyer, @now)
        and was.status is :waiting
        and was.number < buyer {
      @line.customers[i].passed_over_by == was.passed_over_by + [buyer]
    } else {
      @line.customers[i].passed_over_by == was.passed_over_by
    }
  }
}

// A parcel that's wrapped and not accepted goes into the scraps, down to the last slice.
spec fn Shop.has_scrapped_any_refusal(self, earlier: Shop) -> Bool {
  number = earlier.wrapping_for() else return true
  @now < earlier.chore_began + stated.wrap_ticks()
    or earlier.supplies(number, @now)
    or every slice in earlier.stock.scale { @stock.has_scrapped(slice, :refused) }
}

// Any new complaint is from whoever the parcel was wrapped for, and is true of it.
spec fn Shop.has_logged_only_fair_complaints(self, earlier: Shop) -> Bool {
  every entry in @log {
    if entry.happening is :refused(number, fault) and not earlier.log.has(entry) {
      earlier.chore == :wrapping(number)
        and earlier.line.customers[number - 1].person.ticket.is_fair_complaint(
          fault,
          earlier.stock.bag(number),
          earlier.stock.scale,
        )
    }
  }
}

spec fn Shop.has_logged_no_complaint(self, earlier: Shop) -> Bool {
  every entry in @log {
    entry.happening is not :refused(_, _) or earlier.log.has(entry)
  }
}

// Waiting costs these ticks of patience, and being passed over costs eight seconds more.
spec fn Shop.has_cost_patience(self, earlier: Shop, ticks: Int) -> Bool {
  every i, was in earlier.line.customers {
    slights = @line.customers[i].passed_over_by.size - was.passed_over_by.size
    has_waited = was.status is :waiting and @line.customers[i].status is not :served(_)
    cost = (if has_waited { ticks } else { 0 }) + slights * stated.offense_ticks()
    @line.customers[i].patience_left == was.patience_left - cost
  }
}

// Everyone who was waiting has lost a tick of patience, and nobody has taken offense.
spec fn Shop.has_only_waited(self, earlier: Shop) -> Bool {
  every i, was in earlier.line.customers {
    @line.customers[i].passed_over_by == was.passed_over_by
      and @line.customers[i].patience_left == was.patience_left - Int(was.status is :waiting)
  }
}

// Only someone whose parcel is being wrapped stays on with no patience left. Whoever stays keeps
// their bag, and whoever walks out leaves theirs behind.
spec fn Shop.has_lost_just_the_impatient(self, earlier: Shop) -> Bool {
  every i, was in earlier.line.customers {
    if was.status is :waiting {
      (customer, bag) = (@line.customers[i], earlier.stock.bag(was.number))
      if customer.patience_left > 0 or @chore == :wrapping(was.number) {
        customer.status is :waiting and identical(@stock.bag(was.number), bag)
      } else {
        customer.status is :walked_out
          and every slice in bag { @stock.has_scrapped(slice, :left_behind) }
      }
    }
  }
}

// Whoever has just come in is waiting, and has no grudge and no bag.
spec fn Shop.has_only_calm_newcomers(self, earlier: Shop) -> Bool {
  every i in earlier.line.customers.size..@line.customers.size {
    @line.customers[i].status is :waiting
      and @line.customers[i].passed_over_by.is_empty()
      and not @stock.bags.has(i + 1)
  }
}
