// One item of a ticket. The ticket prints these tolerances, and nothing else decides what fits.
import ./food { Food }
import ./piece { Slice, weigh }

// Weight is in grams, and thickness is in layers.
pub type Measure = weight | count | thickness

// Both ends are allowed.
pub data Tolerance { key measure: Measure, low: Int, high: Int }

// The first tolerance is the one that the customer asked by.
pub data Item { key food: Food, tolerances: List<Tolerance> }

pub type Fault = empty | wrong_food | mixed_foods | already_bagged | under(Measure) | over(Measure)

// The rule in the customer's terms, which `Item.fault` is proved to follow.
pub spec fn Item.is_met_by(self, parcel: [Slice]) -> Bool {
  parcel.size > 0
    and (every slice in parcel { slice.food == @food })
    and every limit in @tolerances {
      match limit.measure {
        :weight => limit.low <= parcel.sum(slice => slice.grams) <= limit.high
        :count => limit.low <= parcel.size <= limit.high
        :thickness => every slice in parcel { limit.low <= slice.thickness <= limit.high }
      }
    }
}

// Whether this complaint about the parcel would be true.
pub spec fn Item.is_fair_complaint(self, fault: Fault, parcel: [Slice]) -> Bool {
  match fault {
    :empty => parcel.size == 0
    :wrong_food => any slice in parcel { slice.food != @food }
    :mixed_foods | :already_bagged => false  // These are about a whole ticket.
    :under(measure) => any limit in @tolerances {
      limit.measure == measure and match measure {
        :weight => parcel.sum(slice => slice.grams) < limit.low
        :count => parcel.size < limit.low
        :thickness => any slice in parcel { slice.thickness < limit.low }
      }
    }
    :over(measure) => any limit in @tolerances {
      limit.measure == measure and match measure {
        :weight => parcel.sum(slice => slice.grams) > limit.high
        :count => parcel.size > limit.high
        :thickness => any slice in parcel { slice.thickness > limit.high }
      }
    }
  }
}

// The first reason to refuse this parcel, or none if it fits.
pub fn Item.fault(self, parcel: [Slice]) -> Fault? {
  claim (result is none) == @is_met_by(parcel)
  claim if result is some(fault) { @is_fair_complaint(fault, parcel) }

  if parcel.is_empty() { return :empty }
  if parcel.any(slice => slice.food != @food) { return :wrong_food }
  for tolerance in @tolerances {
    if tolerance.fault(parcel) is some(fault) { return fault }
  }

  none
}

pub fn Tolerance.fault(self, parcel: [Slice]) -> Fault? {
  match @measure {
    :weight => @fault_in(weigh(parcel))
    :count => @fault_in(parcel.size)
    :thickness => {
      misfit = try parcel.first_where(slice => not @allows(slice.thickness))
      @fault_in(misfit.thickness)
    }
  }
}

pub fn Tolerance.allows(self, reading: Int) -> Bool { @low <= reading <= @high }

fn Tolerance.fault_in(self, reading: Int) -> Fault? {
  if reading < @low { :under(@measure) } else if reading > @high { :over(@measure) } else { none }
}

pub fn Item.tolerance(self, measure: Measure) -> Tolerance? {
  @tolerances.first_where(tolerance => tolerance.measure == measure)
}
