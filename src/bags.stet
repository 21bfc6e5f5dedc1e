// Counts weights in whole bags. Where the bag is optional, none means that any weight will do.
import ./weight { Kg, Weight, max_weight }

// The weight of one bag.
pub type Bag = Kg where 0.001 <= it <= max_weight

pub spec fn is_whole(kg: Kg, bag: Bag?) -> Bool {
  if bag is some(one) { kg.units % one.units == 0 }
}

// Returns none unless the weight is a whole number of bags.
pub fn count_bags(kg: Weight, bag: Bag) -> Size? {
  claim never panics
  claim (result is not none) == is_whole(kg, bag)
  claim if result is some(count) { bag * count == kg }
  claim every count: Size {
    if bag * count == kg { result == count }
  }

  if kg.units % bag.units == 0 { kg.units / bag.units } else { none }
}

// What fills whole bags, out of this weight.
pub fn round_down(kg: Weight, bag: Bag?) -> Weight {
  claim is_whole(result, bag) and result <= kg
  claim if bag is some(one) { kg - result < one } else { result == kg }

  one = bag else return kg
  kg - Kg.units(kg.units % one.units)
}

// The weight of the fewest bags that hold this much, which is at least one of them.
pub fn round_up(kg: Weight, bag: Bag?) -> Kg {
  claim is_whole(result, bag) and result >= kg
  claim if bag is some(one) { result >= one } else { result == kg }
  claim every other: Weight {
    if other > 0 and other >= kg and is_whole(other, bag) { result <= other }
  }

  one = bag else return kg
  one * max(kg.units.ceil_div(one.units), 1)
}
