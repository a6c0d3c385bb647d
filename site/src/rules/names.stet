// Works out what it takes to tell each car from the others that have its vehicle's name.
import unicode
import ./cars { Car }
import ./plans { Plan }

// What goes with the vehicle's name: nothing, the customer, or the customer and a number.
pub type Tag = plain | customer | numbered(Int)

pub type Names { tags: Map<Int, Tag> }

pub fn Names.new(plan: Plan) -> Names {
  claim every row, car in plan.cars { is_tag_for(result.tag(car), keys_of(plan), row) }

  // Two cars that would still read the same have different numbers, with the upper row's first.
  claim every later in 0..plan.cars.size {
    every earlier in 0..later {
      if keys_of(plan)[earlier] == keys_of(plan)[later] {
        are_in_order(result.tag(plan.cars[earlier]), result.tag(plan.cars[later]))
      }
    }
  }

  keys = keys_of(plan)
  prove every later in 0..keys.size {
    every earlier in 0..later {
      if keys[earlier] == keys[later] { are_in_order(tag_at(keys, earlier), tag_at(keys, later)) }
    }
  } by {
    numbers_rise(keys, earlier, later)
  }

  var tags = Map<Int, Tag>()
  for row, car in plan.cars {
    invariant every done in 0..row { tags.get(plan.cars[done].id) == tag_at(keys, done) }

    tags[car.id] = tag_at(keys, row)
  }

  Names { tags }
}

pub fn Names.tag(self, car: Car) -> Tag { @tags.get(car.id) else :plain }

// A car's names, without their capitals.
data Key { vehicle: Text, customer: Text }

fn keys_of(plan: Plan) -> List<Key> { plan.cars.map(car => key_of(car)) }

fn key_of(car: Car) -> Key {
  Key { vehicle: unicode.name_key(car.vehicle), customer: unicode.name_key(car.customer) }
}

fn tag_at(keys: [Key], row: Size) -> Tag {
  require row < keys.size
  claim is_tag_for(result, keys, row)

  (above, own, below) = (keys[..row], keys[row], keys[row + 1..])
  if above.has(own) or below.has(own) { return :numbered(above.count(key => key == own) + 1) }
  if has_vehicle(above, own) or has_vehicle(below, own) { :customer } else { :plain }
}

fn has_vehicle(keys: [Key], own: Key) -> Bool { keys.any(key => key.vehicle == own.vehicle) }

proof fn numbers_rise(keys: [Key], earlier: Size, later: Size) {
  require earlier < later < keys.size
  claim if keys[earlier] == keys[later] { are_in_order(tag_at(keys, earlier), tag_at(keys, later)) }

  prove keys[..later] == keys[..earlier] + keys[earlier..later]
}

// A name has its customer exactly if the vehicle is shared, and a number exactly if both are.
spec fn is_tag_for(tag: Tag, keys: [Key], row: Int) -> Bool {
  shares_vehicle = any other in 0..keys.size {
    other != row and keys[other].vehicle == keys[row].vehicle
  }

  shares_both = any other in 0..keys.size { other != row and keys[other] == keys[row] }
  (tag != :plain) == shares_vehicle and (tag is :numbered(_)) == shares_both
}

spec fn are_in_order(first: Tag, second: Tag) -> Bool {
  first is :numbered(one) and second is :numbered(other) and one < other
}
