// What a wave meets at each meter of the two banks.
import ./canal { Bank }
import ./units { Meters, Span }

// The part of a wave's energy that a wall sends back.
pub type Reflection = Decimal(3) where 0 <= it <= 1

pub type Surface = wall(Reflection) | opening

pub type Banks { left: List<Surface>, right: List<Surface> }

pub fn Banks.new(length: Meters, reflection: Reflection) -> Banks {
  walls = List.filled(length, Surface.wall(reflection))
  Banks { left: walls, right: walls }
}

pub fn Banks.at(self, bank: Bank, meter: Int) -> Surface {
  match bank {
    :left => @left[meter]
    :right => @right[meter]
  }
}

pub fn Banks.cover(edit self, bank: Bank, span: Span, surface: Surface) {
  edit side = if bank is :left { @left } else { @right }
  for meter in span.from..span.to { side[meter] = surface }
}
