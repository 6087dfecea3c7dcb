// Dinner in Deep Time: be a dinosaur for a week, then hear what a professor makes of the droppings.
import ./world

fn main() {
  for food in world.Food.all { Console.print("{food.many} {world.home(food).at}") }
}
