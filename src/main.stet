// Issues trace numbers for batches of payments.
import ./pool { Pool }

fn main() -> u8 {
  Console.print("A day has {Pool.full().size().with_commas()} trace numbers.")
  0
}
