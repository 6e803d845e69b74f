// The three ways to run the cars that the page compares. A Scheme is an option with any dividing
// floor filled in, and a Plan is a scheme that has been given its cars.

pub table Option | title: Str {
  all_floors     | "All floors"
  odd_even       | "Odd and even"
  zones          | "Low and high zones"
}
