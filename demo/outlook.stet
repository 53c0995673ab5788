// How long does a pump have left, once it has run for 3 years?

import survival { Curve, Item }

fn main() {
  broken = [1, 2, 4, 6, 9].map(years => Item(0, years, :ended("broke")))
  curve = Curve(broken + [Item(0, 4, :withdrawn), Item(0, 10, :withdrawn)])

  outlook = curve.outlook(3) else {
    Console.print("No pump was watched for more than 3 years.")
    return
  }

  // Times count on from 3 years old, so this is the chance of lasting beyond 5.
  if outlook.at(2) is some(chance) {
    Console.print("Another 2 years: {chance.value.to_fixed(2)}")  // 0.80
    if chance.band is some(band) {
      Console.print("{band.low.to_fixed(2)} to {band.high.to_fixed(2)}")  // 0.20 to 0.97
    }
  }

  interval = outlook.median_interval()
  Console.print("Median years left: {outlook.median()}")  // 6
  Console.print("{interval.low} to {interval.high}")      // 1 to not reached
}
