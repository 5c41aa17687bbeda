// A program that uses the package. Orders hold shipments, which hold parcels.
import ../jagged { Jagged, Mismatch }

data Parcel { cents: Int }
data Shipment { parcels: List<Parcel> }
data Order { percent_off: Int, shipments: List<Shipment> }

fn shipment(prices: [Int]) -> Shipment {
  Shipment { parcels: prices.map(cents => Parcel { cents }) }
}

fn main() {
  orders = Jagged.from_list([
    Order { percent_off: 10, shipments: [shipment([1200, 300]), shipment([]), shipment([500])] },
    Order { percent_off: 50, shipments: [] },
    Order { percent_off: 25, shipments: [shipment([800, 2000, 400])] },
  ])

  // Each expand goes one level down into the records.
  prices =
    orders.expand(order => order.shipments).expand(sent => sent.parcels).map(parcel => parcel.cents)
  Console.print("prices:           {prices}")

  // An order's discount reaches every parcel under it.
  charged = prices.combine(orders, (cents, order) => cents - cents * order.percent_off / 100)
  Console.print("after discounts:  {charged}")
  Console.print("per shipment:     {charged.reduce(2, cents => cents.sum())}")
  Console.print("per order:        {charged.reduce(1, cents => cents.sum())}")

  Console.print("from 500 up:      {prices.filter_values(cents => cents >= 500)}")
  Console.print("no empty ones:    {prices.filter_lists(2, sent => not sent.is_empty())}")
  dearest_first = prices.sort_lists_by(1, order => order.values().sum(), :descending)
  Console.print("dearest first:    {dearest_first}")

  by_order = prices.flatten(2)
  Console.print("parcels by order: {by_order}")
  Console.print("padded to 3:      {by_order.pad_values(3, 0)}")
  Console.print("regrouped:        {by_order.regroup(prices.counts(2))}")

  // The last order has one shipment, but two fees.
  fees = Jagged<Int>.from_lists([[90, 0, 40], [], [70, 70]])
  _ = prices.combine(fees, (cents, fee) => cents + fee) catch Mismatch(mismatch) {
    Console.print("refused:          {mismatch}")
  }
}
