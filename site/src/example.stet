// The sketch that a first visit opens on. It's a shop that someone has begun to split, and it has
// one of each kind of problem.
import ./rules/sketch { BoxId, BoxKind, Name, Rate, Route, Sketch, Spot, WireKind }

const boxes: List<(Name, BoxKind, Int, Int)> = [
  ("users", :table, 70, 30),
  ("Accounts", :module, 290, 30),
  ("Storefront", :module, 520, 30),
  ("Search", :module, 210, 200),
  ("Listings", :module, 60, 290),
  ("products", :table, 190, 400),
  ("stock", :table, 120, 520),
  ("Cart", :module, 480, 225),
  ("carts", :table, 690, 205),
  ("Pricing", :module, 450, 350),
  ("Checkout", :module, 650, 370),
  ("Inventory", :module, 480, 510),
  ("orders", :table, 680, 510),
  ("payments", :table, 940, 200),
  ("Payments", :module, 930, 335),
  ("ledger", :table, 1040, 440),
  ("Refunds", :module, 1030, 560),
  ("shipments", :table, 340, 690),
  ("Shipping", :module, 580, 690),
  ("Emails", :module, 820, 690),
]

const wires: List<(Text, WireKind, Text, Rate)> = [
  ("Storefront", :call, "Accounts", 900),
  ("Accounts", :write, "users", 40),
  ("Storefront", :call, "Search", 2400),
  ("Storefront", :call, "Cart", 1100),
  ("Search", :call, "Listings", 600),
  ("Search", :read, "products", 2400),
  ("Listings", :write, "products", 15),
  ("Listings", :read, "stock", 600),
  ("Cart", :call, "Pricing", 700),
  ("Pricing", :read, "products", 3200),
  ("Cart", :write, "carts", 800),
  ("Cart", :call, "Checkout", 120),
  ("Checkout", :write, "carts", 120),
  ("Checkout", :write, "orders", 120),
  ("Checkout", :call, "Inventory", 125),
  ("Inventory", :write, "stock", 260),
  ("Checkout", :call, "Payments", 130),
  ("Payments", :write, "payments", 130),
  ("Payments", :write, "ledger", 250),
  ("Refunds", :call, "Payments", 6),
  ("Refunds", :write, "orders", 8),
  ("Shipping", :read, "orders", 90),
  ("Shipping", :write, "shipments", 90),
  ("Shipping", :call, "Emails", 45),
]

pub fn shop() -> Sketch {
  var sketch = Sketch(), ids = Map<Text, BoxId>()
  for (name, kind, x, y) in boxes { ids[name] = sketch.add_box(name, kind, Spot { x, y }) }
  for (from, kind, to, rate) in wires {
    sketch.set_wire(Route { from: ids[from], to: ids[to], kind }, rate)
  }

  _ = sketch.add_service("Catalog", 160, named(ids, "Search Listings products stock"))
  _ = sketch.add_service(
    "Ordering",
    255,
    named(ids, "Cart carts Pricing Checkout Inventory orders"),
  )
  _ = sketch.add_service("Billing", 310, named(ids, "Payments payments ledger Refunds"))
  _ = sketch.add_operation("Place an order", named(ids, "Checkout carts orders"))
  _ = sketch.add_operation("Take a payment", named(ids, "Payments payments ledger"))
  _ = sketch.add_operation("Reserve stock", named(ids, "Inventory stock"))
  sketch.pin(ids["ledger"], true)
  sketch
}

fn named(ids: Map<Text, BoxId>, names: Str) -> List<BoxId> { names.words().map(name => ids[name]) }
