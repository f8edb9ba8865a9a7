expect [0, 1, 2, 3].map(y => [0, 1, 2, 3].map(x => index_at(2, Plot { x, y })))
  == [[0, 1, 14, 15], [3, 2, 13, 12], [4, 7, 8, 11], [5, 6, 9, 10]]

// The textbook's description of the curve, as orders for a turtle: F is a step, and + and - turn.
fn turtle_orders(order: Order) -> Text {
  var orders = "A"
  for _ in 0..order {
    orders = orders.replace("A", "+bF-aFa-Fb+").replace("B", "-aF+bFb+Fa-").upper_ascii()
  }

  orders
}

test "it's the curve that Hilbert's turtle draws" {
  order = each(1, 3, 5)
  var plot = Plot { x: 0, y: 0 }, heading = (1, 0), index = 0
  for command in turtle_orders(order).bytes {
    match command {
      '+' => heading = (-heading.1, heading.0)
      '-' => heading = (heading.1, -heading.0)
      'F' => {
        plot = Plot { x: plot.x + heading.0, y: plot.y + heading.1 }
        index += 1
        expect plot_at(order, index) == plot
      }
      else => {}
    }
  }

  expect index == length(order) - 1
}
