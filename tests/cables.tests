// A spliced cable that's thick enough for improving to stop early.

import lineorder { Network, order_lines, order_lines_keeping }
import ../bench/cables { spliced_cable }
import ./drawings { forked, route }
import ./layouts { counts }

fn cable() -> Network { spliced_cable(100, 60, 3) }

test "a thick spliced cable has few more crossings than are unavoidable" {
  expect counts(order_lines(cable())) == (3_522, 3_382)
}

test "a wire of a thick spliced cable can be kept outermost all along" {
  layout = order_lines_keeping(cable(), 1, :left)
  expect counts(layout) == (3_530, 3_382)
  expect layout.slots[1] == List.filled(62, 0)
}

test "a branch that adds nothing changes nothing in a thick spliced cable" {
  plain = cable()
  var routes = List.filled_by(100, wire => forked(plain.routes[wire], plain.branches[wire]))
  routes[1].branches.push(route(0, [0, 1, 2]))
  repeated = Network.with_branches(plain.edges, plain.clockwise, routes)
  (before, after) = if each(false, true) {
    (order_lines_keeping(plain, 1, :left), order_lines_keeping(repeated, 1, :left))
  } else {
    (order_lines(plain), order_lines(repeated))
  }

  expect after.orders == before.orders and after.crossings == before.crossings
}
