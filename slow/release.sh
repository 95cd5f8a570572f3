#!/bin/sh
# Proves and releases new programs that rely on the package's claims, as a user would: with no saved
# proofs, and no longer search. Such a program proves the package's claims again, and a proof that
# passes here can fail there. It takes some minutes. Run it from the project's top, after any change
# to the package's code or proofs.
set -eu

package=$(pwd)
work=$(mktemp -d)
trap 'rm -rf "$work"' EXIT

# Takes a name for the program, and reads its source.
release() {
  export STET_CACHE="$work/$1.cache"
  cd "$work"
  stet new "$1" tool empty
  cd "$1"
  stet add "$package" local/lineorder
  cat > src/main.stet
  stet prove
  stet release
}

poster='fn poster(network: Network) -> Layout {
  claim never panics
  claim terminates
  claim result.orders.size == network.edges.size

  order_lines(network)
}'

release plain <<END
import local/lineorder { Layout, Network, order_lines }

$poster

fn main() { _ = poster(Network([], [], [])) }
END

release kept <<END
import local/lineorder { Layout, Network, Route, order_lines, order_lines_keeping }

$poster

fn poster_for(network: Network, route: Int) -> Layout {
  claim never panics
  claim terminates
  claim succeeds == (0 <= route < network.routes.size)

  order_lines_keeping(network, route, :left)
}

fn main() {
  network = Network([], [[]], [Route { start: 0, edges: [] }])
  _ = poster(network)
  _ = poster_for(network, 0)
}
END
