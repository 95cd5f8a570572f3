#!/bin/sh
# A program that relies on the package's claims proves them again, and a proof that passes here can
# fail there. slow/release.sh tries them all, which takes minutes. This tries just those that move
# lines to their side of a kept route, through a copy of the package that has a call for that.
set -eu

work=$(mktemp -d)
trap 'rm -rf "$work"' EXIT
export STET_CACHE="$work/cache"

mkdir -p "$work/package/proofs"
cp ./*.stet "$work/package"
cp proofs/*.stet "$work/package/proofs"

# With this line, adding the package would prove most of it.
grep -v '^must not panic' lineorder.stet > "$work/package/lineorder.stet"
cat >> "$work/package/lineorder.stet" <<'END'

pub fn enforce_holds(network: Network) -> Int {
  claim never panics
  claim terminates

  var board = Board(network)
  Holds.empty().enforce(edit board)
  board.orders.size
}
END

cd "$work"
stet new program tool empty
cd program
stet add ../package local/lineorder
cat > src/main.stet <<'END'
import local/lineorder { Network, enforce_holds }

fn edge_count(network: Network) -> Int {
  claim never panics
  claim terminates

  enforce_holds(network)
}

fn main() { _ = edge_count(Network([], [], [])) }
END

stet prove
