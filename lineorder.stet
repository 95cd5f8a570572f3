// Decides the side-by-side order of routes that share edges in a drawn network, such as the lines
// of a transit map or the wires of a harness.

pub module

import ./src/network

pub type Edge = network.Edge
pub type Route = network.Route
pub type Network = network.Network
pub type Problem = network.Problem
