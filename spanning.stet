// Random spanning trees of a weighted graph, by Wilson's algorithm.

pub module

import ./forest
import ./graphs
import ./wiring

pub type Edge = wiring.Edge
pub type Rule = wiring.Rule
pub type Graph = graphs.Graph
pub type Problem = graphs.Problem

pub type Forest = forest.Forest
pub type Place = forest.Place
pub type Link = forest.Link
