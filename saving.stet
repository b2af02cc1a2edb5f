// Turns a sampler into a save and back. saves.stet has the format of the bytes.

part of sampler

// Why a save was refused.
pub type BadSave = damaged | another_graph

pub BadSave is Shown {
  fn text(self) -> Text {
    match self {
      :damaged => "the bytes aren't a whole, undamaged save of a sampler"
      :another_graph => "the save is of a graph with other nodes or edges"
    }
  }
}

// Returns at most 200 bytes plus 8 for each node. They hold neither the graph nor a generator.
pub fn Sampler.save(self) -> List<u8> {
  Snapshot {
    fingerprint: fingerprint(@graph.node_count(), @graph.edges()),
    steps: @steps,
    numbers_used: @numbers_used,
    walker: @walker.save(),
  }.encode()
}

// Returns a sampler that goes on as the saved one would have. The graph has to have the same nodes
// and edges, but may have other roots. Any bytes are safe to give it.
pub fn Sampler.restore(saved: [u8], graph: Graph) -> Sampler fails BadSave {
  claim never panics
  claim terminates
  claim if succeeds { identical(result.graph, graph) }

  snapshot = Snapshot.decode(saved) else fail :damaged
  if snapshot.fingerprint != fingerprint(graph.node_count(), graph.edges()) { fail :another_graph }

  walker = Walker.restore(graph.merged, graph.edges(), snapshot.walker) else fail :damaged
  Sampler {
    graph,
    walker,
    steps: snapshot.steps,
    numbers_used: snapshot.numbers_used,
    forest: none,
    origin: proof_only(walker.stage()),
    history: proof_only([]),
  }
}

// Gives a restored sampler the history of the one that was saved. That only changes what proofs
// read, so it does nothing as the program runs.
internal fn Sampler.recall(edit self, saved: ProofOnly<Sampler>) {
  proved require @is_level_with(saved)

  claim identical(self, Sampler { ..old self, origin: saved.origin, history: saved.history })

  @origin = proof_only(saved.origin)
  @history = proof_only(saved.history)
}
