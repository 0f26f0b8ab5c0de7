part of fetching

spec fn are_edges_of(extract: Extract, parcels: [Size], edges: Set<Edge>) -> Bool {
  every edge: Edge {
    edges.has(edge) == any one in parcels { is_boundary(extract.rings_of(one), edge) }
  }
}

proof fn edges_tell_who_adjoins(extract: Extract, asked: [Size], edges: Set<Edge>, parcel: Int) {
  require are_edges_of(extract, asked, edges)
  claim adjoins_any(extract, asked, parcel)
    == any edge: Edge { edges.has(edge) and has_edge(extract.rings_of(parcel), edge) }
}
