// The proof that the limit on joining counts the different names in a query.

part of question

proof fn counts_each_name_once(graph: Graph, query: [Text], nodes: [Node]) {
  require query.size <= 1 << 48, nodes.all_distinct(node => node)
  require every name in query { graph.knows(name) and nodes.has(graph.number(name)) }
  require every node in nodes {
    0 <= node < graph.names.size and query.has(graph.names.key_at(node))
  }

  claim nodes.size == Set.of(query).size

  names = Set.of(query).keys()
  pigeonhole(names, name => graph.number(name), nodes)
  numbers = names.map(name => graph.number(name))
  pigeonhole(nodes, node => node, numbers)
}
