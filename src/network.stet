// All of a manual's tracks as one graph, with their geometry left out.
import ./words { Symbol }

// What a path has to do to get past a node.
pub type Action =
  | pass             // nothing
  | consume(Symbol)  // match the example's next word, or several for a phrase
  | call(Size)       // go through the diagram that starts at this node
  | finish           // it can't, since this is the end of its diagram
  | blocked          // it can't, since this box names no usable diagram

pub data Node { action: Action, next: List<Size> }

pub data Network { nodes: List<Node> }
  where every node in nodes {
    (every next in node.next { next < nodes.size })
      and (if node.action is :call(start) { start < nodes.size } else { true })
  }
