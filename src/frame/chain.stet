// The spans of a model, once they have been checked and their names have been looked up.
import ./loading { Loading }
import ./mistakes { Mistake, add_name, checking, positive }
import ./model { Span }
import ./shape { has_known_shape }
import ./structure { Structure }

internal data Chain {
  name: Text,
  start: Size,
  end: Size,
  links: List<Link>,
  length: F64,        // the straight distance from its start to its end
  allowed: F64,       // the deflection that it may have
  under: List<Size>,  // the positions of the loadings to check
  is_cantilever: Bool,
}

// A member of a chain. It's reversed if the chain runs from its end to its start.
internal data Link { bar: Size, is_reversed: Bool }

internal fn chains_of(spans: [Span], structure: Structure, loadings: [Loading]) -> List<Chain> {
  claim if succeeds {
    result.size == spans.size and every i, span in spans {
      result[i].name == span.name and result[i].under.size == span.under.size
    }
  }

  var loading_positions = Map<Text, Size>()
  for at, loading in loadings { loading_positions[loading.name] = at }

  var span_names = Map<Text, Size>()
  spans.map(span => checking("span", span.name, () => {
    add_name(edit span_names, span.name)
    chain = Chain(span, structure, loading_positions)
    for at in chain.under { chain.refuse_unknown_shapes(structure, loadings[at]) }

    chain
  }))
}

fn Chain.new(span: Span, structure: Structure, loading_positions: Map<Text, Size>) -> Chain {
  limit = positive(span.limit, "limit")
  start = structure.joint_named(span.start)
  bars = positions(span.members, "members", name => structure.bar_named(name))
  (links, end) = follow(start, bars, structure)
  (first, last) = (structure.joints[start], structure.joints[end])
  length = (last.x - first.x).hypot(last.y - first.y)
  if length < structure.shortest { fail Mistake.close_ends(length, structure.shortest) }

  Chain {
    name: span.name,
    start,
    end,
    links,
    length,
    allowed: positive(length / limit, "its length over its limit"),
    under: positions(span.under, "under", name => {
      loading_positions.get(name) else fail Mistake.unknown_loading(name)
    }),
    is_cantilever: span.cantilever,
  }
}

// Looks up the names in one of a span's lists.
fn positions(names: [Text], field: Str, look_up: fn(Str) -> Size fails Mistake) -> List<Size> {
  if names.is_empty() { fail Mistake.empty_list(field) }
  var seen = Set<Text>()
  for name in names {
    if seen.has(name) { fail Mistake.listed_twice(field, name) }
    seen.add(name)
  }

  names.map(name => look_up(name))
}

// Walks along these members from a joint, and returns them with the joint where they end.
fn follow(start: Size, bars: [Size], structure: Structure) -> (List<Link>, Size) {
  var links = List<Link>(), joint = start, visited = Set<Size>()
  for position in bars {
    bar = structure.bars[position]
    if bar.start != joint and bar.end != joint {
      fail Mistake.broken_chain(bar.name, structure.joints[joint].name)
    }

    visited.add(joint)
    is_reversed = bar.end == joint
    joint = if is_reversed { bar.start } else { bar.end }
    if visited.has(joint) { fail Mistake.looped_chain(structure.joints[joint].name) }
    links.push(Link { bar: position, is_reversed })
  }

  (links, joint)
}

fn Chain.refuse_unknown_shapes(self, structure: Structure, loading: Loading) {
  for link in @links {
    bar = structure.bars[link.bar]
    if not has_known_shape(bar, loading.on_bars[link.bar]) {
      fail Mistake.unknown_shape(bar.name, loading.name)
    }
  }
}
