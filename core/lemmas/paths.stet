// Facts about lists of paths.
import ../meaning { AnyPath, has_no_repeats }
import ../path { NodePath, Trail }

pub spec fn paths_of(trails: [Trail]) -> [NodePath] { trails.map(trail => trail.items()) }

pub spec fn prefixed(name: Text, paths: [NodePath]) -> [NodePath] {
  paths.map(path => [name] + path)
}

pub proof fn a_child_adds_its_own_paths(found: [NodePath], name: Text, inner: [NodePath]) {
  require has_no_repeats(found), has_no_repeats(inner)
  require every path in found { path.first() != name or not inner.has(path[1..]) }
  claim has_no_repeats(found + prefixed(name, inner))
  claim every path: AnyPath {
    (found + prefixed(name, inner)).has(path.names)
      == (found.has(path.names) or (path.names.first() == name and inner.has(path.names[1..])))
  }
}
