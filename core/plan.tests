import bulkhead { fallback, group, quorum }

test "siblings need different names, and cousins don't" {
  validate(group("a", [source("a"), group("b", [source("a")])]))
  expect validate(group("page", [group("side", [source("ad"), source("ad")])])) fails InvalidPlan {
    path: ["side", "ad"],
    flaw: :duplicate_name,
  }
}

test "a quorum may need from none to all of its children" {
  validate(quorum("q", each(0..=2), [source("a"), source("b")]))
  expect validate(quorum("q", each(2, Int.max_value()), [source("a")])) fails InvalidPlan {
    path: [],
    flaw: :too_few_children,
  }

  expect validate(quorum("q", each(-1, Int.min_value()), [source("a")])) fails InvalidPlan {
    path: [],
    flaw: :negative_quorum,
  }
}

test "a group may be empty, and a fallback may not" {
  validate(group("results", []))
  expect validate(fallback("f", [])) fails InvalidPlan { path: [], flaw: :too_few_children }
}

test "an alternative can't be required" {
  expect validate(fallback("f", [source("live"), source("cached").required()])) fails InvalidPlan {
    path: ["cached"],
    flaw: :required_alternative,
  }
}

test "a flaw's path has nothing of the valid nodes that came before it" {
  valid = group("head", [group("menu", [source("links")])])
  flawed = group("side", [source("ad"), quorum("prices", 2, [source("a")]), fallback("f", [])])
  expect validate(group("page", [valid, flawed])) fails InvalidPlan {
    path: ["side", "prices"],
    flaw: :too_few_children,
  }
}

test "a flaw says where it is" {
  invalid = InvalidPlan { path: ["side", "prices"], flaw: :too_few_children }
  expect "{invalid}" == "/side/prices needs more children than it has"
}
