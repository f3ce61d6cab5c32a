import bulkhead { fallback, group, quorum }

test "siblings need different names, and cousins don't" {
  validate(group("a", [source("a"), group("b", [source("a")])]))
  expect validate(group("page", [group("side", [source("ad"), source("ad")])])) fails InvalidPlan {
    path: ["side", "ad"],
    flaw: :duplicate_name,
  }
}

test "a quorum may need from none to all of its children" {
  validate(quorum("q", each(0..=2), [source("a"), source("b")]))
  expect validate(quorum("q", each(2, Int.max_value()), [source("a")])) fails InvalidPlan {
    path: [],
    flaw: :too_few_children,
  }

  expect validate(quorum("q", each(-1, Int.min_value()), [source("a")])) fails InvalidPlan {
    path: [],
    flaw: :negative_quorum,
  }
}

test "a group may be empty, and a fallback may not" {
  validate(group("results", []))
  expect validate(fallback("f", [])) fails InvalidPlan { path: [], flaw: :too_few_children }
}

test "an alternative can't be required" {
  expect validate(fallback("f", [source("live"), source("cached").required()])) fails InvalidPlan {
    path: ["cached"],
    flaw: :required_alternative,
  }
}

fn before_cached(take live: Plan) -> Plan { fallback("tips", [live, source("cached")]) }

test "an alternative with sources has to be able to fail" {
  a = source("a")
  b = source("b")
  live = each(
    group("live", [a.optional(), b.optional()]),
    quorum("live", 0, [a, b]),
    quorum("live", 1, [a, group("none", [])]),
    group("live", [group("inner", [a]).optional(), group("none", [])]),
  )

  expect validate(group("page", [before_cached(live)])) fails InvalidPlan {
    path: ["tips", "live"],
    flaw: :infallible_alternative,
  }
}

test "an alternative may have no source, or fail only through a required one" {
  validate(
    before_cached(
      each(group("live", [group("none", [])]), quorum("live", 0, [source("a").required()]))
    )
  )
}

test "an alternative has to be able to fail even if it could never be reached" {
  plan = fallback("f", [group("none", []), quorum("live", 0, [source("a")]), source("cached")])
  expect validate(plan) fails InvalidPlan { path: ["live"], flaw: :infallible_alternative }
}

test "an alternative that can't fail is named after the flaws inside it, and before later ones" {
  mix = group("mix", [source("a").optional()])
  expect validate(before_cached(fallback("live", [mix, source("b")]))) fails InvalidPlan {
    path: ["live", "mix"],
    flaw: :infallible_alternative,
  }

  expect validate(before_cached(group("live", [mix, mix]))) fails InvalidPlan {
    path: ["live", "mix"],
    flaw: :duplicate_name,
  }

  expect validate(before_cached(mix.required())) fails InvalidPlan {
    path: ["mix"],
    flaw: :required_alternative,
  }

  expect validate(fallback("f", [mix, mix])) fails InvalidPlan {
    path: ["mix"],
    flaw: :infallible_alternative,
  }
}

test "a fallback that ends with an empty group can't fail either" {
  live = fallback("live", [source("a"), group("none", [])])
  validate(live)
  expect validate(before_cached(live)) fails InvalidPlan {
    path: ["live"],
    flaw: :infallible_alternative,
  }
}

test "a flaw's path has nothing of the valid nodes that came before it" {
  valid = group("head", [group("menu", [source("links")])])
  flawed = group("side", [source("ad"), quorum("prices", 2, [source("a")]), fallback("f", [])])
  expect validate(group("page", [valid, flawed])) fails InvalidPlan {
    path: ["side", "prices"],
    flaw: :too_few_children,
  }
}

test "a flaw says where it is" {
  invalid = InvalidPlan { path: ["side", "prices"], flaw: :too_few_children }
  expect "{invalid}" == "/side/prices needs more children than it has"
  expect "{InvalidPlan { path: ["live"], flaw: :infallible_alternative }}"
    == "/live can't fail, so the alternatives after it would never be used"
}
