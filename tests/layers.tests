// Dependencies that are deep, or have far too many paths to follow each one.
import modes { Dependency, Health, Need, Policy, StandIn, Use }
import ./helpers { all_but, in_time, just, one_mode }

// Each capability depends on `needed` of the next layer down, and the one mode needs the very
// first.
data Layers { depth: Size, width: Size, needed: Size }

fn Layers.names(self) -> List<Text> { List.filled_by(@depth * @width, i => "c{i}") }

fn Layers.layer(self, level: Size) -> List<Text> {
  List.filled_by(@width, i => "c{level * @width + i}")
}

fn Layers.bottom(self) -> List<Text> { @layer(@depth - 1) }

fn Layers.dependencies(self) -> List<Dependency> {
  var dependencies = List<Dependency>()
  for level in 1..@depth {
    need = Need.at_least(@needed, @layer(level).map(name => Need.capability(name)))
    for capability in @layer(level - 1) { dependencies.push(Dependency { capability, need }) }
  }

  dependencies
}

fn Layers.policy(self) -> Policy { one_mode(@names(), :capability("c0"), [], @dependencies()) }

fn Layers.without_bottom(self) -> Health { all_but(@names(), @bottom()) }

fn Layers.failures(self) -> List<List<Text>> {
  found = in_time(1s, () => @policy().failures(just(@names()), 3))
  found.map(failure => copy failure.capabilities)
}

fn Layers.repairs(self) -> List<List<Text>> {
  found = in_time(1s, () => @policy().repairs(@without_bottom(), 3))
  found.map(repair => copy repair.capabilities)
}

fn Layers.is_blocked_by_bottom(self) -> Bool {
  found = in_time(1s, () => @policy().blocked(@without_bottom()))
  found.map(entry => copy entry.capability) + @bottom() == @names()
    and found.all(entry => entry.causes == @bottom())
}

test "40 layers, where each capability depends on both of the layer below" {
  layers = Layers { depth: 40, width: 2, needed: 2 }
  expect layers.failures().map(set => set.join("+")) == layers.names().filter(name => name != "c1")
  expect layers.repairs() == [layers.bottom()]
  expect layers.is_blocked_by_bottom()
}

test "40 layers, where each depends on either" {
  layers = Layers { depth: 40, width: 2, needed: 1 }
  failures = layers.failures()
  expect failures[0] == ["c0"] and failures[1..] == List.filled_by(39, i => layers.layer(i + 1))
  expect layers.repairs() == [["c78"], ["c79"]]
  expect layers.is_blocked_by_bottom()
}

test "with every layer down, no repair is looked for along each path" {
  policy = Layers { depth: 40, width: each(2, 5), needed: 1 }.policy()
  expect in_time(1s, () => policy.repairs(Health(), 39)).is_empty()
}

test "a chain of 10,000 dependencies" {
  chain = Layers { depth: 10_001, width: 1, needed: 1 }
  expect chain.policy().choose(just(chain.names()))?.mode == "on"
  expect chain.policy().choose(chain.without_bottom()) is none
  expect chain.repairs() == [["c10000"]]
  expect chain.is_blocked_by_bottom()
}

test "draining the end of a chain of 10,000 moves its start onto a stand-in" {
  chain = Layers { depth: 10_001, width: 1, needed: 1 }
  names = chain.names() + ["spare"]
  spare = StandIn { provider: "spare", replaces: "c0", penalty: 1 }
  policy = one_mode(names, :capability("c0"), [spare], chain.dependencies())
  choice = in_time(1s, () => policy.choose(just(names), chain.bottom()))
  expect choice?.mode == "on" and choice?.penalty == 1
  expect choice?.providers == [Use { capability: "c0", provider: "spare", penalty: 1 }]
}

test "a far longer chain needs no more stack, and is traced in good time" {
  chain = Layers { depth: 100_000, width: 1, needed: 1 }
  (policy, health) = (chain.policy(), chain.without_bottom())
  expect in_time(1s, () => policy.blocked(health)).size == 99_999
  expect in_time(1s, () => policy.blocked(just(["c0"])))[0].causes == chain.names()[1..]
}
